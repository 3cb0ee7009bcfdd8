// Items as staff see them.
import error
import format
import json { Json }
import server/http { Request, Staff }
import server/verbs { Verbs }
import ./guards { Guard, Guards }
import ./lineage
import ./paging { Listing, Wanted }
import ./renamings { Renamings }
import ./runs { GivenRun }
import ./state { Description, Entry, Lift, Stamp, State, Status, database }
import ./words { Name }

pub fn add_routes(edit router: http.Router<Text>) {
  router.read("GET /items/:id", show)
  router.read("GET /archives/:id/items", list)
}

pub data DescriptionView { id: Text, description: format.Flat<Description> }
pub DescriptionView is Json

// This gives its pages as they were written.
pub fn description_view(state: State, id: Str) -> DescriptionView {
  DescriptionView { id, description: format.Flat { value: state.description(id) } }
}

pub data PlaceView { collection: Text, position: Int }

pub data ItemView {
  id: Text,
  archive: Text,
  delivery: Text,
  status: Status,
  answered: Stamp?,
  delivered: Entry,
  continues: List<Text>,
  runs: List<GivenRun>,
  continued_by: List<Text>,
  descriptions: List<DescriptionView>,
  places: List<PlaceView>,
  restrictions: List<Name>,
  guarded_by: List<Guard>,
  lifts: List<Lift>,
}

pub ItemView is Json

pub fn require_exists(state: State, id: Str) {
  if not state.items.has(id) { fail error.not_found() }
}

pub fn view(state: State, id: Str) -> ItemView {
  var names = Renamings(), guards = Guards()
  view_with(state, edit names, edit guards, id)
}

fn view_with(state: State, edit names: Renamings, edit guards: Guards, id: Str) -> ItemView {
  item = error.found(state.items.get(id))
  local = state.local(id)
  ItemView {
    id,
    archive: item.archive,
    delivery: item.delivery,
    status: item.status,
    answered: item.answered,
    delivered: item.entry,
    continues: lineage.continues(state, id),
    runs: runs.leading_to(state, id),
    continued_by: lineage.continued_by(state, id),
    descriptions: local.descriptions.map(each => DescriptionView {
      id: each,
      description: format.Flat { value: names.description_on(state, id, each) },
    }),
    places: local.places.map(place => PlaceView {
      collection: place.collection,
      position: place.position,
    }),
    restrictions: local.restrictions,
    guarded_by: guards.on(state, id),
    lifts: state.lifts.all().under(id).values(),
  }
}

fn show(_: Staff<Text>, request: Request, id: Str) -> ItemView {
  database.read(request, state => view(state, id))
}

// `reference` is the start of a reference.
data Search is http.Query { reference: Text = "" }

fn list(
  _: Staff<Text>,
  request: Request,
  id: Str,
  search: Search,
  wanted: Wanted,
) -> Listing<ItemView> {
  database.read(request, state => {
    _ = error.found(state.archives.get(id))
    key = words.reference_key(search.reference)
    var rows = state.items.all_by(it => it.reference).with_prefix((id, key))

    // A key has no space at its end, but "RG 1 " shouldn't find "RG 10". In order, "!" follows " ".
    if search.reference.chars.last() is some(c) and c.is_space() {
      rows = rows.before((id, "{key}!"))
    }

    var names = Renamings(), guards = Guards()
    paging.listing(
      rows.page(
        wanted.from,
        wanted.limit,
        (item, _) => view_with(state, edit names, edit guards, item),
      )
    )
  })
}
