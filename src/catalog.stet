// The arrangement as the community's readers browse and search it. Staff can use these routes too.
import error
import json { Json }
import server/http { Request, SignedIn }
import server/verbs { Verbs }
import ./access { Viewer }
import ./collections { CollectionView }
import ./guards { Guards }
import ./pages { Pages }
import ./paging { Listing, Wanted }
import ./renamings { Renamings }
import ./scans
import ./search { Phrase }
import ./state { DescriptionKind, State, database }
import ./words { Name, Prose }

pub fn add_routes(edit router: http.Router<Text>) {
  router.read("GET /collections", list_collections)
  router.read("GET /collections/:id/items", list_items)
  router.read("GET /catalog/:id", show)
  router.stream("GET /catalog/:id/scan", download)
  router.read("GET /search", list_found)
}

data OurWords { kind: DescriptionKind, text: Text, pages: Pages? }
data TheirWords { name: Text, reference: Text, title: Text, description: Prose?, pages: Pages? }

data Record is Json {
  id: Text,
  descriptions: List<OurWords>,
  restrictions: List<Name>,
  archive: TheirWords,
}

// Whether this is the text of one of the item's own descriptions.
spec fn is_wording_of(state: State, id: Str, text: Str) -> Bool {
  state.locals.row(id) is some(local)
    and any each in local.descriptions { state.descriptions.row(each)?.text == text }
}

// Every record is made here. It's none if the item is hidden from the viewer, or doesn't exist.
fn view(
  state: State,
  viewer: Viewer,
  edit names: Renamings,
  edit guards: Guards,
  id: Str,
) -> Record? {
  claim (result is not none) == viewer.is_allowed(state, guards, id)
  claim if (old guards).is_for(state) {
    guards.is_for(state) and if result is not none { viewer.is_cleared_for(state, id) }
  }

  claim if result is some(record) {
    record.id == id and every ours in record.descriptions { is_wording_of(state, id, ours.text) }
  }

  if not viewer.may_read(state, edit guards, id) { return none }
  (item, local) = (state.item(id), state.local(id))
  descriptions = local.descriptions.map(each => {
    description = names.description_on(state, id, each)
    OurWords { kind: description.kind, text: description.text, pages: description.pages }
  })

  source = state.archives.get(item.archive) else panic("no archive is ever removed")
  archive = TheirWords {
    name: source.name,
    reference: item.entry.reference,
    title: item.entry.title,
    description: item.entry.description,
    pages: item.entry.pages,
  }

  Record { id, descriptions, restrictions: local.restrictions, archive }
}

// With no parent, this asks for the top of the tree.
data Inside is http.Query { parent: Text = "" }

fn list_collections(
  caller: SignedIn<Text>,
  request: Request,
  inside: Inside,
  wanted: Wanted,
) -> Listing<CollectionView> {
  database.read(request, state => {
    _ = access.viewer_for(state, caller)
    rows = state.collections.all_by(it => it.order).under(inside.parent)
    paging.listing(rows.page(wanted.from, wanted.limit, collections.view))
  })
}

fn list_items(
  caller: SignedIn<Text>,
  request: Request,
  id: Str,
  wanted: Wanted,
) -> Listing<Record> {
  database.read(request, state => {
    viewer = access.viewer_for(state, caller)
    _ = error.found(state.collections.get(id))
    var names = Renamings(), guards = Guards()
    rows = state.locals.all_by(it => it.place).under(id)
    paging.listing(rows.page(wanted.from, wanted.limit, (item, _) => {
      if state.status(item) is :replaced {
        none
      } else {
        view(state, viewer, edit names, edit guards, item)
      }
    }))
  })
}

data Sought is http.Query { q: Text }

data Found { results: List<Record>, next: Text?, total: Int }
Found is Json { writes_null = true }

fn list_found(caller: SignedIn<Text>, request: Request, sought: Sought, wanted: Wanted) -> Found {
  database.read(request, state => {
    viewer = access.viewer_for(state, caller)
    found = search.find(state, viewer, Phrase(sought.q))
    var names = Renamings(), guards = Guards()
    page = state.items.all().page(wanted.from, wanted.limit, (id, _) => {
      if found.has(id) { view(state, viewer, edit names, edit guards, id) } else { none }
    })

    Found { results: page.items, next: page.next, total: found.size }
  })
}

fn show(caller: SignedIn<Text>, request: Request, id: Str) -> Record {
  database.read(request, state => {
    var guards = Guards()
    record_for(state, access.viewer_for(state, caller), edit guards, id)
  })
}

fn record_for(state: State, viewer: Viewer, edit guards: Guards, id: Str) -> Record {
  proved require guards.is_for(state)
  claim succeeds == viewer.is_allowed(state, guards, id)
  claim if succeeds { viewer.is_cleared_for(state, id) }
  claim if fails { fails error.not_found() }

  var names = Renamings()
  view(state, viewer, edit names, edit guards, id) else fail error.not_found()
}

fn download(caller: SignedIn<Text>, edit out: http.Stream, request: Request, id: Str) {
  scan = database.read(request, state => {
    var guards = Guards()
    access.viewer_for(state, caller).scan(state, edit guards, id)
  })

  scans.send(request, scan, edit out)
}
