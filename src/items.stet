// Items as staff see them.
import error
import json { Json }
import server/http { Request, Staff }
import server/verbs { Verbs }
import ./paging { Listing, Wanted }
import ./state { Entry, Item, State, Status, database }
import ./words

pub fn add_routes(edit router: http.Router<Text>) {
  router.read("GET /items/:id", show)
  router.read("GET /archives/:id/items", list)
}

pub data ItemView { id: Text, archive: Text, delivery: Text, status: Status, delivered: Entry }

pub ItemView is Json

pub fn view(state: State, id: Str) -> ItemView {
  item = error.found(state.items.get(id))
  ItemView {
    id,
    archive: item.archive,
    delivery: item.delivery,
    status: item.status,
    delivered: item.entry,
  }
}

fn show(_: Staff<Text>, request: Request, id: Str) -> ItemView {
  database.read(request, state => view(state, id))
}

// `reference` is the start of a reference.
data Search is http.Query { reference: Text = "" }

fn list(
  _: Staff<Text>,
  request: Request,
  id: Str,
  search: Search,
  wanted: Wanted,
) -> Listing<ItemView> {
  database.read(request, state => {
    _ = error.found(state.archives.get(id))
    rows = state.items
      .all_by(it => it.reference)
      .with_prefix((id, words.reference_key(search.reference)))
    paging.listing(rows.page(wanted.from, wanted.limit, (item, _) => view(state, item)))
  })
}
