// The community's own arrangement: a tree of collections, in which staff place items.
import error
import json { Json }
import server/http { Created, Reply, Request, Response, Staff }
import server/saved_state { Tx }
import server/verbs { Verbs }
import ./items
import ./lineage
import ./local { Place }
import ./state { Collection, State, database }
import ./words { Title }

pub fn add_routes(edit router: http.Router<Text>) {
  router.write("POST /collections", add)
  router.write("PUT /collections/:id", change)
  router.write("PUT /items/:id/places/:collection", put_place)
  router.write("DELETE /items/:id/places/:collection", delete_place)
}

pub data CollectionView { id: Text, title: Text, parent: Text?, position: Int }
pub CollectionView is Json

pub fn view(id: Str, collection: Collection) -> CollectionView {
  CollectionView {
    id,
    title: collection.title,
    parent: collection.parent,
    position: collection.position,
  }
}

data NewCollection is Json { title: Title, parent: Text? = none, position: Int = 0 }

fn save(edit state: State, id: Str, new: NewCollection) -> CollectionView {
  var above = copy new.parent
  while above is some(parent) {
    if parent == id {
      fail error.conflict("A collection can't be inside itself.", code: "cycle")
    }

    found = state.collections.get(parent)
      else fail error.bad_request("There's no such parent.", code: "unknown_collection")
    above = found.parent
  }

  collection = Collection { title: new.title, parent: new.parent, position: new.position }
  state.collections.put(id, collection)
  view(id, collection)
}

fn add(staff: Staff<Text>, request: Request, new: NewCollection) -> Response {
  database.write(request, staff, (state, tx) => {
    id = tx.new_id()
    Created(save(edit state, id, new)).respond()
  })
}

fn change(staff: Staff<Text>, request: Request, id: Str, new: NewCollection) -> Response {
  database.write(request, staff, (state, _) => {
    _ = error.found(state.collections.get(id))
    http.json_of(200, save(edit state, id, new))
  })
}

// Puts an item in a collection, or moves it within that. It goes after any others at its position.
pub fn place(edit state: State, edit tx: Tx, id: Str, collection: Str, position: Int) {
  claim lineage.loosens_nothing(old state, state)

  items.require_exists(state, id)
  _ = error.found(state.collections.get(collection))
  tiebreak = tx.new_id()
  lineage.edit_with_later_versions(edit state, id, (local, order) => {
    local.put_place(Place { collection, position, tiebreak: "{tiebreak}{order}" })
  })
}

pub fn take_out(edit state: State, id: Str, collection: Str) {
  claim lineage.loosens_nothing(old state, state)

  if not error.found(state.locals.get(id)).is_in(collection) { fail error.not_found() }
  lineage.edit_with_later_versions(edit state, id, (local, _) => local.take_out(collection))
}

data Position is Json { position: Int }

fn put_place(
  staff: Staff<Text>,
  request: Request,
  id: Str,
  collection: Str,
  new: Position,
) -> Response {
  database.write(request, staff, (state, tx) => {
    place(edit state, edit tx, id, collection, new.position)
    http.json_of(200, items.view(state, id))
  })
}

fn delete_place(staff: Staff<Text>, request: Request, id: Str, collection: Str) -> Response {
  database.write(request, staff, (state, _) => {
    take_out(edit state, id, collection)
    http.empty(204)
  })
}
