// Staff say which earlier items an item continues.
import error
import json { Json }
import server/http { Request, Response, Staff }
import server/saved_state { Tx }
import server/verbs { Verbs }
import ./items
import ./lineage { Replacing }
import ./state { Stamp, State, database }

pub fn add_routes(edit router: http.Router<Text>) {
  router.write("POST /items/:id/continues", add)
  router.write("DELETE /items/:id/continues/:earlier", delete)
}

pub data Match { earlier: List<Text>, replacing: Replacing = :by_pages }
pub Match is Json

fn link(edit state: State, tx: Tx, earlier: Str, id: Str, replacing: Replacing) {
  item = state.item(id)
  earlier_item = state.items.get(earlier)
    else fail error.bad_request("There's no such earlier item.", code: "unknown_item")
  error.check(
    earlier_item.delivery < item.delivery,
    "An item can only continue one from an earlier delivery.",
    code: "not_earlier",
  )

  if state.links.has((earlier, id)) {
    fail error.conflict("It continues that item already.", code: "already_linked")
  }

  new = lineage.new_link(earlier_item.entry.pages, item.entry.pages, replacing, Stamp(tx))
  bequest = lineage.bequest(state, earlier, new)
  state.links.insert((earlier, id), new)
  lineage.hand_down(edit state, id, bequest)
  lineage.update_status(edit state, earlier)
}

pub fn decide(edit state: State, tx: Tx, id: Str, decision: Match) {
  items.require_exists(state, id)
  for earlier in decision.earlier { link(edit state, tx, earlier, id, decision.replacing) }
}

// What the later item has inherited stays with it, for staff to remove or lift.
pub fn unlink(edit state: State, earlier: Str, id: Str) {
  if not state.links.has((earlier, id)) { fail error.not_found() }
  state.links.remove((earlier, id))
  lineage.update_status(edit state, earlier)
}

fn add(staff: Staff<Text>, request: Request, id: Str, decision: Match) -> Response {
  database.write(request, staff, (state, tx) => {
    decide(edit state, tx, id, decision)
    http.json_of(200, items.view(state, id))
  })
}

fn delete(staff: Staff<Text>, request: Request, id: Str, earlier: Str) -> Response {
  database.write(request, staff, (state, _) => {
    unlink(edit state, earlier, id)
    http.empty(204)
  })
}
