// Restricting an item, and lifting a restriction.
import error
import json { Json }
import server/http { Request, Response, Staff }
import server/saved_state { Tx }
import server/verbs { Verbs }
import ./guards { Guard, Guards }
import ./items
import ./lineage
import ./standing
import ./state { Lift, Stamp, State, database }
import ./words { Name, Prose }

pub fn add_routes(edit router: http.Router<Text>) {
  router.write("POST /items/:id/restrictions", add)
  router.write("POST /items/:id/lifts", add_lift)
}

pub fn restrict(edit state: State, id: Str, label: Name) {
  claim lineage.loosens_nothing(old state, state)
  claim if succeeds { lineage.versions_have(state, id, [label]) }

  items.require_exists(state, id)
  versions = lineage.with_later_versions(state, id)
  for done, each in versions {
    invariant lineage.loosens_nothing(old state, state)
    invariant every i in 0..done { lineage.has_restrictions(state, versions[i], [label]) }

    state.edit_local(each, local => local.restrict([label]))
  }
}

// This leaves the item's later versions restricted, since one may have the same restriction from
// another item too.
pub fn lift(edit state: State, edit tx: Tx, id: Str, label: Name, reason: Prose) {
  items.require_exists(state, id)
  var local = state.local(id)
  if not local.lift(label) {
    fail error.conflict("The item has no such restriction.", code: "not_restricted")
  }

  state.locals.put(id, local)
  standing.end(edit state, id, [label])
  state.lifts.insert((id, tx.new_id()), Lift { restriction: label, reason, lifted: Stamp(tx) })
}

// This opens just the one item. Its later versions are guarded until staff lift that from each.
pub fn lift_guard(edit state: State, edit tx: Tx, id: Str, guard: Guard, reason: Prose) {
  items.require_exists(state, id)
  var guards = Guards()
  if not guards.on(state, id).has(guard) {
    fail error.conflict("The item has no such guard.", code: "not_guarded")
  }

  if lineage.with_later_versions(state, id).has(guard.item) {
    fail error.conflict(
      "That's a later version of the item, so lift the restriction from it.",
      code: "later_version",
    )
  }

  state.lifts.insert((id, tx.new_id()), Lift {
    restriction: guard.restriction,
    reason,
    lifted: Stamp(tx),
    guard: guard.item,
  })
}

data NewRestriction is Json { restriction: Name }

fn add(staff: Staff<Text>, request: Request, id: Str, new: NewRestriction) -> Response {
  database.write(request, staff, (state, _) => {
    restrict(edit state, id, new.restriction)
    http.json_of(200, items.view(state, id))
  })
}

data NewLift is Json { restriction: Name, reason: Prose, guard: Text? = none }

fn add_lift(staff: Staff<Text>, request: Request, id: Str, new: NewLift) -> Response {
  database.write(request, staff, (state, tx) => {
    if new.guard is some(item) {
      lift_guard(edit state, edit tx, id, Guard { item, restriction: new.restriction }, new.reason)
    } else {
      lift(edit state, edit tx, id, new.restriction, new.reason)
    }

    http.json_of(200, items.view(state, id))
  })
}
