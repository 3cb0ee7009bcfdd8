// Who may do what. Most routes take `Staff`, which the library checks. Every other test of the
// caller is here.
import error
import server/http { SignedIn, Staff }
import ./files
import ./guards { Guards, are_all_named }
import ./lineage
import ./overlaps
import ./state { Scan, State, admin_role, staff_role }
import ./words { Name }

pub fn require_admin(staff: Staff<Text>) {
  if staff.role < admin_role { fail error.forbidden("Only an admin manages accounts.") }
}

// Returns the id of the archive that the caller works for.
pub fn archive_of(state: State, caller: SignedIn<Text>) -> Text {
  claim if succeeds {
    state.grants.row(caller.id) is some(:archive(id)) and id == result
  }

  match state.grants.get(caller.id) {
    some(:archive(id)) => id
    some(:reader(_)) | none => fail error.forbidden("This is for an outside archive's account.")
  }
}

// Someone who may use the catalog. The fields are private, so that a handler can't make one up.
pub check Viewer { is_staff: Bool, clearances: List<Name> }

pub fn viewer_for(state: State, caller: SignedIn<Text>) -> Viewer {
  claim if succeeds and result.is_staff { caller.role >= 1 }
  claim if succeeds and not result.is_staff {
    state.grants.row(caller.id) is some(:reader(clearances)) and clearances == result.clearances
  }

  if caller.role >= staff_role { return Viewer { is_staff: true, clearances: [] } }
  match state.grants.get(caller.id) {
    some(:reader(clearances)) => Viewer { is_staff: false, clearances }
    some(:archive(_)) | none => fail error.forbidden("The catalog is for the community.")
  }
}

spec fn is_on_show(state: State, id: Str) -> Bool {
  state.items.row(id)?.status == :current
    and state.locals.row(id) is some(local)
    and local.places.size > 0
}

// `guards` is as it stands once it has been asked about the item.
pub spec fn Viewer.is_allowed(self, state: State, guards: Guards, id: Str) -> Bool {
  if @is_staff { return state.items.row(id) is not none }
  is_on_show(state, id) and not guards.has_found_more(id, @clearances)
}

// What has to be true of anything that a search finds for the viewer, or counts.
pub spec fn Viewer.may_find(self, state: State, id: Str) -> Bool {
  state.items.row(id)?.status != :replaced
    and (@is_staff or is_on_show(state, id))
    and @is_cleared_for(state, id)
}

// What has to be true of anything that the viewer is shown.
pub spec fn Viewer.is_cleared_for(self, state: State, id: Str) -> Bool {
  @is_staff or are_all_named(state, id, @clearances)
}

// An item that was wrongly taken for new has none of its restrictions. It has no place either, so
// readers see nothing until staff have placed it, or an item that it continues.
pub fn Viewer.may_read(self, state: State, edit guards: Guards, id: Str) -> Bool {
  spec is_accurate = (old guards).is_for(state)
  claim result == @is_allowed(state, guards, id)
  claim if result and not @is_staff { guards.in_force.has(id) }
  claim if is_accurate {
    guards.is_for(state) and if result { @is_cleared_for(state, id) }
  }

  // Nothing but its own restrictions and its guards hides a placed, current item.
  claim if is_accurate and is_on_show(state, id) and guards.is_met_by(state, id, @clearances) {
    result
  }

  claim if is_accurate and result and not @is_staff {
    state.items.row(id)?.status == :current
      and state.locals.row(id) is some(local)
      and every label in local.restrictions { @clearances.has(label) }
  }

  if @is_staff { return state.items.has(id) }
  state.items.has(id)
    and state.status(id) is :current
    and not state.local(id).places.is_empty()
    and guards.are_all_in(state, id, @clearances)
}

// Whether the viewer is cleared for the item's own restrictions, even if it's replaced.
pub spec fn Viewer.is_cleared_for_own(self, state: State, id: Str) -> Bool {
  @is_staff
    or (state.locals.row(id) is some(local)
      and every label in local.restrictions { @clearances.has(label) })
}

// Whether the archive's words for an item may lead the viewer to its later versions. What a search
// finds gives those words away, a letter at a time, so this takes clearance for the item.
pub fn Viewer.may_search_through(self, state: State, edit guards: Guards, id: Str) -> Bool {
  claim if result { @is_cleared_for_own(state, id) }
  claim if (old guards).is_for(state) { guards.is_for(state) }

  if @is_staff { return true }
  if not state.local(id).restrictions.all(label => @clearances.has(label)) { return false }
  replacing = overlaps.replaced_in(state, id) else return guards.are_all_in(state, id, @clearances)

  // The guards that it could have had while it was current still count, or a delivery would open
  // it. The parts that replaced it don't answer for each other.
  not guards.on(state, id).any(guard => {
    not @clearances.has(guard.restriction) and guard.goes_back_before(state, replacing)
  })
}

// The viewer has to be allowed the item, and each item that shares its file has to leave that open.
pub fn Viewer.scan(self, state: State, edit guards: Guards, id: Str) -> Scan {
  proved require guards.is_for(state)

  // A hidden item gets the same 404 as one that doesn't exist.
  claim if not @is_allowed(state, guards, id) { fails error.not_found() }
  claim if succeeds {
    state.items.row(id) is some(item) and identical(state.scans.row(item.entry.scan), some(result))
  }

  claim if not @is_staff {
    succeeds
      == (@is_allowed(state, guards, id) and every other: Text {
        if state.items.row(other)?.entry.scan == state.items.row(id)?.entry.scan {
          not files.closes(state, guards, other, @clearances)
        }
      })
  }

  claim if succeeds {
    every other: Text {
      if state.items.row(other)?.entry.scan == state.items.row(id)?.entry.scan {
        @is_cleared_for(state, other)
      }
    }
  }

  claim if succeeds and not @is_staff {
    every other: Text {
      if state.items.row(other) is some(item)
          and item.status is not :replaced
          and item.entry.scan == state.items.row(id)?.entry.scan
          and state.locals.row(other) is some(local) {
        every label in local.restrictions { @clearances.has(label) }
      }
    }
  }

  // A restricted item's file isn't opened by a later version that has another.
  claim if succeeds and not @is_staff {
    every other: Text, later: Text {
      if state.items.row(other)?.entry.scan == state.items.row(id)?.entry.scan
          and lineage.replaces(state, other, later)
          and state.items.row(later)?.entry.scan != state.items.row(id)?.entry.scan {
        @is_cleared_for_own(state, other)
      }
    }
  }

  // No reader gets a file that a waiting item has, or a current one with no place.
  claim if succeeds and not @is_staff {
    every other: Text {
      if state.items.row(other) is some(item)
          and item.status is not :replaced
          and item.entry.scan == state.items.row(id)?.entry.scan {
        is_on_show(state, other)
      }
    }
  }

  if not @may_read(state, edit guards, id) { fail error.not_found() }
  sha256 = state.item(id).entry.scan
  if not @is_staff and not files.is_open(state, edit guards, sha256, @clearances) {
    fail error.forbidden("Ask the records office for this scan.", code: "scan_restricted")
  }

  state.scans.get(sha256) else panic("an item's scan is kept")
}
