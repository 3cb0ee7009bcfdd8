// Several items can share one file, as when a volume is split by page numbers alone. The file shows
// them all, so any of them can close it to a reader.
import ./guards { Guards }
import ./lineage
import ./state { State }
import ./unplaced { is_unplaced }
import ./words { Name }

// Whether the item has a restriction that isn't in `clearances`, and one that replaced it has
// another file. Opening that one says nothing of this file, since it may have been redacted.
spec fn is_withheld(state: State, id: Str, clearances: [Name]) -> Bool {
  not (state.locals.row(id) is some(local)
      and every label in local.restrictions { clearances.has(label) })
    and any later: Text {
      lineage.replaces(state, id, later)
        and state.items.row(later)?.entry.scan != state.items.row(id)?.entry.scan
    }
}

fn withholds(state: State, id: Str, clearances: [Name]) -> Bool {
  claim result == is_withheld(state, id, clearances)

  state.local(id).restrictions.any(label => not clearances.has(label))
    and lineage.replaced_by(state, id).any(later => state.item_scan(later) != state.item_scan(id))
}

// Whether the item closes its file to a reader. `guards` is as it stands once it has been asked.
pub spec fn closes(state: State, guards: Guards, id: Str, clearances: [Name]) -> Bool {
  state.items.row(id)?.status == :waiting
    or is_unplaced(state, id)
    or is_withheld(state, id, clearances)
    or guards.has_found_more(id, clearances)
}

pub fn is_open(state: State, edit guards: Guards, sha256: Str, clearances: [Name]) -> Bool {
  proved require guards.is_for(state)
  claim guards.is_for(state) and guards.extends(old guards)
  claim result == every id: Text {
    if state.items.row(id)?.entry.scan == sha256 { not closes(state, guards, id, clearances) }
  }

  // `closes` says nothing of an item's guards unless they've been worked out.
  claim if result {
    every id: Text {
      if state.items.row(id)?.entry.scan == sha256 { guards.in_force.has(id) }
    }
  }

  // This doesn't rest on `is_unplaced` or on `Guards`, so a slip in those can't make it true.
  claim if result {
    every id: Text {
      if state.items.row(id) is some(item)
          and item.entry.scan == sha256
          and item.status is not :replaced {
        state.locals.row(id) is some(local)
          and local.places.size > 0
          and every label in local.restrictions { clearances.has(label) }
      }
    }
  }

  sharing = state.items.all_with_key(it => it.scan, sha256).keys()
  if unplaced.is_any(state, sharing) { return false }
  for done, id in sharing {
    invariant guards.is_for(state) and guards.extends(old guards)
    invariant every i in 0..done {
      guards.in_force.has(sharing[i]) and not closes(state, guards, sharing[i], clearances)
    }

    if state.status(id) is :waiting or withholds(state, id, clearances) { return false }
    if not guards.are_all_in(state, id, clearances) { return false }
  }

  true
}
