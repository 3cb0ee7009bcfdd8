// Whether staff have yet to place an item's pages. For a replaced item, it's enough that they've
// placed all that replaced it, or all that replaced those.
import ./lineage
import ./state { State }

pub spec fn has_place(state: State, id: Str) -> Bool {
  state.locals.row(id) is some(local) and local.places.size > 0
}

// This looks at most `steps` replacements ahead.
spec fn lacks_place(state: State, id: Str, steps: Int) -> Bool {
  decreases steps

  not has_place(state, id)
    and (state.items.row(id)?.status != :replaced
      or (steps > 0 and any later: Text {
        lineage.replaces(state, id, later) and lacks_place(state, later, steps - 1)
      }))
}

spec data Steps { count: Int }

pub spec fn is_unplaced(state: State, id: Str) -> Bool {
  opaque

  any steps: Steps { lacks_place(state, id, steps.count) }
}

pub fn is_any(state: State, ids: [Text]) -> Bool {
  spec has_one = any id in ids { is_unplaced(state, id) }
  claim result == has_one
  claim if not result {
    every id in ids {
      has_place(state, id) or state.items.row(id)?.status == :replaced
    }
  }

  var found = copy ids, seen = Set.of(ids), done = 0
  while done < found.size {
    invariant every i in 0..done { rests_on(state, found[i], seen) }

    id = copy found[done]
    if not state.has_place(id) {
      if state.status(id) is not :replaced {
        proof found_in(state, id, Steps { count: 0 })
        return true
      }

      heirs = lineage.replaced_by(state, id)
      for at, later in heirs {
        invariant done < found.size and found[done] == id and every each in ids { found.has(each) }
        invariant every each: Text { seen.has(each) == found.has(each) }
        invariant every each in found { has_one or not is_unplaced(state, each) }
        invariant every i in 0..done { rests_on(state, found[i], seen) }
        invariant every i in 0..at { seen.has(heirs[i]) }

        if seen.has(later) { continue }
        proof one_step_back(state, id, later)
        seen.add(later)
        found.push(later)
      }
    }

    done += 1
  }

  proof none_is_unplaced(state, seen)
  false
}

// ## Lemmas

// Whether the item has a place, or has been replaced by some of these.
spec fn rests_on(state: State, id: Str, ids: Set<Text>) -> Bool {
  has_place(state, id)
    or (state.items.row(id)?.status == :replaced and every later: Text {
      if lineage.replaces(state, id, later) { ids.has(later) }
    })
}

proof fn found_in(state: State, id: Str, steps: Steps) {
  require lacks_place(state, id, steps.count)
  claim is_unplaced(state, id)
}

proof fn one_step_back(state: State, id: Text, later: Text) {
  require not has_place(state, id), lineage.replaces(state, id, later)
  claim if is_unplaced(state, later) { is_unplaced(state, id) }

  prove every steps: Steps {
    if lacks_place(state, later, steps.count) { is_unplaced(state, id) }
  } by {
    found_in(state, id, Steps { count: max(steps.count, 0) + 1 })
  }
}

proof fn none_lacks_place(state: State, ids: Set<Text>, steps: Int) {
  require every id in ids { rests_on(state, id, ids) }
  claim every id in ids { not lacks_place(state, id, steps) }
  decreases steps

  if steps > 0 { none_lacks_place(state, ids, steps - 1) }
}

proof fn none_is_unplaced(state: State, ids: Set<Text>) {
  require every id in ids { rests_on(state, id, ids) }
  claim every id in ids { not is_unplaced(state, id) } by {
    prove every steps: Steps { not lacks_place(state, id, steps.count) } by {
      none_lacks_place(state, ids, steps.count)
    }
  }
}
