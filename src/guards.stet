// Which restrictions are in force on an item: its own, and those of the other items that guard it.
import json { Json }
import ./lineage
import ./local { Local }
import ./overlaps { Overlaps }
import ./state { State }
import ./words { Name }

// One of another item's own restrictions.
pub data Guard { item: Text, restriction: Name }
pub Guard is Json

// Whether its item, or an earlier version of that, came before a delivery and has its restriction.
pub fn Guard.goes_back_before(self, state: State, delivery: Str) -> Bool {
  lineage.with_earlier_versions(state, @item).any(each => {
    state.items.read(each, item => item.delivery < delivery) == true
      and state.local(each).restrictions.has(@restriction)
  })
}

spec fn has_own(state: State, id: Str, label: Str) -> Bool {
  state.items.row(id) is some(item)
    and item.status is not :replaced
    and state.locals.row(id) is some(local)
    and local.restrictions.has(label)
}

// Whether `other` has this restriction, and either isn't replaced or has left it standing on the
// item.
spec fn can_guard(state: State, id: Str, other: Str, label: Str) -> Bool {
  state.items.row(other) is some(item)
    and (item.status is not :replaced or state.standing.row((id, other, label)) is not none)
    and state.locals.row(other) is some(local)
    and local.restrictions.has(label)
}

spec fn was_lifted(state: State, id: Str, other: Str, label: Str) -> Bool {
  any key: (Text, Text) {
    key.0 == id
      and state.lifts.row(key) is some(lift)
      and lift.guard == other
      and lift.restriction == label
  }
}

// Whether the item is replaced, and staff lifted this guard from a later version that has its file.
spec fn is_excused(state: State, id: Str, other: Str, label: Str) -> Bool {
  state.items.row(id)?.status == :replaced and any each: Text {
    lineage.keeps_file_of(state, id, each) and was_lifted(state, each, other, label)
  }
}

// Whether `other` is the item or a later version of it, and has this restriction in force on it.
spec fn is_in_force(state: State, id: Str, other: Str, label: Str) -> Bool {
  (other == id or lineage.is_version(state.links, id, other))
    and has_own(state, other, label)
    and not is_excused(state, id, other, label)
}

// Whether this restriction of `other` guards the item, if the two share a page.
spec fn would_guard(state: State, id: Str, other: Str, label: Str) -> Bool {
  state.items.row(id)?.status != :replaced
    and can_guard(state, id, other, label)
    and not lineage.is_version(state.links, other, id)
    and not was_lifted(state, id, other, label)
}

// Whether the item's own restriction hasn't been lifted since the lift whose id is `lift`.
spec fn stands_since(state: State, id: Str, label: Str, lift: Text) -> Bool {
  every key: (Text, Text) {
    if key.0 == id and key.1 > lift and state.lifts.row(key) is some(own) {
      own.guard is not none or own.restriction != label
    }
  }
}

// Whether staff have lifted this guard from the item, and it's still the same restriction.
spec fn is_set_aside(state: State, id: Str, other: Str, label: Str) -> Bool {
  any key: (Text, Text) {
    key.0 == id
      and state.lifts.row(key) is some(lift)
      and lift.guard == other
      and lift.restriction == label
      and stands_since(state, other, label, key.1)
  }
}

// Whether this restriction of `other` is a guard on the item, which was found to share a page with
// those in `sharing`. An earlier version always has a lower id.
spec fn is_guard(state: State, id: Str, sharing: Set<Text>, other: Str, label: Str) -> Bool {
  other != id
    and can_guard(state, id, other, label)
    and (lineage.is_version(state.links, id, other)
      or (sharing.has(other)
        and not (other < id and lineage.is_version(state.links, other, id))
        and not is_set_aside(state, id, other, label)))
}

// Whether this is one of the item's own restrictions, or one of its guards.
spec fn is_own_or_guard(state: State, id: Str, sharing: Set<Text>, label: Str) -> Bool {
  has_own(state, id, label) or any other: Text { is_guard(state, id, sharing, other, label) }
}

// Whether `labels` has every restriction that's in force from the item and its later versions.
pub spec fn are_all_named(state: State, id: Str, labels: [Name]) -> Bool {
  every other: Text, label: Name {
    if is_in_force(state, id, other, label) { labels.has(label) }
  }
}

// Remembers what it has worked out, so don't use one after changing the state.
pub type Guards {
  overlaps: Overlaps = Overlaps(),
  versions: Map<Text, Set<Text>> = Map(),
  pub readonly in_force: Map<Text, List<Name>> = Map(),
  // For each item in `in_force`, those that `overlaps` found to share a page with it.
  sharing: ProofOnly<List<(Text, Set<Text>)>> = proof_only([]),
}

// It remembers a kilobyte or more for each item that it's asked about. So whatever may ask about
// them all starts afresh after this many.
pub const most_remembered = 2_000

pub fn Guards.new() -> Guards { Guards {} }

// Whether all that it remembers is true of this state.
pub spec fn Guards.is_for(self, state: State) -> Bool {
  (every id: Text, other: Text {
    if @versions.get(id) is some(ids) {
      ids.has(other) == lineage.is_version(state.links, id, other)
    }
  })
    and (every id: Text {
      if @in_force.get(id) is some(labels) { are_all_named(state, id, labels) }
    })
    and every id: Text, label: Name {
      if @in_force.get(id) is some(labels) and labels.has(label) { @may_hide(state, id, label) }
    }
}

// Whether this is one of the item's own restrictions, or one of its guards. It has to have been
// asked about the item.
pub spec fn Guards.may_hide(self, state: State, id: Str, label: Str) -> Bool {
  any found in @sharing { found.0 == id and is_own_or_guard(state, id, found.1, label) }
}

// Whether `labels` has each of the item's own restrictions, and each of its guards.
pub spec fn Guards.is_met_by(self, state: State, id: Str, labels: [Name]) -> Bool {
  every label: Name {
    if @may_hide(state, id, label) { labels.has(label) }
  }
}

// Whether it has found a restriction in force on the item that `labels` doesn't have.
pub spec fn Guards.has_found_more(self, id: Str, labels: [Name]) -> Bool {
  @in_force.get(id) is some(found) and any label in found { not labels.has(label) }
}

// Whether it still says of each item what `before` did.
pub spec fn Guards.extends(self, before: Guards) -> Bool {
  every id: Text {
    if before.in_force.has(id) { @in_force.get(id) == before.in_force.get(id) }
  }
}

// Whether any of `others` is the item `id`, or a later version of it.
pub fn Guards.leads_to_any(edit self, state: State, id: Str, others: [Text]) -> Bool {
  spec is_accurate = (old self).is_for(state)
  claim identical(@in_force, old @in_force) and if is_accurate { @is_for(state) }
  claim if is_accurate and result {
    any other in others { lineage.is_version(state.links, id, other) }
  }

  claim if is_accurate and not result {
    every other in others { other < id or not lineage.is_version(state.links, id, other) }
  }

  if others.all(other => other < id) { return false }
  if not @versions.has(id) {
    @versions[id] = Set.of(lineage.with_later_versions(state, id))
  }

  others.any(other => @versions[id].has(other))
}

// Whether a restriction has been lifted from its own item since the lift whose id is `lift`.
fn is_lifted_since(state: State, guard: Guard, lift: Text) -> Bool {
  claim if result { not stands_since(state, guard.item, guard.restriction, lift) }

  state.lifts.all().under(guard.item).to_list().any(((key, own)) => {
    key.1 > lift and own.guard is none and own.restriction == guard.restriction
  })
}

// Returns the guards that staff have set aside on an item. A restriction that has since been lifted
// from its own item, and put back, is a new one.
fn set_aside(state: State, id: Str) -> List<Guard> {
  claim every guard in result { was_lifted(state, id, guard.item, guard.restriction) }
  claim every guard: Guard {
    if is_set_aside(state, id, guard.item, guard.restriction) { result.has(guard) }
  }

  var found = List<Guard>()
  lifts = state.lifts.all().under(id).to_list()
  for done, (key, lift) in lifts {
    invariant every guard in found { was_lifted(state, id, guard.item, guard.restriction) }
    invariant every i in 0..done {
      if lifts[i].1.guard is some(item)
          and stands_since(state, item, lifts[i].1.restriction, lifts[i].0.1) {
        found.has(Guard { item, restriction: lifts[i].1.restriction })
      }
    }

    item = lift.guard else continue
    guard = Guard { item, restriction: lift.restriction }
    if not is_lifted_since(state, guard, key.1) { found.push(guard) }
  }

  found
}

// Returns the restrictions of `item` that can guard the item `id`.
fn guards_from(state: State, id: Str, item: Text) -> List<Guard> {
  claim every guard: Guard {
    result.has(guard) == (guard.item == item and can_guard(state, id, item, guard.restriction))
  }

  is_replaced = state.status(item) is :replaced
  labels =
    state.locals.read(item, local => copy local.restrictions) else panic("each item has a Local")
  labels
    .filter(label => not is_replaced or state.standing.has((id, item, label)))
    .map(restriction => Guard { item, restriction })
}

// Returns the restrictions of an item's later versions, and of these others that may show its
// pages. It has inherited those of its earlier versions, and a replaced item has passed its own on.
// Staff may have lifted them since, so neither counts, apart from a guard that was left standing. A
// replaced item is guarded only for its file, so a lift from a successor that has the file counts
// for it too.
fn Guards.among(edit self, state: State, id: Str, overlapping: Set<Text>) -> List<Guard> {
  spec is_accurate = (old self).is_for(state)
  claim identical(@in_force, old @in_force) and if is_accurate { @is_for(state) }
  claim every guard in result {
    guard.item != id and can_guard(state, id, guard.item, guard.restriction)
  }

  claim if is_accurate {
    every guard in result {
      is_guard(state, id, overlapping, guard.item, guard.restriction)
    }
  }

  claim every other: Text, label: Name {
    if is_accurate
        and other != id
        and (is_in_force(state, id, other, label)
          or (overlapping.has(other) and would_guard(state, id, other, label))) {
      result.has(Guard { item: other, restriction: label })
    }
  }

  later = Set.of(lineage.with_later_versions(state, id))
  successors = lineage.with_successors(state, id)
  lifted_here = Set.of(set_aside(state, id))
  lifted_later = Set.of(successors[1..].flat_map(each => set_aside(state, each)))
  prove every guard in lifted_later { is_excused(state, id, guard.item, guard.restriction) }

  others = overlapping.union(later).keys().sorted()
  var found = List<Guard>()
  for done, item in others {
    invariant if is_accurate { @is_for(state) }
    invariant if is_accurate {
      every guard in found {
        is_guard(state, id, overlapping, guard.item, guard.restriction)
      }
    }

    invariant every i in 0..done, label: Name {
      if is_accurate
          and others[i] != id
          and (is_in_force(state, id, others[i], label)
            or would_guard(state, id, others[i], label)) {
        found.has(Guard { item: others[i], restriction: label })
      }
    }

    if item == id { continue }
    possible = guards_from(state, id, item)
    if possible.is_empty() { continue }
    if not later.has(item) and @leads_to_any(state, item, successors) { continue }
    counted = possible.filter(guard => {
      not lifted_later.has(guard) and (later.has(item) or not lifted_here.has(guard))
    })

    prove every label: Name {
      if is_in_force(state, id, item, label) or would_guard(state, id, item, label) {
        counted.has(Guard { item, restriction: label })
      }
    }

    found.extend(counted)
  }

  found
}

pub fn Guards.on(edit self, state: State, id: Str) -> List<Guard> {
  overlapping = @overlaps.find(state, id)
  @among(state, id, overlapping)
}

// An item that combines these isn't guarded by any of their earlier versions. If one of those
// guards another of them, this returns its restrictions, for the item to inherit.
pub fn Guards.lost_by_combining(edit self, state: State, earlier: [Text]) -> List<Name> {
  if earlier.size < 2 { return [] }
  var found = Set<Guard>(), lost = Local {}
  for id in earlier { found.extend(@on(state, id)) }
  for guard in found {
    if @leads_to_any(state, guard.item, earlier) { lost.restrict([guard.restriction]) }
  }

  lost.restrictions
}

// Whether `labels` has every restriction that's in force on the item.
pub fn Guards.are_all_in(edit self, state: State, id: Str, labels: [Name]) -> Bool {
  spec is_accurate = (old self).is_for(state)
  claim @extends(old self) and @in_force.has(id) and if is_accurate { @is_for(state) }
  claim result == not @has_found_more(id, labels)
  claim if is_accurate and result { are_all_named(state, id, labels) }
  claim if is_accurate and @is_met_by(state, id, labels) { result }
  claim if is_accurate
      and result
      and state.items.row(id) is some(item)
      and item.status is not :replaced
      and state.locals.row(id) is some(local) {
    every label in local.restrictions { labels.has(label) }
  }

  @restrictions_in_force(state, id).all(label => labels.has(label))
}

pub fn Guards.restrictions_in_force(edit self, state: State, id: Str) -> List<Name> {
  claim @extends(old self) and @in_force.get(id) == result
  claim if (old self).is_for(state) { @is_for(state) }

  if @in_force.get(id) is some(known) { return known }
  var all = Local {}
  if state.status(id) is not :replaced { all.restrict(state.local(id).restrictions) }
  overlapping = @overlaps.find(state, id)
  all.restrict(@among(state, id, overlapping).map(guard => guard.restriction))
  @sharing = proof_only(@sharing + [(id, overlapping)])
  @in_force[id] = all.restrictions
  all.restrictions
}
