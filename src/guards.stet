// Which restrictions are in force on an item: its own, and those of the other items that guard it.
import json { Json }
import ./lineage
import ./local { Local }
import ./overlaps { Overlaps }
import ./state { State }
import ./words { Name }

// One of another item's own restrictions.
pub data Guard { item: Text, restriction: Name }
pub Guard is Json

// Remembers what it has worked out, so don't use one after changing the state.
pub type Guards {
  overlaps: Overlaps = Overlaps(),
  versions: Map<Text, Set<Text>> = Map(),
  in_force: Map<Text, List<Name>> = Map(),
}

pub fn Guards.new() -> Guards { Guards {} }

fn Guards.is_version(edit self, state: State, id: Str, other: Str) -> Bool {
  id <= other
    and @versions
      .get_or_insert_by(id, () => Set.of(lineage.with_later_versions(state, id)))
      .has(other)
}

// Returns the guards that staff have set aside on an item. A restriction that has since been lifted
// from its own item, and put back, is a new one.
fn set_aside(state: State, id: Str) -> List<Guard> {
  state.lifts.all().under(id).to_list().filter_map((((_, when), lift)) => {
    item = try lift.guard
    since = state.lifts.all().under(item).after((item, when)).values()
    if since.any(other => other.guard is none and other.restriction == lift.restriction) {
      return none
    }

    Guard { item, restriction: lift.restriction }
  })
}

// Returns the restrictions of an item's later versions, and of the other items that may show its
// pages. It has inherited those of its earlier versions, and a replaced item has passed its own on.
// Staff may have lifted them since, so neither counts.
//
// A replaced item matters only for its file, so what's lifted from its successors is lifted from
// it.
pub fn Guards.on(edit self, state: State, id: Str) -> List<Guard> {
  (later, successors) =
    (Set.of(lineage.with_later_versions(state, id)), lineage.with_successors(state, id))
  lifted_here = Set.of(set_aside(state, id))
  lifted_later = Set.of(successors[1..].flat_map(each => set_aside(state, each)))
  var found = List<Guard>()
  for item in @overlaps.find(state, id).union(later).keys().sorted() {
    if item == id or state.status(item) is :replaced { continue }
    if not later.has(item) and successors.any(each => @is_version(state, item, each)) { continue }
    for restriction in state.local(item).restrictions {
      guard = Guard { item, restriction }
      is_lifted = lifted_later.has(guard) or (lifted_here.has(guard) and not later.has(item))
      if not is_lifted { found.push(guard) }
    }
  }

  found
}

// An item that combines these isn't guarded by any of their earlier versions. If one of those
// guards another of them, this returns its restrictions, for the item to inherit.
pub fn Guards.lost_by_combining(edit self, state: State, earlier: [Text]) -> List<Name> {
  if earlier.size < 2 { return [] }
  var lost = Local {}
  for guard in Set.of(earlier.flat_map(id => @on(state, id))) {
    if earlier.any(id => @is_version(state, guard.item, id)) { lost.restrict([guard.restriction]) }
  }

  lost.restrictions
}

// Whether `labels` has every restriction that's in force on the item.
pub fn Guards.are_all_in(edit self, state: State, id: Str, labels: [Name]) -> Bool {
  @restrictions_in_force(state, id).all(label => labels.has(label))
}

pub fn Guards.restrictions_in_force(edit self, state: State, id: Str) -> List<Name> {
  if @in_force.get(id) is some(known) { return known }
  var all = Local {}
  if state.status(id) is not :replaced { all.restrict(state.local(id).restrictions) }
  all.restrict(@on(state, id).map(guard => guard.restriction))
  @in_force[id] = all.restrictions
  all.restrictions
}
