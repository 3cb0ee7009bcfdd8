// Which restrictions are in force on an item: its own, and those of the other items that guard it.
import json { Json }
import ./lineage
import ./local { Local }
import ./overlaps { Overlaps }
import ./state { State }
import ./words { Name }

// One of another item's own restrictions.
pub data Guard { item: Text, restriction: Name }
pub Guard is Json

// Remembers what it has worked out, so don't use one after changing the state.
pub type Guards {
  overlaps: Overlaps = Overlaps(),
  versions: Map<Text, Set<Text>> = Map(),
  in_force: Map<Text, List<Name>> = Map(),
}

pub fn Guards.new() -> Guards { Guards {} }

fn Guards.is_version(edit self, state: State, id: Str, other: Str) -> Bool {
  id <= other
    and @versions
      .get_or_insert_by(id, () => Set.of(lineage.with_later_versions(state, id)))
      .has(other)
}

// Returns the restrictions of an item's later versions, and of the other items that may show its
// pages. It has inherited those of its earlier versions, and a replaced item has passed its own on.
// Staff may have lifted them since, so neither counts.
pub fn Guards.on(edit self, state: State, id: Str) -> List<Guard> {
  var others = @overlaps.find(state, id), found = List<Guard>()
  others.extend(lineage.with_later_versions(state, id))
  for item in others.keys().sorted() {
    if state.status(item) is :replaced or @is_version(state, item, id) { continue }
    for restriction in state.local(item).restrictions { found.push(Guard { item, restriction }) }
  }

  found
}

// Whether `labels` has every restriction that's in force on the item.
pub fn Guards.are_all_in(edit self, state: State, id: Str, labels: [Name]) -> Bool {
  @restrictions_in_force(state, id).all(label => labels.has(label))
}

pub fn Guards.restrictions_in_force(edit self, state: State, id: Str) -> List<Name> {
  if @in_force.get(id) is some(known) { return known }
  var all = Local {}
  if state.status(id) is not :replaced { all.restrict(state.local(id).restrictions) }
  all.restrict(@on(state, id).map(guard => guard.restriction))
  @in_force[id] = all.restrictions
  all.restrictions
}
