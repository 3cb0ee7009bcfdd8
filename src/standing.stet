// Keeps an item's guards standing when it's replaced. A later version that guards the same item
// with the same restriction takes the guard over, but staff may have opened the one that has those
// pages.
import ./guards { Guard, Guards, most_remembered }
import ./lineage
import ./overlaps { Overlaps }
import ./state { Standing, State }
import ./words { Name }

// Call this at the end of a delivery or an answer. `linked` has the key of each link that it made.
pub fn keep(edit state: State, before: State, linked: [(Text, Text)]) {
  var replaced = Set.of(linked.map(key => key.0)).filter(id => {
    before.status(id) is :current
      and state.status(id) is :replaced
      and not before.local(id).restrictions.is_empty()
  })

  if not replaced.is_empty() {
    set_aside = Set.of(state.lifts.all().values().filter_map(lift => lift.guard))
    replaced.retain(id => not is_handed_on(before, state, id, set_aside))
  }

  if not replaced.is_empty() {
    for ids in overlaps.within_reach(before, replaced.keys()).chunks(most_remembered) {
      record(edit state, not_taken_over(before, state, replaced, ids))
    }
  }

  for (earlier, later) in linked { pass_on(edit state, earlier, later) }
}

// Whether the item's later versions are sure to take over all of its guards. They usually are,
// which saves looking for what it guards. `set_aside` has the items that staff have set aside a
// guard of.
fn is_handed_on(before: State, after: State, id: Str, set_aside: Set<Text>) -> Bool {
  labels = before.local(id).restrictions
  sure = after.links.all().under(id).to_list().filter((((_, later), _)) => {
    not before.items.has(later)
      or (not set_aside.has(later) and is_plain_heir(after, later, labels))
  })

  lineage.is_replaced(after.item_pages(id), sure.map(((_, link)) => link))
}

// Whether the item is current, has these restrictions, and is matched only within its own volume.
fn is_plain_heir(state: State, id: Str, labels: [Name]) -> Bool {
  (item, own) = (state.item(id), state.local(id).restrictions)
  item.status is :current
    and labels.all(label => own.has(label))
    and lineage.links_to(state, id).all(((earlier, link)) => {
      link.pages is not none and state.item(earlier).archive == item.archive
    })
}

// Returns the guards that the items in `replaced` had on these others, and that no later version
// has.
fn not_taken_over(
  before: State,
  after: State,
  replaced: Set<Text>,
  ids: [Text],
) -> List<(Text, Guard)> {
  var then = Guards(), now = Guards(), found = List<(Text, Guard)>()
  for id in ids {
    had = then.on(before, id).filter(guard => replaced.has(guard.item))
    if had.is_empty() { continue }

    // A later version may have been replaced at the same moment.
    takers = now.on(after, id) + had
    for guard in had {
      is_taken_over = takers.any(other => {
        other.restriction == guard.restriction
          and other.item != guard.item
          and now.leads_to_any(after, guard.item, [other.item])
      })

      if not is_taken_over { found.push((id, guard)) }
    }
  }

  found
}

fn record(edit state: State, guarded: [(Text, Guard)]) {
  for (id, guard) in guarded {
    state.standing.put((id, guard.item, guard.restriction), Standing { is_by_pages: true })
  }

  // Pages are followed to a replaced item only once it has such a row.
  var overlaps = Overlaps()
  for (id, guard) in guarded.filter(((id, guard)) => not overlaps.find(state, id).has(guard.item)) {
    state.standing.put((id, guard.item, guard.restriction), Standing { is_by_pages: false })
  }
}

fn pass_on(edit state: State, earlier: Str, later: Str) {
  rows = state.standing.all().under(earlier).to_list()
  if rows.is_empty() { return }
  for version in lineage.with_later_versions(state, later) {
    for ((_, item, restriction), row) in rows {
      key = (version, item, restriction)
      if not row.is_by_pages or not state.standing.has(key) { state.standing.put(key, row) }
    }
  }
}

// Ends the standing guards that an item has with any of these restrictions.
pub fn end(edit state: State, id: Str, restrictions: [Text]) {
  for key in state.standing.all_with_key(it => it.guard, id).keys() {
    if restrictions.has(key.2) { state.standing.remove(key) }
  }
}
