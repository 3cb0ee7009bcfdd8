// Keeps an item's guards standing when it's replaced. A later version that guards the same item
// with the same restriction takes the guard over, but staff may have opened the one that has those
// pages.
import ./guards { Guard, Guards, most_remembered }
import ./lineage
import ./overlaps { Overlaps }
import ./state { Standing, State }

// Call this at the end of a delivery or an answer. `linked` has the key of each link that it made.
pub fn keep(edit state: State, before: State, linked: [(Text, Text)]) {
  var replaced = Set<Text>()
  for id, keys in linked.group_by(key => copy key.0) {
    if before.status(id) is :current
        and state.status(id) is :replaced
        and not before.local(id).restrictions.is_empty()
        and not is_handed_on(before, state, id, keys.map(key => key.1)) {
      replaced.add(id)
    }
  }

  if not replaced.is_empty() {
    for ids in overlaps.within_reach(before, replaced.keys()).chunks(most_remembered) {
      record(edit state, not_taken_over(before, state, replaced, ids))
    }
  }

  for (earlier, later) in linked { pass_on(edit state, earlier, later) }
}

// Whether these later items, which have just inherited from the item, are sure to take over all of
// its guards. They usually are, which saves looking for what it guards.
fn is_handed_on(before: State, after: State, id: Str, heirs: [Text]) -> Bool {
  links = after.links.get_all(heirs.map(later => (id, later))).map(((_, link)) => link)
  lineage.is_replaced(after.item_pages(id), links)
    and heirs.all(later => not before.items.has(later) or is_plain_heir(after, later))
}

// Whether staff have matched the item only within its own volume, and set aside none of its guards.
fn is_plain_heir(state: State, id: Text) -> Bool {
  archive = state.item(id).archive
  state.status(id) is :current
    and lineage.links_to(state, id).all(((earlier, link)) => {
      link.pages is not none and state.item(earlier).archive == archive
    })
    and not state.lifts.all().values().any(lift => lift.guard == id)
}

// Returns the guards that the items in `replaced` had on these others, and that no later version
// has.
fn not_taken_over(
  before: State,
  after: State,
  replaced: Set<Text>,
  ids: [Text],
) -> List<(Text, Guard)> {
  var then = Guards(), now = Guards(), found = List<(Text, Guard)>()
  for id in ids {
    had = then.on(before, id).filter(guard => replaced.has(guard.item))
    if had.is_empty() { continue }

    // A later version may have been replaced at the same moment.
    takers = now.on(after, id) + had
    for guard in had {
      is_taken_over = takers.any(other => {
        other.restriction == guard.restriction
          and other.item != guard.item
          and now.leads_to_any(after, guard.item, [other.item])
      })

      if not is_taken_over { found.push((id, guard)) }
    }
  }

  found
}

fn record(edit state: State, guarded: [(Text, Guard)]) {
  for (id, guard) in guarded {
    state.standing.put((id, guard.item, guard.restriction), Standing { is_by_pages: true })
  }

  // Pages are followed to a replaced item only once it has such a row.
  var overlaps = Overlaps()
  for (id, guard) in guarded.filter(((id, guard)) => not overlaps.find(state, id).has(guard.item)) {
    state.standing.put((id, guard.item, guard.restriction), Standing { is_by_pages: false })
  }
}

fn pass_on(edit state: State, earlier: Str, later: Str) {
  rows = state.standing.all().under(earlier).to_list()
  if rows.is_empty() { return }
  for version in lineage.with_later_versions(state, later) {
    for ((_, item, restriction), row) in rows {
      key = (version, item, restriction)
      if not row.is_by_pages or not state.standing.has(key) { state.standing.put(key, row) }
    }
  }
}

// Ends the standing guards that an item has with any of these restrictions.
pub fn end(edit state: State, id: Str, restrictions: [Text]) {
  for key in state.standing.all_with_key(it => it.guard, id).keys() {
    if restrictions.has(key.2) { state.standing.remove(key) }
  }
}
