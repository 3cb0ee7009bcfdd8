// Which items continue which, and what passes from an earlier item to a later one.
//
// A link always leads to an item of a later delivery, so there are no cycles, and sorting
// items by id puts each after its earlier versions.
part versions

import sorted { SortedMap }
import server/store
import ./local { Local }
import ./losses { Wordings }
import ./pages { Pages }
import ./renamings { Renamings }
import ./runs { Run }
import ./spans { Span }
import ./standing
import ./state { Link, LinkIndexes, Stamp, State }
import ./words { Name }

pub fn continued_by(state: State, id: Str) -> List<Text> {
  claim every later: Text {
    result.has(later) == (state.links.row((id, later)) is not none)
  }

  state.links.all().under(id).keys().map(((_, later)) => later)
}

fn continued_along(state: State, id: Str, follows: fn(Link) -> Bool) -> List<Text> {
  state.links.all()
    .under(id)
    .filter_map(row => if follows(row.value()) { some(row.key().1) } else { none })
}

pub spec fn replaces(state: State, id: Str, later: Str) -> Bool {
  state.links.row((id, later)) is some(link) and link.replaces
}

// Returns the items that have taken the place of any of this one, which leaves out its extracts.
pub fn replaced_by(state: State, id: Str) -> List<Text> {
  claim every later: Text { result.has(later) == replaces(state, id, later) }

  continued_by(state, id)
    .filter(later => state.links.read((id, later), link => link.replaces) == true)
}

pub fn continues(state: State, id: Str) -> List<Text> {
  state.links.all_with_key(it => it.later, id).keys().map(((earlier, _)) => earlier)
}

// Returns the links that lead to an item, each with the earlier item's id.
pub fn links_to(state: State, id: Str) -> List<(Text, Link)> {
  claim every pair in result { state.links.row((pair.0, id)) == pair.1 }

  state.links
    .all_with_key(it => it.later, id)
    .to_list()
    .map((((earlier, _), each)) => (earlier, each))
}

// Returns `start`, and then everything that can be reached from it.
pub fn reachable(start: Str, next: fn(Str) -> List<Text>) -> List<Text> {
  claim result.size >= 1 and result[0] == start

  var found: List<Text> = [start], seen = Set.of(found), done = 0
  while done < found.size {
    for id in next(found[done]) {
      if seen.has(id) { continue }
      seen.add(id)
      found.push(id)
    }

    done += 1
  }

  found
}

pub fn with_later_versions(state: State, id: Str) -> List<Text> {
  claim result.size >= 1 and result[0] == id
  claim every other: Text { result.has(other) == is_version(state.links, id, other) }

  var found: List<Text> = [id], seen = Set.of(found), done = 0
  proof found_in(state.links, id, id, Steps { count: 0 })
  while done < found.size {
    invariant found.size >= 1 and found[0] == id and done <= found.size
    invariant every each: Text { seen.has(each) == found.has(each) }
    invariant every each in found { is_version(state.links, id, each) }
    invariant every i in 0..done { has_heirs_of(state.links, found[i], seen) }

    earlier = copy found[done]
    heirs = continued_by(state, earlier)
    for at, later in heirs {
      invariant found.size > done and found[0] == id and found[done] == earlier
      invariant every each: Text { seen.has(each) == found.has(each) }
      invariant every each in found { is_version(state.links, id, each) }
      invariant every i in 0..done { has_heirs_of(state.links, found[i], seen) }
      invariant every i in 0..at { seen.has(heirs[i]) }

      if seen.has(later) { continue }
      proof one_link_further(state.links, id, earlier, later)
      seen.add(later)
      found.push(later)
    }

    done += 1
  }

  proof versions_stay_inside(state.links, found, id)
  found
}

pub fn with_earlier_versions(state: State, id: Str) -> List<Text> {
  reachable(id, each => continues(state, each))
}

// Works out `has_runs_behind`.
pub fn comes_by_runs(state: State, id: Str) -> Bool {
  var ahead: List<Text> = [id], seen = Set.of(ahead)
  while ahead.pop() is some(later) {
    for row in state.links.all_with_key(it => it.later, later) {
      if not row.value().runs.is_empty() { return true }
      earlier = row.key().0
      if seen.has(earlier) { continue }
      seen.add(earlier)
      ahead.push(earlier)
    }
  }

  false
}

// How much of an earlier item a later one takes the place of. `by_pages` is all of it if their page
// numbers don't line up.
pub type Replacing = by_pages | wholly | nothing

pub fn new_link(
  earlier: Pages?,
  later: Pages?,
  replacing: Replacing,
  made: Stamp,
  take given: List<Run> = [],
) -> Link {
  claim if result.pages is not none { result.pages == later and pages.overlap(earlier, later) }

  wholly = replacing is :wholly
  lines_up = not wholly and given.is_empty() and pages.overlap(earlier, later)
  Link {
    pages: if lines_up { later } else { none },
    replaces: replacing is not :nothing,
    made,
    wholly,
    runs: given,
  }
}

// Whether a description of the pages `about` passes along a link, from an item that has the pages
// `earlier`. It stays behind only if it's known to be about some other part of that item.
fn carries(link: Link, earlier: Pages?, about: Pages?) -> Bool {
  link.is_about_all()
    or not pages.overlap(about, earlier)
    or pages.overlap(about, link.pages)
    or link.runs.any(run => run.old_pages().meets(Span(about)))
}

// Returns those of an item's descriptions that pass along a link from it.
pub fn carried(
  state: State,
  edit names: Renamings,
  id: Str,
  link: Link,
  descriptions: [Text],
) -> List<Text> {
  item_pages = state.item_pages(id)
  descriptions.filter(
    each => carries(link, item_pages, names.pages_on(state, id, item_pages, each))
  )
}

// Whether these links from an item leave none of its pages unaccounted for.
pub fn is_replaced(item_pages: Pages?, links: [Link]) -> Bool {
  if links.any(link => link.replaces and link.is_about_all()) { return true }
  whole = item_pages else return false
  pages.cover(links.flat_map(link => replaced_along(link, whole)), whole)
}

// Returns the pages that a link replaces, if it isn't about all of the earlier item.
fn replaced_along(link: Link, whole: Pages) -> List<Pages> {
  if not link.replaces { return [] }
  if link.pages is some(range) { return [range] }
  link.runs.map(run => Pages { ..whole, first: run.first, last: run.last })
}

// Whether `other` is a later version of the item, and has its file.
pub spec fn keeps_file_of(state: State, id: Str, other: Str) -> Bool {
  other != id
    and is_version(state.links, id, other)
    and state.items.row(other)?.entry.scan == state.items.row(id)?.entry.scan
}

// Returns the later items that have replaced all of this one, and kept its file.
fn direct_successors(state: State, id: Str) -> List<Text> {
  claim every later in result {
    state.links.row((id, later)) is not none
      and state.items.row(later)?.entry.scan == state.items.row(id)?.entry.scan
  }

  if state.status(id) is not :replaced { return [] }
  entry = state.item(id).entry
  continued_by(state, id).filter(later => {
    state.links.get((id, later)) is some(link)
      and is_replaced(entry.pages, [link])
      and state.item(later).entry.scan == entry.scan
  })
}

// Returns the item, and the later ones that have replaced all of it and kept its file.
pub fn with_successors(state: State, id: Str) -> List<Text> {
  claim result.size >= 1 and result[0] == id
  claim if state.items.row(id)?.status != :replaced { result.size == 1 }
  claim every i in 1..result.size { keeps_file_of(state, id, result[i]) }

  if state.status(id) is not :replaced { return [id] }
  var found: List<Text> = [id], seen = Set.of(found), done = 0
  while done < found.size {
    invariant found.size >= 1 and found[0] == id and seen.has(id)
    invariant every i in 1..found.size { keeps_file_of(state, id, found[i]) }

    earlier = copy found[done]
    for later in direct_successors(state, earlier) {
      if seen.has(later) { continue }
      proof one_link_further(state.links, id, earlier, later)
      seen.add(later)
      found.push(later)
    }

    done += 1
  }

  found
}

// When an item is replaced, each of its descriptions has gone along at least one link.
pub proof fn no_wording_is_stranded(whole: Pages, links: [Link], about: Pages?) {
  require every link in links {
    if link.pages is some(range) { pages.overlap(range, whole) }
  }

  require every link in links { carries(link, whole, about) returns _ }
  claim if is_replaced(whole, links) {
    any link in links { carries(link, whole, about) }
  }

  if is_replaced(whole, links)
      and about is some(range)
      and pages.overlap(range, whole)
      and not links.any(link => link.replaces and link.is_about_all()) {
    // This page is in both, so some link has it.
    spec page = max(range.first, whole.first)
    spec parts = links.flat_map(link => replaced_along(link, whole))
    prove any each in parts { each.first <= page <= each.last }
    prove any link in links {
      any each in replaced_along(link, whole) { each.first <= page <= each.last }
    }
  }
}

// Once a volume has been renamed, a description of its pages goes to just the parts that have any
// of them. It's about the renamed item's pages in turn, so the same holds after another renaming.
pub proof fn follows_a_renaming(
  whole: Pages,
  renamed: Pages,
  part: Pages,
  about: Pages,
  replacing: Replacing,
  made: Stamp,
) {
  require renamed.first == whole.first and renamed.last == whole.last and replacing is not :wholly
  require pages.overlap(about, whole) and pages.overlap(part, renamed)

  spec now = renamings.across(new_link(whole, renamed, replacing, made), whole, renamed, about)
  claim now.volume == renamed.volume and pages.overlap(now, renamed)
  claim carries(new_link(renamed, part, :by_pages, made), renamed, now)
    == (about.first <= part.last and part.first <= about.last)
}

// Call this after changing the links from an item.
pub fn update_status(edit state: State, id: Str) {
  var item = state.item(id)
  if item.status is :waiting { panic("nothing continues an item that's waiting") }
  links = state.links.all().under(id).values()
  item.status = if is_replaced(item.entry.pages, links) { :replaced } else { :current }
  if item.status is :current { standing.end(edit state, id, state.local(id).restrictions) }
  state.items.put(id, item)
}

// Returns what the item `earlier` passes on along a link. That includes `extracts`, which are the
// restrictions of its other versions that may hold the same pages.
pub fn bequest(
  state: State,
  edit names: Renamings,
  earlier: Str,
  link: Link,
  extracts: [Name],
) -> Local {
  claim state.locals.row(earlier) is some(source)
    and every label in source.restrictions { result.restrictions.has(label) }

  var local = state.local(earlier)
  local.descriptions = carried(state, edit names, earlier, link, local.descriptions)
  local.restrict(extracts)
  local
}

// Sorts the parts of a split by their pages, and then as they were delivered. One that came by the
// runs `given` goes by its lowest old page.
pub fn order_among_parts(id: Str, item_pages: Pages?, given: [Run] = []) -> Text {
  lowest = given.map(run => run.first).min() else item_pages?.first
  "/{(lowest else 0).zero_pad(7)}{id}"
}

// Returns what to add to the tiebreak of one of an item's places, for it and each later version.
// Runs start a new numbering, so what follows them is sorted within the item that they lead to.
fn orders_from(state: State, id: Str) -> Map<Text, Text> {
  var orders = Map<Text, Text>(), ahead = SortedMap<Text, (Text, Text)>()
  _ = ahead.put(id, ("", ""))
  while ahead.pop_first() is some(next) {
    (own, within) = next.value
    orders[next.key] = own
    for ((_, later), link) in state.links.all().under(next.key).to_list() {
      order = within + order_among_parts(later, state.item_pages(later), link.runs)
      way = (order, if link.runs.is_empty() { within } else { order })
      if ahead.get(later) is some(other) and other <= way { continue }
      _ = ahead.put(later, way)
    }
  }

  orders
}

// Changes an item, and each of its later versions. Staff may be working on a volume that's only
// partly replaced, or on an item that a delivery has just replaced, and their work mustn't be left
// behind. `change` is also given what to add to the tiebreak of one of the item's places.
pub fn edit_with_later_versions(edit state: State, id: Str, change: fn(edit Local, Str)) {
  for each, order in orders_from(state, id) {
    state.edit_local(each, local => change(edit local, order))
  }
}

// Whether the item has each of these restrictions.
pub spec fn has_restrictions(state: State, id: Str, labels: [Name]) -> Bool {
  state.locals.row(id) is some(local) and every label in labels { local.restrictions.has(label) }
}

// Whether the item and all of its later versions have each of these restrictions.
pub spec fn versions_have(state: State, id: Str, labels: [Name]) -> Bool {
  every version: Text {
    if is_version(state.links, id, version) { has_restrictions(state, version, labels) }
  }
}

pub fn restricts_every_version(state: State, id: Str, labels: [Name]) -> Bool {
  claim result == versions_have(state, id, labels)

  with_later_versions(state, id).all(version => {
    state.locals.read(version, local => labels.all(label => local.restrictions.has(label))) == true
  })
}

// Whether the same items are there, each with at least the restrictions that it had.
pub spec fn loosens_nothing(before: State, after: State) -> Bool {
  every id: Text {
    if before.locals.row(id) is some(was) {
      has_restrictions(after, id, was.restrictions)
    } else {
      after.locals.row(id) is none
    }
  }
}

pub spec fn new_links_inherit(before: State, after: State) -> Bool {
  every key: (Text, Text) {
    after.links.row(key) == before.links.row(key)
      or (before.locals.row(key.0) is some(source)
        and has_restrictions(after, key.1, source.restrictions))
  }
}

// Whether every new link leads to `id`, and has restricted all of its versions.
pub spec fn new_links_hand_down(before: State, after: State, id: Str) -> Bool {
  every key: (Text, Text) {
    after.links.row(key) == before.links.row(key)
      or (key.1 == id
        and before.locals.row(key.0) is some(source)
        and versions_have(after, id, source.restrictions))
  }
}

// What new links have handed down is still there after a change that loosens nothing.
pub proof fn stays_handed_down(before: State, linked: State, after: State, id: Str) {
  require new_links_inherit(before, linked), new_links_hand_down(before, linked, id)
  require loosens_nothing(linked, after), identical(after.links, linked.links)
  claim new_links_inherit(before, after) and new_links_hand_down(before, after, id)
}

// Whether each new link to an item that was already here has restricted all of its versions.
pub spec fn late_links_hand_down(before: State, after: State) -> Bool {
  every key: (Text, Text) {
    after.links.row(key) is none
      or after.links.row(key) == before.links.row(key)
      or before.locals.row(key.1) is none
      or (before.locals.row(key.0) is some(source)
        and versions_have(after, key.1, source.restrictions))
  }
}

// Gives an item, and each of its later versions, the restrictions and places that an earlier item
// has passed on, by the runs `given` if there are any. Its descriptions are for `add_descriptions`.
pub fn hand_down(edit state: State, id: Str, bequest: Local, given: [Run] = []) {
  claim has_restrictions(state, id, bequest.restrictions)
  claim versions_have(state, id, bequest.restrictions)
  claim loosens_nothing(old state, state)

  own_order = order_among_parts(id, state.item_pages(id), given)
  orders = if bequest.places.is_empty() { none } else { some(orders_from(state, id)) }
  without_wording = Local { ..bequest, descriptions: [] }
  state.edit_local(id, local => local.inherit(without_wording, own_order))
  versions = with_later_versions(state, id)
  for at in 1..versions.size {
    invariant every i in 0..at { has_restrictions(state, versions[i], bequest.restrictions) }

    each = versions[at]
    order = if orders is some(all) { own_order + all[each] } else { "" }
    state.edit_local(each, local => local.inherit(without_wording, order))
  }
}

// Adds descriptions to an item, and each to those of its later versions that it's about. They
// go neither to those in `refusing` nor by way of them.
pub fn add_descriptions(
  edit state: State,
  id: Str,
  descriptions: [Text],
  refusing: Set<Text> = Set(),
) {
  claim loosens_nothing(old state, state)

  // The earliest item goes first, since what pages are called on one depends on those before it.
  var names = Renamings(), arriving = SortedMap<Text, Set<Text>>()
  _ = arriving.put(id, Set.of(descriptions))
  while arriving.pop_first() is some(next) {
    added = next.value.keys()
    state.edit_local(next.key, local => {
      for each in added { local.describe(each) }
    })

    for ((_, later), link) in state.links.all().under(next.key).to_list() {
      if refusing.has(later) { continue }
      passed = carried(state, edit names, next.key, link, added)
      if not passed.is_empty() { arriving.get_or_insert(later, Set()).extend(passed) }
    }
  }
}

// Rewords a description on an item and its later versions. The two wordings may be about different
// pages, so a part may lose the one or gain the other. A part that neither is about is left alone,
// even if it holds a stray copy of the earlier one. A part that staff took it off gains nothing.
pub fn reword(edit state: State, id: Str, earlier: Str, later: Str) {
  claim loosens_nothing(old state, state)

  var names = Renamings()
  was_about = Set.of(reachable(id, each => {
    continued_along(
      state,
      each,
      link => carried(state, edit names, each, link, [earlier]).has(earlier),
    )
  }))

  (wordings, versions) = (Wordings(state, earlier), with_later_versions(state, id))
  if not state.description(earlier).has_losses_kept {
    // Only staff can have taken it off a part that it's about.
    for each in was_about {
      if not wordings.is_on(state, each) { wordings.record(edit state, each, :taken_off) }
    }
  }

  refusing = Set.of(versions.filter(each => wordings.is_refused_by(state, each)))
  add_descriptions(edit state, id, [later], refusing)
  for each in versions {
    if not wordings.is_on(state, each) { continue }
    if was_about.has(each) or state.local(each).descriptions.has(later) {
      state.edit_local(each, local => local.reword(earlier, later))
      wordings.record(edit state, each, if each == id { :taken_off } else { :reworded_as(later) })
    }
  }
}
