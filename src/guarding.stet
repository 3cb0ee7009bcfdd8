// An item is guarded by the restrictions of its later versions too, such as an extract that staff
// have restricted since it was made. This works out which of those a new version inherits as its
// own. guards.stet works out what guards an item afterwards.
import sorted { SortedMap }
import ./evidence
import ./lineage
import ./local { Local }
import ./pages { Pages }
import ./renamings
import ./spans { Span }
import ./state { Item, Link, State }
import ./words { Name }

// What the links from an item say about the pages of one of its later versions.
data Trail {
  within: Pages? = none,  // It has none of the item's pages but these.
  wholly: Bool = false,  // Staff matched it without regard to page numbers.
  left: List<Name> = [],  // Its page numbers were dropped or changed while in these volumes.
  left_archives: List<Text> = [],  // It was matched from these archives to another.
}

// Returns the pages of `source` that a link from it to `later` is about, if they're known. Each
// archive has its own numbering, so a link between two says nothing of that.
fn linked_pages(link: Link, source: Item, later: Item) -> Pages? {
  if source.archive == later.archive { link.pages } else { none }
}

// Returns the trail once it has passed along a link from `source` to `later`.
fn Trail.along(self, link: Link, source: Item, later: Item) -> Trail {
  var trail = Trail { ..self, wholly: @wholly or link.wholly }
  if source.archive != later.archive { trail.left_archives.push_unique(source.archive) }
  was = source.entry.pages else return trail
  if link.pages is some(now) {
    if now.first < was.first or was.last < now.last { trail.within = none }
  } else {
    trail.left.push_unique(was.volume)
  }

  trail
}

// Allows for another way to the same version.
fn Trail.add(edit self, other: Trail) {
  if @within != other.within { @within = none }
  if other.wholly { @wholly = true }
  for volume in other.left { @left.push_unique(volume) }
  for archive in other.left_archives { @left_archives.push_unique(archive) }
}

// Whether the volume that `heir` is in may have had its pages numbered afresh on the way.
fn Trail.renumbers(self, heir: Item) -> Bool {
  @wholly
    or @left_archives.has(heir.archive)
    or (heir.entry.pages is some(range)
      and @left.any(volume => words.is_same_reference(volume, range.volume)))
}

// A later version that hasn't been replaced, and has restrictions that the item itself doesn't.
pub type Guardian { id: Text, trail: Trail, restrictions: List<Name> }

// Returns the guardians of the item `earlier`, apart from its new version `heir` and those that
// come only by way of that.
pub fn guardians(state: State, earlier: Str, heir: Str) -> List<Guardian> {
  own = state.local(earlier).restrictions
  var found = List<Guardian>(), ahead = SortedMap<Text, Trail>()
  _ = ahead.put(earlier, Trail {})
  while ahead.pop_first() is some(next) {
    restrictions = state.local(next.key).restrictions.filter(label => not own.has(label))
    if not restrictions.is_empty() and state.status(next.key) is not :replaced {
      found.push(Guardian { id: next.key, trail: next.value, restrictions })
    }

    source = state.item(next.key)
    for ((_, later), link) in state.links.all().under(next.key).to_list() {
      if later == heir { continue }
      version = state.item(later)
      var trail = next.value.along(link, source, version)
      if next.key == earlier { trail.within = linked_pages(link, source, version) }
      ahead.get_or_insert(later, trail).add(trail)
    }
  }

  found
}

// Whether it may hold some of the same pages as `heir`, which continues `earlier` along `link`.
fn Guardian.may_share_pages(self, state: State, earlier: Str, link: Link, heir: Item) -> Bool {
  whole = state.item(earlier)
  taken = linked_pages(link, whole, heir)
  if taken is not none and @trail.within is not none and not pages.overlap(taken, @trail.within) {
    return false
  }

  other = state.item(@id)
  can_compare = not @trail.along(link, whole, heir).renumbers(heir)
    and not renamings.is_renaming(link, whole.entry.pages, heir.entry.pages)
  match evidence.compare(heir.entry, other.entry, heir.archive == other.archive).pages {
    :same | :inside | :around | :overlapping => true
    :apart if can_compare => false
    // The parts of one split don't answer for each other. But an item that came beside the heir may
    // instead have replaced an extract, and hold its restrictions.
    :apart | :renamed | :absent | :unknown => {
      other.delivery != heir.delivery or lineage.continues(state, @id) != [earlier]
    }
  }
}

// Returns the restrictions that the guardians of `earlier` pass to `heir`.
pub fn passed_on(
  state: State,
  found: [Guardian],
  earlier: Str,
  link: Link,
  heir: Item,
) -> List<Name> {
  var passed = Local {}
  for guardian in found {
    if guardian.may_share_pages(state, earlier, link, heir) {
      passed.restrict(guardian.restrictions)
    }
  }

  passed.restrictions
}

// Returns the restrictions that an item's earlier versions have on the pages that it has gained.
// They don't guard it, and staff may have lifted them from the parts that it continues. `links` are
// all of those that lead to it, each with the earlier item's id.
pub fn on_gained_pages(state: State, own: Pages?, links: [(Text, Link)]) -> List<Name> {
  lined_up = links.filter(((_, link)) => link.pages is not none).map(((earlier, _)) => earlier)
  gained = Span(own).without(lined_up.map(id => Span(state.item_pages(id))))
  if gained.is_empty() { return [] }

  var passed = Local {}
  for id in Set.of(lined_up.flat_map(each => lineage.with_earlier_versions(state, each))) {
    held = Span(state.item_pages(id))
    if state.status(id) is not :replaced and gained.any(span => span.meets(held)) {
      passed.restrict(state.local(id).restrictions)
    }
  }

  passed.restrictions
}
