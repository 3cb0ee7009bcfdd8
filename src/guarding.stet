// An item is guarded by the restrictions of its later versions too, such as an extract that staff
// have restricted since it was made. This works out which of those a new version inherits as its
// own. guards.stet works out what guards an item afterwards.
import sorted { SortedMap }
import ./evidence
import ./lineage
import ./local { Local }
import ./overlaps { Overlaps, Showing }
import ./pages { Pages }
import ./renamings
import ./runs
import ./spans { Span }
import ./state { Item, Link, State }
import ./words { Name }

// What the links from an item say about the pages of one of its later versions.
data Trail {
  within: Pages? = none,  // It has none of the item's pages but these.
  wholly: Bool = false,  // Staff matched it without regard to page numbers.
  by_runs: Bool = false,  // Runs are on the way, so `Overlaps` has to follow its pages.
  left: List<Name> = [],  // Its page numbers were dropped or changed while in these volumes.
  left_archives: List<Text> = [],  // It was matched from these archives to another.
}

// Returns the pages of `source` that a link from it to `later` is about, if they're known. Each
// archive has its own numbering, so a link between two says nothing of that.
fn linked_pages(link: Link, source: Item, later: Item) -> Pages? {
  if source.archive == later.archive { link.pages } else { none }
}

// Returns the trail once it has passed along a link from `source` to `later`.
fn Trail.along(self, link: Link, source: Item, later: Item) -> Trail {
  var trail = Trail { ..self, wholly: @wholly or link.wholly }
  if not link.runs.is_empty() { trail.by_runs = true }
  if source.archive != later.archive { trail.left_archives.push_unique(source.archive) }
  was = source.entry.pages else return trail
  if link.pages is some(now) {
    if now.first < was.first or was.last < now.last { trail.within = none }
  } else {
    trail.left.push_unique(was.volume)
  }

  trail
}

// Allows for another way to the same version.
fn Trail.add(edit self, other: Trail) {
  if @within != other.within { @within = none }
  if other.wholly { @wholly = true }
  if other.by_runs { @by_runs = true }
  for volume in other.left { @left.push_unique(volume) }
  for archive in other.left_archives { @left_archives.push_unique(archive) }
}

// Whether the volume that `heir` is in may have had its pages numbered afresh on the way.
fn Trail.renumbers(self, heir: Item) -> Bool {
  @wholly
    or @left_archives.has(heir.archive)
    or (heir.entry.pages is some(range)
      and @left.any(volume => words.is_same_reference(volume, range.volume)))
}

// A later version that hasn't been replaced, and has restrictions that the item itself doesn't.
type Guardian { id: Text, trail: Trail, restrictions: List<Name> }

// Returns the guardians of the item `earlier`, apart from its new version `heir` and those that
// come only by way of that.
fn guardians(state: State, earlier: Str, heir: Str) -> List<Guardian> {
  own = state.local(earlier).restrictions
  var found = List<Guardian>(), ahead = SortedMap<Text, Trail>()
  _ = ahead.put(earlier, Trail {})
  while ahead.pop_first() is some(next) {
    restrictions = state.local(next.key).restrictions.filter(label => not own.has(label))
    if not restrictions.is_empty() and state.status(next.key) is not :replaced {
      found.push(Guardian { id: next.key, trail: next.value, restrictions })
    }

    source = state.item(next.key)
    for ((_, later), link) in state.links.all().under(next.key).to_list() {
      if later == heir { continue }
      version = state.item(later)
      var trail = next.value.along(link, source, version)
      if next.key == earlier { trail.within = linked_pages(link, source, version) }
      ahead.get_or_insert(later, trail).add(trail)
    }
  }

  found
}

// Whether it may hold some of the same pages as `heir`, which continues `earlier` along `link`.
fn Guardian.may_share_pages(self, state: State, earlier: Str, link: Link, heir: Item) -> Bool {
  whole = state.item(earlier)
  taken = linked_pages(link, whole, heir)
  if taken is not none and @trail.within is not none and not pages.overlap(taken, @trail.within) {
    return false
  }

  other = state.item(@id)
  can_compare = not @trail.along(link, whole, heir).renumbers(heir)
    and not renamings.is_renaming(link, whole.entry.pages, heir.entry.pages)
  match evidence.compare(heir.entry, other.entry, heir.archive == other.archive).pages {
    :same | :inside | :around | :overlapping => true
    :apart if can_compare => false
    :apart | :renamed | :absent | :unknown => not @is_split_with(state, earlier, heir)
  }
}

// The parts of one split don't answer for each other. But an item that came beside the heir may
// instead have replaced an extract, and hold its restrictions.
fn Guardian.is_split_with(self, state: State, earlier: Str, heir: Item) -> Bool {
  state.item(@id).delivery == heir.delivery and lineage.continues(state, @id) == [earlier]
}

// Returns the pages of `source` that a link from it to `later` is known to be about.
fn followed_pages(link: Link, source: Item, later: Item) -> List<Span> {
  if not link.runs.is_empty() { return link.runs.map(run => run.old_pages()) }
  keeps_numbers =
    link.pages is not none or renamings.is_renaming(link, source.entry.pages, later.entry.pages)
  if keeps_numbers and source.archive == later.archive { [Span(later.entry.pages)] } else { [] }
}

// Returns the items that `heir` may share pages of `earlier` with, and those that it's known to.
fn sharing(
  state: State,
  edit overlaps: Overlaps,
  earlier: Str,
  link: Link,
  heir: Item,
  has_gaps: Bool,
) -> Showing {
  source = state.item(earlier)
  followed = followed_pages(link, source, heir)
  var found = overlaps.showing(state, earlier, followed)
  if followed.is_empty() or (has_gaps and not link.runs.is_empty()) {
    found.maybe = overlaps.showing(state, earlier, [Span(source.entry.pages)]).maybe
  }

  found
}

// Remembers each earlier item's guardians, since a thousand entries may continue one. So don't use
// one after changing any item, link or restriction.
pub type Guardians {
  by_earlier: Map<Text, List<Guardian>> = Map(),
  overlaps: Overlaps = Overlaps(),
}

pub fn Guardians.new() -> Guardians { Guardians {} }

// Returns the restrictions that the guardians of `earlier` pass to `heir`, whose id is `id`. It
// `has_gaps` if it has runs, and a page outside all of them.
pub fn Guardians.passed_on(
  edit self,
  state: State,
  earlier: Str,
  link: Link,
  id: Str,
  heir: Item,
  has_gaps: Bool = false,
) -> List<Name> {
  if not @by_earlier.has(earlier) { @by_earlier[earlier] = guardians(state, earlier, id) }
  found = @by_earlier[earlier]
  var passed = Local {}, by_runs = List<Int>()
  for index, guardian in found {
    if guardian.trail.by_runs or not link.runs.is_empty() {
      by_runs.push(index)
    } else if guardian.may_share_pages(state, earlier, link, heir) {
      passed.restrict(guardian.restrictions)
    }
  }

  if by_runs.is_empty() { return passed.restrictions }
  shown = sharing(state, edit @overlaps, earlier, link, heir, has_gaps)
  for index in by_runs {
    guardian = found[index]
    if shown.surely.has(guardian.id)
        or (shown.maybe.has(guardian.id) and not guardian.is_split_with(state, earlier, heir)) {
      passed.restrict(guardian.restrictions)
    }
  }

  passed.restrictions
}

// Returns the restrictions that an item's earlier versions have on the pages that it has gained.
// They don't guard it, and staff may have lifted them from the parts that it continues. `links` are
// all of those that lead to it, each with the earlier item's id.
pub fn on_gained_pages(state: State, own: Pages?, links: [(Text, Link)]) -> List<Name> {
  lined_up = links.filter(((_, link)) => link.pages is not none).map(((earlier, _)) => earlier)
  given = links.flat_map(((_, link)) => link.runs.map(run => run.new_pages()))
  gained = Span(own).without(lined_up.map(id => Span(state.item_pages(id))) + given)
  if gained.is_empty() { return [] }

  // An item may grow within its volume by runs too.
  beside = links
    .filter(((earlier, link)) => {
      not link.runs.is_empty() and pages.in_one_volume(state.item_pages(earlier), own)
    })
    .map(((earlier, _)) => earlier)
  versions = Set.of((lined_up + beside).flat_map(id => lineage.with_earlier_versions(state, id)))

  // The numbers of those from before any runs don't say which pages are theirs.
  renumbered = Set.of(versions.keys().flat_map(id => runs.sources_of(state, id)))
  unfollowed = Set.of(renumbered.keys().flat_map(id => lineage.with_earlier_versions(state, id)))
  var passed = Local {}
  for id in versions {
    held = Span(state.item_pages(id))
    may_have_them = unfollowed.has(id) or gained.any(span => span.meets(held))
    if state.status(id) is not :replaced and may_have_them {
      passed.restrict(state.local(id).restrictions)
    }
  }

  passed.restrictions
}
