// An item is guarded by the restrictions of its later versions too, such as an extract that staff
// have restricted since it was made. This works out which of those a new version inherits.
import sorted { SortedMap }
import ./evidence
import ./lineage
import ./local { Local }
import ./pages { Pages }
import ./renamings
import ./state { Item, Link, State }
import ./words { Name }

// What the links from an item say about the pages of one of its later versions.
data Trail {
  within: Pages? = none,  // It has none of the item's pages but these.
  wholly: Bool = false,   // Staff matched it without regard to page numbers.
  left: List<Name> = [],  // Its page numbers were dropped or changed while in these volumes.
}

// Returns the trail once it has passed along a link, from an item that has the pages `source`.
fn Trail.along(self, link: Link, source: Pages?) -> Trail {
  var trail = Trail { ..self, wholly: @wholly or link.wholly }
  was = source else return trail
  if link.pages is some(now) {
    if now.first < was.first or was.last < now.last { trail.within = none }
  } else {
    trail.left.push_unique(was.volume)
  }

  trail
}

// Allows for another way to the same version.
fn Trail.add(edit self, other: Trail) {
  if @within != other.within { @within = none }
  if other.wholly { @wholly = true }
  for volume in other.left { @left.push_unique(volume) }
}

// Whether the volume that `wanted` is in may have had its pages numbered afresh on the way.
fn Trail.renumbers(self, wanted: Pages?) -> Bool {
  @wholly
    or (wanted is some(range)
      and @left.any(volume => words.is_same_reference(volume, range.volume)))
}

// A later version that hasn't been replaced, and has restrictions that the item itself doesn't.
pub type Guardian { id: Text, trail: Trail, restrictions: List<Name> }

// Returns the guardians of the item `earlier`, apart from its new version `heir` and those that
// come only by way of that.
pub fn guardians(state: State, earlier: Str, heir: Str) -> List<Guardian> {
  own = state.local(earlier).restrictions
  var found = List<Guardian>(), ahead = SortedMap<Text, Trail>()
  _ = ahead.put(earlier, Trail {})
  while ahead.pop_first() is some(next) {
    restrictions = state.local(next.key).restrictions.filter(label => not own.has(label))
    if not restrictions.is_empty() and state.status(next.key) is not :replaced {
      found.push(Guardian { id: next.key, trail: next.value, restrictions })
    }

    source = state.item_pages(next.key)
    for ((_, later), link) in state.links.all().under(next.key).to_list() {
      if later == heir { continue }
      var trail = next.value.along(link, source)
      if next.key == earlier { trail.within = link.pages }
      ahead.get_or_insert(later, trail).add(trail)
    }
  }

  found
}

// Whether it may hold some of the same pages as `heir`, which continues `earlier` along `link`.
fn Guardian.may_share_pages(self, state: State, earlier: Str, link: Link, heir: Item) -> Bool {
  if link.pages is not none
      and @trail.within is not none
      and not pages.overlap(link.pages, @trail.within) {
    return false
  }

  (whole, own, other) = (state.item_pages(earlier), heir.entry.pages, state.item(@id))
  can_compare =
    not @trail.along(link, whole).renumbers(own) and not renamings.is_renaming(link, whole, own)
  match evidence.compare(heir.entry, other.entry, heir.archive == other.archive).pages {
    :same | :inside | :around | :overlapping => true
    :apart if can_compare => false
    // The parts of one split don't answer for each other. But an item that came beside the heir may
    // instead have replaced an extract, and hold its restrictions.
    :apart | :renamed | :absent | :unknown => {
      other.delivery != heir.delivery or lineage.continues(state, @id) != [earlier]
    }
  }
}

// Returns the restrictions that the guardians of `earlier` pass to `heir`.
pub fn passed_on(
  state: State,
  found: [Guardian],
  earlier: Str,
  link: Link,
  heir: Item,
) -> List<Name> {
  var passed = Local {}
  for guardian in found {
    if guardian.may_share_pages(state, earlier, link, heir) {
      passed.restrict(guardian.restrictions)
    }
  }

  passed.restrictions
}
