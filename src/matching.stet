// Decides what each entry of a delivery is. It settles only what the evidence leaves in no doubt.
import ./candidates { Candidate }
import ./evidence { PageMatch }
import ./lineage
import ./pages
import ./state { Entry, State }
import ./words { reference_key }

pub type Verdict = unchanged(Text) | new | continues(List<Text>) | doubtful

// Returns the item that this very entry has made already, unless it has been replaced.
fn unchanged_item(state: State, archive: Str, entry: Entry) -> Text? {
  for row in state.items.all_with_key(
    it => it.reference,
    (archive, reference_key(entry.reference)),
  ) {
    item = row.value()
    if item.entry == entry and item.status is not :replaced { return row.key() }
  }

  none
}

fn is_sure(state: State, candidate: Candidate) -> Bool {
  candidate.evidence.strength() is :sure and state.status(candidate.item) is :current
}

// Returns, for each earlier version of any of these candidates, the ones that descend from it.
fn by_earlier_version(state: State, sure: [Candidate]) -> Map<Text, List<Candidate>> {
  var heirs = Map<Text, List<Candidate>>()
  for candidate in sure {
    for id in lineage.with_earlier_versions(state, candidate.item)[1..] {
      heirs.get_or_insert(id, []).push(candidate)
    }
  }

  heirs
}

fn may_be_within(page_match: PageMatch) -> Bool {
  page_match is :same | :inside | :renamed | :absent
}

// Whether `older` is still current beside an heir that has all of it, such as a copy or the volume
// that it's bound in, and the entry is only a part of that heir or may be either of them.
fn is_rival(state: State, older: Candidate, heirs: [Candidate]) -> Bool {
  state.status(older.item) is :current and heirs.any(heir => {
    (own, holder) = (state.item_pages(older.item), state.item_pages(heir.item))
    may_be_within(evidence.compare_pages(own, holder))
      and (heir.evidence.pages is :inside or may_be_within(older.evidence.pages))
  })
}

// Whether the entry resembles `older` only because it continues `heirs`, which are later versions
// of that. They have what it had, less what staff have since changed, so it needn't be consulted.
fn is_superseded(state: State, entry: Entry, older: Candidate, heirs: [Candidate]) -> Bool {
  // A scan that was replaced has come back.
  if older.evidence.same_bytes and not heirs.any(heir => heir.evidence.same_bytes) { return false }
  if is_rival(state, older, heirs) { return false }
  if heirs.any(heir => heir.evidence.same_bytes and heir.evidence.pages is :absent | :renamed) {
    return true
  }

  ranges = heirs.filter_map(heir => state.item(heir.item).entry.pages)
  if entry.pages is some(range)
      and pages.cover(ranges.filter(each => pages.overlap(each, range)), range) {
    return true
  }

  heir_ids = Set.of(heirs.map(heir => heir.item))
  lineage.with_later_versions(state, older.item)
    .all(id => heir_ids.has(id) or state.status(id) is :replaced)
}

// Whether the entry could be this item on other pages, since it has just as many.
fn may_have_moved(state: State, entry: Entry, id: Str) -> Bool {
  state.status(id) is not :replaced
    and entry.pages is some(now)
    and state.item_pages(id) is some(was)
    and now.last - now.first == was.last - was.first
}

// Drops the candidates whose likeness has an innocent explanation. `spoken_for` has the items that
// some entry of this delivery surely continues.
fn unexplained(
  state: State,
  entry: Entry,
  found: [Candidate],
  spoken_for: Set<Text>,
) -> List<Candidate> {
  sure = found.filter(candidate => is_sure(state, candidate))
  if sure.is_empty() { return copy found }
  heirs = by_earlier_version(state, sure)
  has_sure_bytes = sure.any(candidate => candidate.evidence.same_bytes)
  is_by_range_alone =
    not has_sure_bytes and sure.all(candidate => candidate.evidence.pages is :inside | :around)
  found.filter(candidate => {
    // A number may have been given to another item, but bytes agree only if the file is shared.
    is_chance = candidate.evidence.strength() is :weak
      and (has_sure_bytes or not candidate.evidence.same_bytes)
      and not (is_by_range_alone and may_have_moved(state, entry, candidate.item))
      and (spoken_for.has(candidate.item) or state.status(candidate.item) is :replaced)
    is_older =
      heirs.get(candidate.item) is some(later) and is_superseded(state, entry, candidate, later)
    not is_chance and not is_older
  })
}

// Several sure candidates may be rivals, as when two items have the same "missing page" scan.
// They're combined only if the entry's pages hold them all, or the archive names each one.
fn can_combine(state: State, sure: [Candidate]) -> Bool {
  if sure.size == 1 or sure.all(candidate => candidate.evidence.pages is :around) { return true }
  references =
    Set.of(sure.map(candidate => reference_key(state.item(candidate.item).entry.reference)))
  references.size == sure.size and sure.all(candidate => candidate.evidence.reference is :former)
}

// Returns the references that an item has had, other than its present one.
fn past_references(state: State, id: Str) -> List<Text> {
  var past = List<Text>()
  for version in lineage.with_earlier_versions(state, id) {
    entry = state.item(version).entry
    past.extend(([entry.reference] + entry.former_references).map(each => reference_key(each)))
  }

  own = reference_key(state.item(id).entry.reference)
  past.filter(each => each != own)
}

// An archive may go on listing a former reference after it has given that to another item. This
// says whether a match rests on one alone, which an item that the entry names has had before.
fn rests_on_a_past_reference(state: State, found: [Candidate]) -> Bool {
  by_word_alone = found.filter(candidate => {
    is_sure(state, candidate)
      and not candidate.evidence.same_bytes
      and candidate.evidence.pages is :absent | :renamed
  })

  if by_word_alone.is_empty() { return false }
  named = found.filter(candidate => candidate.evidence.reference is :same | :former)
  past = Set.of(named.flat_map(candidate => past_references(state, candidate.item)))
  by_word_alone.any(
    candidate => past.has(reference_key(state.item(candidate.item).entry.reference))
  )
}

fn verdict(state: State, left: [Candidate]) -> Verdict {
  claim (result is :new) == left.is_empty()
  claim if left.any(candidate => candidate.evidence.strength() is not :sure) { result is :doubtful }

  if left.is_empty() { return :new }
  if left.all(candidate => is_sure(state, candidate)) and can_combine(state, left) {
    :continues(left.map(candidate => candidate.item))
  } else {
    :doubtful
  }
}

// Returns a verdict for each entry. They're compared with the items that are here already, and not
// with each other, so their order makes no difference.
pub fn decide(state: State, archive: Str, entries: [Entry]) -> List<Verdict> {
  var spoken_for = Set<Text>()
  for entry in entries {
    if unchanged_item(state, archive, entry) is some(id) {
      spoken_for.add(id)
      continue
    }

    for candidate in candidates.find(state, archive, entry) {
      if is_sure(state, candidate) { spoken_for.add(candidate.item) }
    }
  }

  // The candidates are found again, since keeping every entry's could take too much memory.
  entries.map(entry => {
    if unchanged_item(state, archive, entry) is some(id) { return Verdict.unchanged(id) }
    found = candidates.find(state, archive, entry)
    if rests_on_a_past_reference(state, found) { return Verdict.doubtful }
    verdict(state, unexplained(state, entry, found, spoken_for))
  })
}

// Readers see an item once it has a place, so a match that would give one to pages that staff
// haven't placed is theirs to make. This isn't part of `decide`, whose verdicts may be from before
// an item was placed.
pub fn allowing_for_places(state: State, entry: Entry, take verdict: Verdict) -> Verdict {
  :continues(earlier) = verdict else return verdict
  placed = earlier.filter(id => not state.local(id).places.is_empty())
  has_new_pages = entry.pages is some(range)
    and not pages.cover(placed.filter_map(id => state.item_pages(id)), range)
  if placed.is_empty() or (placed.size == earlier.size and not has_new_pages) {
    verdict
  } else {
    :doubtful
  }
}
