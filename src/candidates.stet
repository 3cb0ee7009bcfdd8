// Finds the earlier items that a new entry has anything in common with.
import ./evidence { Evidence }
import ./pages { Pages }
import ./spans { Span }
import ./state { Entry, Item, State }
import ./words { reference_key }

pub data Candidate { item: Text, evidence: Evidence }

// Returns at least the items of one size class that have any of these pages, in the volume whose
// key is `volume`. None is longer than `1 << class`, which says how far back one can start and
// still reach them.
pub fn near_pages_in(
  state: State,
  archive: Str,
  volume: Str,
  span: Span,
  class: Int,
) -> List<Text> {
  state.items
    .all_by(it => it.pages)
    .after((archive, volume, class, span.first - (1 << class)))
    .through((archive, volume, class, span.last))
    .keys()
}

pub fn near_pages(state: State, archive: Str, range: Pages) -> List<Text> {
  volume = reference_key(range.volume)
  var ids = List<Text>()
  for class in 0..=pages.max_size_class {
    ids.append(near_pages_in(state, archive, volume, Span(range), class))
  }

  ids
}

fn nearby(state: State, archive: Str, entry: Entry) -> Set<Text> {
  var ids = Set.of(state.items.all_with_key(it => it.scan, entry.scan).keys())
  for name in [entry.reference] + entry.former_references {
    key = (archive, reference_key(name))
    ids.extend(state.items.all_with_key(it => it.reference, key).keys())
    if entry.pages is none {
      ids.extend(state.items.all_by(it => it.pages).under(key).keys())
    }
  }

  if entry.pages is some(range) {
    ids.extend(
      state.items.all_with_key(it => it.reference, (archive, reference_key(range.volume))).keys()
    )
    ids.extend(near_pages(state, archive, range))
  }

  ids
}

fn resembling(state: State, archive: Str, entry: Entry) -> List<Candidate> {
  var found = List<Candidate>()
  for id in nearby(state, archive, entry) {
    likeness = state.items.read(
      id,
      item => evidence.compare(entry, item.entry, item.archive == archive),
    ) else panic("an index has only the table's rows")
    if likeness.strength() is not :nothing {
      found.push(Candidate { item: id, evidence: likeness })
    }
  }

  found
}

// Whether the entry's file is known to hold more than one item's pages: one delivery gave it to
// several entries, or an item that has it has some of the entry's pages.
fn is_file_shared(state: State, found: [Candidate]) -> Bool {
  var deliveries = Set<Text>()
  for candidate in found {
    if not candidate.evidence.same_bytes or not candidate.evidence.same_archive { continue }
    item = state.item(candidate.item)
    has_its_pages = candidate.evidence.pages is :same | :inside | :around | :overlapping
    if deliveries.has(item.delivery) or (has_its_pages and item.status is not :replaced) {
      return true
    }

    deliveries.add(item.delivery)
  }

  false
}

// The same bytes on other pages may be an item that has been moved. In a shared file they're just
// its neighbours, so those are dropped. The rest are put in the order they were delivered.
fn worth_weighing(state: State, take found: List<Candidate>) -> List<Candidate> {
  if is_file_shared(state, found) {
    found.retain(candidate => {
      candidate.evidence.pages is not :apart or candidate.evidence.reference is :same | :former
    })
  }

  found.sort_by(candidate => candidate.item[..])
  found
}

pub fn find(state: State, archive: Str, entry: Entry) -> List<Candidate> {
  worth_weighing(state, resembling(state, archive, entry))
}

// Returns the candidates that a saved item had when it arrived. They aren't stored, since a
// thousand entries that share a file may each have thousands.
pub fn of_item(state: State, item: Item) -> List<Candidate> {
  earlier = resembling(state, item.archive, item.entry).filter(candidate => {
    state.items.read(candidate.item, other => other.delivery < item.delivery) == true
  })

  worth_weighing(state, earlier)
}
