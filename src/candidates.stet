// Finds the earlier items that a new entry has anything in common with.
import ./evidence { Evidence }
import ./pages { Pages }
import ./state { Entry, Item, State }
import ./words { reference_key }

pub data Candidate { item: Text, evidence: Evidence }

// Returns at least the items whose pages overlap `range`. No range of a size class is longer than
// `1 << class`, which says how far back one can start and still reach it.
fn near_pages(state: State, archive: Str, range: Pages) -> List<Text> {
  volume = reference_key(range.volume)
  var ids = List<Text>()
  for class in 0..=pages.max_size_class {
    rows = state.items
      .all_by(it => it.pages)
      .after((archive, volume, class, range.first - (1 << class)))
      .through((archive, volume, class, range.last))
    ids.append(rows.keys())
  }

  ids
}

fn nearby(state: State, archive: Str, entry: Entry) -> Set<Text> {
  var ids = Set.of(state.items.all_with_key(it => it.scan, entry.scan).keys())
  for name in [entry.reference] + entry.former_references {
    key = (archive, reference_key(name))
    ids.extend(state.items.all_with_key(it => it.reference, key).keys())
    if entry.pages is none {
      ids.extend(state.items.all_by(it => it.pages).under(key).keys())
    }
  }

  if entry.pages is some(range) {
    ids.extend(
      state.items.all_with_key(it => it.reference, (archive, reference_key(range.volume))).keys()
    )
    ids.extend(near_pages(state, archive, range))
  }

  ids
}

// Returns them in the order they were delivered.
pub fn find(state: State, archive: Str, entry: Entry) -> List<Candidate> {
  var found = List<Candidate>()
  for id in nearby(state, archive, entry) {
    likeness = state.items.read(
      id,
      item => evidence.compare(entry, item.entry, item.archive == archive),
    ) else panic("an index has only the table's rows")
    if likeness.strength() is not :nothing {
      found.push(Candidate { item: id, evidence: likeness })
    }
  }

  found.sort_by(candidate => candidate.item[..])
  found
}

// Returns the candidates that a saved item had when it arrived. They aren't stored, since a
// thousand entries that share a file may each have thousands.
pub fn of_item(state: State, item: Item) -> List<Candidate> {
  find(state, item.archive, item.entry).filter(candidate => {
    state.items.read(candidate.item, other => other.delivery < item.delivery) == true
  })
}
