// Tells apart the numberings that runs have given to one volume name.
//
// Once a volume has come back with its pages shifted, its page 142 is one leaf in the old extracts,
// and another in the new parts. The same goes for two parts that both start at page 1.
import ./candidates
import ./lineage
import ./pages
import ./state { Item, Link, State }
import ./words

// `renumbered` is the item whose runs began this numbering, if its volume has another. An item that
// nothing links to those runs may still have their numbers, unless its own go back before `since`,
// which is a delivery's id.
pub data Edition { renumbered: Text?, since: Text }

pub fn Edition.may_be(self, other: Edition) -> Bool {
  match (@renumbered, other.renumbered) {
    (some(own), some(theirs)) => own == theirs
    (some(_), none) => @since <= other.since
    (none, some(_)) => other.since <= @since
    (none, none) => true
  }
}

// Whether a link leaves its pages with the same numbers, in the same volume.
pub fn lines_up(state: State, earlier: Str, later: Str, link: Link) -> Bool {
  keeps_numbers = link.pages is not none
    or (not link.runs.is_empty() and link.runs.all(run => run.at == run.first))
  keeps_numbers and volume_of(state, earlier) == volume_of(state, later)
}

// An archive's id, and the key of its name for a volume.
pub type Volume = (Text, Text)

pub fn volume_of(state: State, id: Str) -> Volume? {
  state.items.read(id, item => {
    item.entry.pages.map(range => (item.archive, words.reference_key(range.volume)))
  }) else panic("no item is ever removed")
}

// `volumes` are those of the item and its earlier versions.
data Descent { edition: Edition, volumes: Set<Volume> }

// Remembers what it has worked out, so don't use one after changing any item or link.
pub type Editions { known: Map<Text, Descent> = Map() }

pub fn Editions.new() -> Editions { Editions {} }

pub fn Editions.of(edit self, state: State, id: Str) -> Edition {
  if @known.get(id) is some(descent) { return descent.edition }
  versions = lineage.reachable(id, each => {
    lineage.continues(state, each).filter(earlier => not @known.has(earlier))
  })

  for each in versions.sorted() { @known[each] = @descent(state, each) }
  @known[id].edition
}

// Whether the item's own runs began its edition.
pub fn Editions.is_renumbered(edit self, state: State, id: Str) -> Bool {
  @of(state, id).renumbered == id
}

// The item's earlier versions have to be known already.
fn Editions.descent(self, state: State, id: Str) -> Descent {
  var volumes = Set<Volume>(), inherited = List<Edition>(), moved_from = List<Text>()
  for ((earlier, _), link) in state.links.all_with_key(it => it.later, id).to_list() {
    volumes.add_all(@known[earlier].volumes)
    if lines_up(state, earlier, id, link) {
      inherited.push(@known[earlier].edition)
    } else if not link.runs.is_empty() {
      moved_from.push(earlier)
    }
  }

  (item, own) = (state.item(id), volume_of(state, id))
  edition = if not moved_from.is_empty() and own is some(volume) and volumes.has(volume) {
    Edition { renumbered: id, since: item.delivery }
  } else if has_twin(state, id, item, moved_from) {
    Edition { renumbered: id, since: "" }
  } else {
    inherited.min_by(each => (each.renumbered is none, each.since[..]))
      else Edition { renumbered: none, since: item.delivery }
  }

  if own is some(volume) { volumes.add(volume) }
  Descent { edition, volumes }
}

// Whether another item has runs from one of these sources, and some of this one's page numbers.
fn has_twin(state: State, id: Str, item: Item, sources: [Text]) -> Bool {
  if sources.is_empty() { return false }
  range = item.entry.pages else return false
  candidates.near_pages(state, item.archive, range).any(other => {
    other != id and pages.overlap(range, state.item_pages(other)) and sources.any(source => {
      state.links.read((source, other), link => link.runs.is_empty()) == false
    })
  })
}
