import ./office { entry, span }
import ./state { Item }

// Few values, so that sketches often have something in common.
type Few = Int where 0 <= it <= 3
type SmallPage = Int where 1 <= it <= 40

data Sketch {
  is_ours: Bool,
  reference: Few,
  former: Few?,
  scan: Few,
  pages: (Few, SmallPage, SmallPage)?,
}

fn name(n: Few) -> Text { ["A", "a", "B", "C"][n] }

fn Sketch.to_entry(self) -> Entry {
  var made = entry(name(@reference), "{@scan}")
  if @former is some(n) { made.former_references.push(name(n)) }
  if @pages is some((volume, a, b)) { made.pages = span(min(a, b), max(a, b), name(volume)) }
  made
}

test "the indexes find all that comparing with every item does" (held: List<Sketch>, new: Sketch) {
  var state = State(), expected = List<Text>()
  for index, sketch in held {
    id = index.zero_pad(6)
    archive = if sketch.is_ours { "ours" } else { "other" }
    state.items.insert(id, Item {
      archive,
      delivery: "d",
      entry: sketch.to_entry(),
      status: :current,
    })

    likeness = evidence.compare(new.to_entry(), sketch.to_entry(), sketch.is_ours)
    if likeness.strength() is not :nothing { expected.push(id) }
  }

  found = resembling(state, "ours", new.to_entry())
  expect found.map(candidate => candidate.item).sorted() == expected
}

test "the longest range is found from its last page" {
  var state = State()
  whole = Entry { ..entry("1", "a"), pages: span(1, 1_000_000) }
  state.items.insert("whole", Item {
    archive: "ours",
    delivery: "d",
    entry: whole,
    status: :current,
  })

  expect find(state, "ours", Entry { ..entry("2", "b"), pages: span(1_000_000, 1_000_000) }).size
    == 1
}
