// A helper for scenes about runs: a volume that comes back in parts, each numbered from page 1.
import ./descriptions { PageRange, Wording }
import ./office { Library, Office, open_library, paged, run }
import ./pages { Page }
import ./state { Entry }

// `v` is pages 1 to 200 of "Vol 7", and is placed. It has a title, "Siyam" on page 10, a note on 98
// to 103, and "Kwel" on 142. `title` and `kwel` are those descriptions' ids.
pub data Volume7 { library: Library, desk: Office, v: Text, title: Text, kwel: Text }

pub fn open_volume7() -> Volume7 {
  library = open_library()
  (desk, v) = (library.desk, library.shelve([paged("V", "a", 1, 200, "Vol 7")])[0])
  title = desk.add_wording(v, Wording { kind: :title, text: "Title" })
  _ = desk.describe(v, "Siyam", 10)
  note = Wording { kind: :note, text: "Note", pages: PageRange { first: 98, last: 103 } }
  _ = desk.add_wording(v, note)
  Volume7 { library, desk, v, title, kwel: desk.describe(v, "Kwel", 142) }
}

// Delivers "Vol 7B" and then "Vol 7A" together, and returns the ids of A and B.
pub fn send_split(desk: Office, last_of_a: Page = 100, outcome: Str = "doubtful") -> (Text, Text) {
  entries = [desk.scanned("B", "Vol 7B", 1, 100), desk.scanned("A", "Vol 7A", 1, last_of_a)]
  ids = desk.deliver(outcome, entries.map(each => Entry { ..each, former_references: ["V"] }))
  (ids[1], ids[0])
}

// Delivers the split, and says that A and B are the two halves of `v`.
pub fn answered_split(desk: Office, v: Str, replacing: Str = "by_pages") -> (Text, Text) {
  (a, b) = send_split(desk)
  desk.answer(b, [run(v, 101, 200, 1)], replacing)
  desk.answer(a, [run(v, 1, 100, 1)], replacing)
  (a, b)
}
