// Runs random histories of one small volume, under two names, and looks after each step for the
// harms that NOTES.md rules out. It doesn't say how anything should be matched.
import server/attachments
import server/saved_state { Tx }
import ./candidates
import ./collections
import ./deliveries { Manifest }
import ./descriptions { PageRange, Wording }
import ./links { Match }
import ./matching
import ./office { entry, hash_of, span }
import ./restrictions
import ./state { Archive, Collection, Entry, Scan, staff_role }

type Few = Int where 0 <= it <= 3
type SmallPage = Int where 1 <= it <= 6

data Line {
  reference: Few,
  former: Few?,
  scan: Few,
  pages: (SmallPage, SmallPage)?,
  label: Few?,
  is_renamed: Bool,
}

// A u8 picks one of the items so far.
type Step =
  | deliver(Line, Line?, Line?)
  | answer(Replacing)
  | restrict(u8, Few)
  | lift(u8)
  | describe(u8, SmallPage)
  | place(u8)

type History = List<Step> where it.size <= 40

fn Line.to_entry(self) -> Entry {
  var made = entry("{@reference}", "{@scan}")
  if @former is some(n) { made.former_references.push("{n}") }
  if @pages is some((a, b)) {
    made.pages = span(min(a, b), max(a, b), if @is_renamed { "Box 2" } else { "Vol 1" })
  }

  if @label is some(n) { made.restrictions.push("label {n}") }
  made
}

fn new_office() -> State {
  var state = State()
  state.archives.insert("mission", Archive { name: "Mission" })
  state.collections.insert("fishing", Collection { title: "Fishing", parent: none, position: 0 })
  for n in 0..=3 {
    state.scans.insert(hash_of("{n}"), Scan {
      file: attachments.fake_file("{n}"),
      media_type: "image/png",
    })
  }

  state
}

fn take_step(edit state: State, edit tx: Tx, step: Step, edit lifted: Set<Text>) {
  ids = state.items.all().keys()
  if ids.is_empty() and step is not :deliver(_, _, _) { return }
  match step {
    :deliver(first, second, third) => {
      var entries: List<Entry> = [first.to_entry()]
      for more in [second, third] {
        if more is some(line) and not entries.any(each => each.reference == "{line.reference}") {
          entries.push(line.to_entry())
        }
      }

      verdicts = matching.decide(state, "mission", entries)
      _ = deliveries.receive(
        edit state,
        edit tx,
        "mission",
        Manifest { label: "Box", entries },
        verdicts,
      )
    }
    :answer(replacing) => {
      (id, item) = state.items.all_by(it => it.waiting).to_list().first() else return
      earlier = candidates.of_item(state, item).map(candidate => candidate.item)
      links.decide(edit state, tx, id, Match { earlier, replacing })
    }
    :restrict(pick, n) => restrictions.restrict(edit state, ids[pick % ids.size], "label {n}")
    :lift(pick) => {
      id = ids[pick % ids.size]
      label = state.local(id).restrictions.first() else return
      restrictions.lift(edit state, edit tx, id, label, "Agreed")
      lifted.add(label)
    }
    :describe(pick, page) => {
      id = ids[pick % ids.size]
      has_page = state.item(id).entry.pages is some(range) and range.first <= page <= range.last
      about = if has_page { some(PageRange { first: page, last: page }) } else { none }
      _ = descriptions.describe(edit state, edit tx, id, Wording {
        kind: :name,
        text: "Siyam",
        pages: about,
      })
    }
    :place(pick) => collections.place(edit state, edit tx, ids[pick % ids.size], "fishing", 1)
  }
}

// The items that haven't been replaced, among this one and those that continue it.
fn survivors(state: State, id: Str) -> List<Text> {
  var found = List<Text>()
  if state.status(id) is not :replaced { found.push(id) }
  for (earlier, later) in state.links.all().keys() {
    if earlier == id {
      for each in survivors(state, later) { found.push_unique(each) }
    }
  }

  found
}

fn expect_nothing_lost(before: State, after: State) {
  for id in before.items.all().keys() {
    if before.status(id) is :replaced { continue }
    was = before.local(id)
    heirs = survivors(after, id).map(each => after.local(each))
    for description in was.descriptions {
      expect heirs.any(heir => heir.descriptions.has(description))
    }

    if not was.places.is_empty() { expect heirs.any(heir => heir.is_in("fishing")) }
  }
}

fn expect_nothing_loosened(before: State, after: State, lifted: Set<Text>) {
  for id in before.items.all().keys() {
    in_force = restrictions_in_force(after, id)
    expect restrictions_in_force(before, id).all(label => in_force.has(label))
  }

  // A restricted page or file doesn't turn up in an open item without staff being asked.
  for (id, item) in after.items.all().to_list() {
    if before.items.has(id) or item.status is :waiting { continue }
    for (old_id, old_item) in before.items.all().to_list() {
      is_whole_file = item.entry.scan == old_item.entry.scan
        and item.entry.pages is none
        and old_item.entry.pages is none
      if old_item.status is :replaced { continue }
      if not is_whole_file and not pages.overlap(item.entry.pages, old_item.entry.pages) {
        continue
      }

      for label in before.local(old_id).restrictions {
        expect after.local(id).restrictions.has(label) or lifted.has(label)
      }
    }
  }
}

test "no history loses wording or a place, or loosens a restriction" (history: History) {
  var state = new_office(), lifted = Set<Text>()
  var tx = saved_state.fake_tx("sam", Moment.epoch(), role: staff_role)
  for step in history {
    before = copy state
    take_step(edit state, edit tx, step, edit lifted)
    saved_state.run_rules(before, state, edit tx)
    expect tx.broken_rule is none
    expect_nothing_lost(before, state)
    if step is :deliver(_, _, _) { expect_nothing_loosened(before, state, lifted) }
  }
}
