// Runs random histories of one book, whose leaves are split, shuffled, bound and numbered afresh.
// The test knows which leaf is on each page, and staff give the runs that say so, though they may
// first make a slip, or undo a match.
import server/attachments
import server/saved_state { Tx }
import ./corrections
import ./deliveries { Manifest }
import ./descriptions { PageRange, Wording }
import ./guards { Guards }
import ./items
import ./lineage
import ./links { Match }
import ./matching { Verdict }
import ./office { hash_of, paged, run, span }
import ./restrictions
import ./runs { GivenRun }
import ./state { Archive, Choice, Description, Scan, State, staff_role }
import ./words { Name }

type Sender = mission | museum

// `leaves` has the leaf on each page from `first` on, or 0 for a blank one. `sources` are positions
// in `Book.parts`, and `given` has the true runs from them, if there are any.
data Part {
  id: Text = "",
  sender: Sender,
  volume: Text,
  first: Int,
  leaves: List<Int>,
  sources: List<Int> = [],
  given: List<GivenRun> = [],
}

fn Part.last(self) -> Int { @first + @leaves.size - 1 }
fn Part.page(self, pick: u8) -> Int { @first + pick % @leaves.size }
fn Part.leaf(self, page: Int) -> Int { @leaves[page - @first] }

fn Part.range(self, ends: (u8, u8)) -> PageRange {
  PageRange { first: min(@page(ends.0), @page(ends.1)), last: max(@page(ends.0), @page(ends.1)) }
}

fn Part.shares_a_leaf(self, other: Part) -> Bool {
  @leaves.any(leaf => leaf != 0 and other.leaves.has(leaf))
}

// Some pages of one of an item's two sources, for which staff may give no run, or a blank leaf.
type Section = given(Bool, (u8, u8)) | unstated(u8) | blank

type Naming = fresh | kept | first_name | other_archive
type Slip = none_made | no_runs | wrong_run(u8, u8)

// A u8 picks an item, or one of its pages or descriptions.
type Step =
  | renumber(u8, u8, (u8, u8), Section?, Section?, Naming, Slip)
  | cut(u8, (u8, u8), Bool)
  | rename(u8)
  | undo(u8)
  | correct
  | describe(u8, (u8, u8)?)
  | reword(u8, (u8, u8)?)
  | restrict(u8)

data Note { id: Text, on: Int, about: PageRange? }

// `slips` are the parts whose matches have yet to be corrected, and `undone` is one that staff are
// about to answer for again. If it `is_exact`, each page can be followed, and no two leaves have
// one page number. If it `has_old_notes`, they're saved as they were before removals were recorded.
data Book {
  state: State,
  is_exact: Bool,
  has_old_notes: Bool = false,
  parts: List<Part> = [],
  notes: List<Note> = [],
  slips: List<Int> = [],
  undone: Int? = none,
  count: Int = 0,
}

// The verdict is given, since matching isn't what's being tested. Returns the item's id.
fn Book.receive(edit self, edit tx: Tx, part: Part, verdict: Verdict) -> Text {
  entry = paged("{@parts.size}", "a", part.first, part.last(), part.volume)
  manifest = Manifest { label: "Box", entries: [entry] }
  delivery = deliveries.receive(edit @state, edit tx, part.sender.name, manifest, [verdict])
  id = (@state.deliveries.get(delivery) else panic("it was just saved")).receipts[0].item
  @parts.push(Part { ..part, id })
  id
}

fn new_book(edit tx: Tx, is_exact: Bool) -> Book {
  var book = Book { state: State(), is_exact }
  for sender in Sender.all {
    book.state.archives.insert(sender.name, Archive { name: sender.name })
  }

  book.state.scans.insert(hash_of("a"), Scan {
    file: attachments.fake_file("a"),
    media_type: "image/png",
  })

  leaves = List.filled_by(8, i => i + 1)
  _ = book.receive(edit tx, Part { sender: :mission, volume: "Vol 1", first: 1, leaves }, :new)
  book
}

// Returns a new item that has these sections, and no leaf twice.
fn Book.bound(self, sources: (Int, Int), sections: [Section], naming: Naming) -> Part {
  main = @parts[sources.0]
  var part = Part { sender: main.sender, volume: "Box {@parts.size}", first: 1, leaves: [] }
  if naming is :kept and not @is_exact { part.volume = main.volume }
  if naming is :first_name and not @is_exact { part.volume = "Vol 1" }
  if naming is :other_archive { part.sender = :museum }
  for section in sections {
    match section {
      :given(is_main, ends) => {
        at = if is_main { sources.0 } else { sources.1 }
        (source, range) = (@parts[at], @parts[at].range(ends))
        leaves = source.leaves[range.first - source.first..range.last - source.first + 1]
        if leaves.any(leaf => part.leaves.has(leaf)) { continue }
        part.given.push(run(source.id, range.first, range.last, part.last() + 1))
        part.sources.push_unique(at)
        part.leaves.extend(leaves)
      }
      :unstated(pick) => if not @is_exact { part.leaves.push_unique(main.leaf(main.page(pick))) }
      :blank => if not @is_exact { part.leaves.push(0) }
    }
  }

  part
}

fn Book.answer(edit self, edit tx: Tx, at: Int, given: [GivenRun]) {
  earlier = @parts[at].sources.map(each => @parts[each].id)
  before = copy @state
  links.decide(edit @state, tx, @parts[at].id, Match { earlier, runs: copy given })
  saved_state.run_rules(before, @state, edit tx)
  expect tx.broken_rule is none
}

fn Book.take_step(edit self, edit tx: Tx, step: Step) {
  size = @parts.size
  match step {
    :renumber(a, b, ends, second, third, naming, slip) => {
      sections = [some(Section.given(true, ends)), second, third].filter_map(each => each)
      part = @bound((a % size, b % size), sections, naming)
      _ = @receive(edit tx, part, :new)
      @answer(edit tx, size, match slip {
        :none_made => part.given
        :no_runs => []
        :wrong_run(from, to) => part.sources.map(at => {
          run(@parts[at].id, @parts[at].page(from), @parts[at].page(from), part.page(to))
        })
      })

      if slip is not :none_made { @slips.push(size) }
    }
    :cut(pick, ends, is_matched) => {
      source = copy @parts[pick % size]
      range = source.range(ends)
      leaves = copy source.leaves[range.first - source.first..range.last - source.first + 1]
      var part = Part { ..source, first: range.first, leaves, sources: [], given: [] }
      if is_matched { part.sources.push(pick % size) }
      _ = @receive(edit tx, part, if is_matched { :continues([source.id]) } else { :new })
    }
    :rename(pick) => {
      source = copy @parts[pick % size]
      part = Part { ..source, volume: "Box {size}", sources: [pick % size], given: [] }
      _ = @receive(edit tx, part, :continues([source.id]))
    }
    :undo(pick) => {
      at = pick % size
      if @undone is not none or @parts[at].given.is_empty() { return }
      for each in @parts[at].sources { links.unlink(edit @state, @parts[each].id, @parts[at].id) }
      @slips.retain(each => each != at)
      @undone = at
    }
    :correct => {
      at = @undone.take() else @slips.pop() else return
      @answer(edit tx, at, @parts[at].given)
    }
    :describe(pick, ends) => {
      about = ends.map(each => @parts[pick % size].range(each))
      id = descriptions.describe(edit @state, edit tx, @parts[pick % size].id, wording(about))
      saved = Description { ..@state.description(id), has_losses_kept: not @has_old_notes }
      @state.descriptions.put(id, saved)
      @notes.push(Note { id, on: pick % size, about })
    }
    :reword(pick, ends) => {
      if @notes.is_empty() { return }
      edit note = @notes[pick % @notes.size]

      // If it left an undone match's earlier item, it would be for staff to remove from the later.
      if @undone is none { note.about = ends.map(each => @parts[note.on].range(each)) }
      note.id =
        descriptions.reword(edit @state, edit tx, @parts[note.on].id, note.id, wording(note.about))
    }
    :restrict(pick) => {
      @count += 1
      restrictions.restrict(edit @state, @parts[pick % size].id, "label {@count}")
    }
  }
}

fn wording(about: PageRange?) -> Wording { Wording { kind: :name, text: "Siyam", pages: about } }

fn staff_tx() -> Tx { saved_state.fake_tx("sam", Moment.epoch(), role: staff_role) }

// Takes the steps, and then corrects the slips that are left.
fn book_after(edit tx: Tx, steps: [Step], is_exact: Bool, has_old_notes: Bool = false) -> Book {
  var book = Book { ..new_book(edit tx, is_exact), has_old_notes }
  for step in steps + List.filled(steps.size, Step.correct) { book.take_step(edit tx, step) }
  book
}

// ## Descriptions

// Returns the pages that each part should give for a note, page by page from the true runs. They're
// empty if it shouldn't have it, and [0] if the note has no pages.
fn Book.pages_of(self, note: Note) -> List<List<Int>> {
  var found = List<List<Int>>()
  for at, part in @parts {
    var own = List<Int>()
    if at == note.on {
      own = note.about.map(range => all_from(range.first, range.last)) else [0]
    }

    for source in part.sources {
      theirs = found[source]
      if theirs == [0] {
        own = [0]
      } else if part.given.is_empty() {
        if theirs.any(page => part.first <= page <= part.last()) { own = copy theirs }
      } else {
        for each in part.given.filter(each => each.earlier == @parts[source].id) {
          held = theirs.filter(page => each.first <= page <= each.last)
          own.extend(held.map(page => page - each.first + each.at))
        }
      }
    }

    found.push(if own.min() is some(low) { all_from(low, own.max() else low) } else { [] })
  }

  found
}

fn all_from(first: Int, last: Int) -> List<Int> { List.filled_by(last - first + 1, i => first + i) }

fn Book.expect_right_descriptions(self, edit tx: Tx) {
  var drafts = copy @state
  wanted = @notes.map(note => @pages_of(note))
  for at, part in @parts {
    shown = items.view(@state, part.id).descriptions
    expect shown.size == wanted.count(each => not each[at].is_empty())
    for index, note in @notes {
      own = wanted[index][at]
      if own.is_empty() { continue }
      given = shown.first_where(each => each.id == note.id) else panic("it has been left behind")
      range = note.about.map(_ => span(own[0], own[own.size - 1], part.volume))
      expect given.description.value.pages == range

      // A name stays on its leaf.
      if note.about is some(about) and about.first == about.last {
        expect own.size == 1 and part.leaf(own[0]) == @parts[note.on].leaf(about.first)
      }

      if @state.status(part.id) is not :current { continue }
      var guards = Guards()
      despite = guards.restrictions_in_force(@state, part.id)
      choice = Choice { item: part.id, description: note.id, despite }
      list = corrections.prepare(edit drafts, edit tx, part.sender.name, [choice])
      expect drafts.lists.get(list) is some(draft) and draft.corrections[0].pages == range
    }
  }
}

test "a description is on its leaves, as if the right runs had been given at first" (
  steps: [Step; 20],
) {
  var tx = staff_tx()
  book_after(edit tx, steps, false).expect_right_descriptions(edit tx)
}

test "no part is taken to have lost an old description that staff never took off" (
  steps: [Step; 20],
) {
  var tx = staff_tx()
  book_after(edit tx, steps, false, has_old_notes: true).expect_right_descriptions(edit tx)
}

// ## Restrictions

// Returns the restrictions of the parts that pass a test, and aren't replaced.
fn Book.restricting(self, counts: fn(Part) -> Bool) -> Set<Name> {
  found = @parts.filter(each => @state.status(each.id) is not :replaced and counts(each))
  Set.of(found.flat_map(each => @state.local(each.id).restrictions))
}

fn Book.in_force(self, part: Part) -> Set<Name> {
  var guards = Guards()
  Set.of(guards.restrictions_in_force(@state, part.id))
}

test "a restricted leaf guards every item that shows it, whatever the runs" (steps: [Step; 20]) {
  var tx = staff_tx()
  book = book_after(edit tx, steps, false)
  for part in book.parts {
    if book.state.status(part.id) is :replaced { continue }
    expect book.in_force(part).has_all(book.restricting(each => each.shares_a_leaf(part)))
  }
}

test "where runs account for every page, nothing else guards an item" (steps: [Step; 20]) {
  var tx = staff_tx()
  book = book_after(edit tx, steps, true)
  for part in book.parts {
    if book.state.status(part.id) is :replaced { continue }
    versions = lineage.with_later_versions(book.state, part.id)
    expect book.in_force(part)
      == book.restricting(each => each.shares_a_leaf(part) or versions.has(each.id))
  }
}

test "an item inherits from the extracts that have its leaves, and from no others" (
  steps: [Step; 16],
  source: u8,
  ends: (u8, u8),
) {
  var tx = staff_tx()
  var book = book_after(edit tx, steps, true)
  at = source % book.parts.size
  part = book.bound((at, at), [:given(true, ends)], :fresh)
  (earlier, given) = (book.parts[at].id, part.given)
  versions = lineage.with_later_versions(book.state, earlier)
  owed = book
    .restricting(each => versions.has(each.id) and each.shares_a_leaf(part))
    .union(Set.of(book.state.local(earlier).restrictions))

  id = book.receive(edit tx, part, :new)
  book.answer(edit tx, book.parts.size - 1, given)
  expect Set.of(book.state.local(id).restrictions) == owed
}
