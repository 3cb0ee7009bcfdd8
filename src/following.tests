// Runs random histories of one book, whose pages keep their numbers while its parts are renamed,
// split, joined and described. The model never compares volume names, so the two agree only if a
// description follows its pages as if there had been no renaming.
import server/attachments
import server/saved_state { Tx }
import ./corrections
import ./deliveries { Manifest }
import ./descriptions { PageRange, Wording }
import ./edits { Edits }
import ./items
import ./lineage { Replacing }
import ./links { Match }
import ./matching { Verdict }
import ./office { hash_of, paged, span }
import ./pages { Page }
import ./state { Archive, Choice, Scan, State, staff_role }

type Volume = red | green | blue
type Matcher = delivery | staff | staff_as_extract | staff_later

// A u8 picks an item, or one of its pages or descriptions.
type Step =
  | rename(u8, Volume, Matcher)
  | split(u8, u8, Matcher)
  | join(u8, Matcher)
  | describe(u8, (u8, u8)?)
  | reword(u8, u8, (u8, u8)?)
  | remove(u8, u8)
  | add_missed_match
  | undo_and_match_again(u8)

type History = List<Step> where it.size <= 30

// ## The model

data Note { id: Text, about: PageRange?, wordings: List<Text> }

data Part {
  id: Text,
  volume: Text,
  range: PageRange,
  notes: List<Note> = [],
  later: List<Int> = [],
  edits: Edits = Edits(),
}

fn Part.has_any_page_of(self, note: Note) -> Bool {
  about = note.about else return true
  about.first <= @range.last and @range.first <= about.last
}

fn Part.page(self, pick: u8) -> Page { @range.first + pick % (@range.last - @range.first + 1) }

fn give(edit parts: List<Part>, at: Int, note: Note, refusing: [Int] = []) {
  if refusing.has(at) or not parts[at].has_any_page_of(note) { return }
  parts[at].notes.push_unique(note)
  for later in copy parts[at].later { give(edit parts, later, note, refusing) }
}

fn take_back(edit parts: List<Part>, at: Int, note: Note) {
  if not parts[at].has_any_page_of(note) { return }
  parts[at].notes.retain(each => each != note)
  for later in copy parts[at].later { take_back(edit parts, later, note) }
}

fn remove_from_all(edit parts: List<Part>, at: Int, note: Note) {
  if parts[at].notes.has(note) { parts[at].edits.take_off(note.wordings) }
  parts[at].notes.retain(each => each != note)
  for later in copy parts[at].later { remove_from_all(edit parts, later, note) }
}

fn reword(edit parts: List<Part>, at: Int, earlier: Note, later: Note) {
  held = parts.map(part => part.notes.has(earlier))
  refusing = List
    .filled_by(parts.size, i => i)
    .filter(i => i != at and parts[i].edits.refuses(earlier.wordings, held[i]))
  take_back(edit parts, at, earlier)
  give(edit parts, at, later, refusing)
  parts[at].edits.take_off(earlier.wordings)
  for i in 0..parts.size {
    // No part ends up with both wordings, even if the earlier one came to it by another way.
    if parts[i].notes.has(later) { parts[i].notes.retain(each => each != earlier) }
    if held[i] and not parts[i].notes.has(earlier) {
      parts[i].edits.lose(earlier.wordings, later.id)
    }
  }
}

fn connect(edit parts: List<Part>, earlier: Int, later: Int) {
  parts[earlier].later.push(later)
  for note in copy parts[earlier].notes { give(edit parts, later, note) }
}

// ## Taking each step in both

// `missed` has the matches that staff have yet to make, as positions in `parts`.
data Book { state: State, parts: List<Part> = [], missed: List<(Int, Int)> = [] }

fn new_book(edit tx: Tx) -> Book {
  var book = Book { state: State() }
  book.state.archives.insert("mission", Archive { name: "Mission" })
  book.state.scans.insert(hash_of("a"), Scan {
    file: attachments.fake_file("a"),
    media_type: "image/png",
  })

  book.add(edit tx, "red", PageRange { first: 1, last: 6 }, [], :delivery)
  book
}

fn Book.link(edit self, tx: Tx, earlier: Int, later: Int, replacing: Replacing) {
  links.decide(edit @state, tx, @parts[later].id, Match {
    earlier: [@parts[earlier].id],
    replacing,
  })

  connect(edit @parts, earlier, later)
}

// Delivers an item that continues these earlier ones. The verdict is given, since matching isn't
// what's being tested.
fn Book.add(
  edit self,
  edit tx: Tx,
  volume: Str,
  range: PageRange,
  earlier: [Int],
  matcher: Matcher,
) {
  at = @parts.size
  manifest = Manifest {
    label: "Box",
    entries: [paged("{at}", "a", range.first, range.last, volume)],
  }

  verdict: Verdict = if matcher is :delivery {
    :continues(earlier.map(each => @parts[each].id))
  } else {
    :new
  }

  delivery = deliveries.receive(edit @state, edit tx, "mission", manifest, [verdict])
  receipts = (@state.deliveries.get(delivery) else panic("it was just saved")).receipts
  @parts.push(Part { id: receipts[0].item, volume, range })
  for each in earlier {
    match matcher {
      :delivery => connect(edit @parts, each, at)
      :staff => @link(tx, each, at, :by_pages)
      :staff_as_extract => @link(tx, each, at, :nothing)
      :staff_later => @missed.push((each, at))
    }
  }
}

fn Part.wording(self, ends: (u8, u8)?) -> Wording {
  about = ends.map(((a, b)) => PageRange {
    first: min(@page(a), @page(b)),
    last: max(@page(a), @page(b)),
  })

  Wording { kind: :name, text: "Siyam", pages: about }
}

fn Book.take_step(edit self, edit tx: Tx, step: Step) {
  match step {
    :rename(pick, volume, matcher) => {
      at = pick % @parts.size
      @add(edit tx, volume.name, @parts[at].range, [at], matcher)
    }
    :split(pick, page, matcher) => {
      at = pick % @parts.size
      (range, cut) = (@parts[at].range, @parts[at].page(page))
      @add(edit tx, @parts[at].volume, PageRange { ..range, last: cut }, [at], matcher)
      if cut < range.last {
        @add(edit tx, @parts[at].volume, PageRange { ..range, first: cut + 1 }, [at], matcher)
      }
    }
    :join(pick, matcher) => {
      at = pick % @parts.size
      next = @parts.find_last_where(part => {
        part.range.first == @parts[at].range.last + 1 and part.volume == @parts[at].volume
      }) else return

      range = PageRange { first: @parts[at].range.first, last: @parts[next].range.last }
      @add(edit tx, @parts[at].volume, range, [at, next], matcher)
    }
    :describe(pick, ends) => {
      at = pick % @parts.size
      wording = @parts[at].wording(ends)
      id = descriptions.describe(edit @state, edit tx, @parts[at].id, wording)
      give(edit @parts, at, Note { id, about: wording.pages, wordings: [id] })
    }
    :reword(pick, which, ends) => {
      at = pick % @parts.size
      part = copy @parts[at]
      if part.notes.is_empty() { return }
      (note, wording) = (part.notes[which % part.notes.size], part.wording(ends))
      id = descriptions.reword(edit @state, edit tx, part.id, note.id, wording)
      reword(edit @parts, at, note, Note {
        id,
        about: wording.pages,
        wordings: note.wordings + [id],
      })
    }
    :remove(pick, which) => {
      at = pick % @parts.size
      if @parts[at].notes.is_empty() { return }
      note = copy @parts[at].notes[which % @parts[at].notes.size]
      descriptions.remove(edit @state, @parts[at].id, note.id)
      remove_from_all(edit @parts, at, note)
    }
    :undo_and_match_again(pick) => {
      at = pick % @parts.size
      later = @parts[at].later.pop() else return
      links.unlink(edit @state, @parts[at].id, @parts[later].id)
      @link(tx, at, later, :by_pages)
    }
    :add_missed_match => {
      (earlier, later) = @missed.pop() else return
      @link(tx, earlier, later, :by_pages)
    }
  }
}

// Each item has just the model's descriptions, and gives their pages under its own volume name.
fn Book.expect_agreement(self, edit tx: Tx) {
  var drafts = copy @state
  for part in @parts {
    shown = items.view(@state, part.id).descriptions
    expect shown.map(each => each.id).sorted() == part.notes.map(note => note.id).sorted()
    for note in part.notes {
      wanted = note.about.map(about => span(about.first, about.last, part.volume))
      expect shown.first_where(each => each.id == note.id)?.description.value.pages == wanted
      if @state.status(part.id) is not :current { continue }
      list = corrections.prepare(edit drafts, edit tx, "mission", [
        Choice { item: part.id, description: note.id },
      ])
      expect drafts.lists.get(list) is some(draft) and draft.corrections[0].pages == wanted
    }
  }
}

fn expect_agreement_after(history: [Step]) {
  var tx = saved_state.fake_tx("sam", Moment.epoch(), role: staff_role)
  var book = new_book(edit tx)
  for step in history { book.take_step(edit tx, step) }
  book.expect_agreement(edit tx)
}

test "a description is on the parts that have its pages, whatever they're called" (
  history: History,
) {
  expect_agreement_after(history)
}

// A generated list is usually short.
test "it's still on them after a long history" (steps: [Step; 30]) { expect_agreement_after(steps) }

test "a joined item has only the new wording, though the old came by its other half" {
  expect_agreement_after([
    :describe(0, (5, 5)),
    :rename(0, :red, :delivery),
    :split(1, 0, :delivery),
    :split(0, 0, :delivery),
    :join(2, :delivery),
    :reword(1, 0, none),
  ])
}
