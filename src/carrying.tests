// Runs random histories in which pages can't always be followed: matches are made `wholly`, or
// where the volume name and the range both differ, and are undone. following.tests has a model that
// needs no volume names. This one has the rules that README.md and NOTES.md give for them.
import server/attachments
import server/saved_state { Tx }
import ./corrections
import ./deliveries { Manifest }
import ./descriptions { PageRange, Wording }
import ./edits { Edits }
import ./items
import ./lineage { Replacing }
import ./links { Match }
import ./matching { Verdict }
import ./office { hash_of, paged, span }
import ./pages { Pages }
import ./state { Archive, Choice, Scan, State, staff_role }

// ## The model

// `about` is as it was written.
data Note { id: Text, about: Pages?, wordings: List<Text> }
data Part { id: Text, archive: Text, pages: Pages, notes: List<Note> = [], edits: Edits = Edits() }

// These are positions in `Model.parts`.
data Tie { earlier: Int, later: Int, wholly: Bool }
data Model { parts: List<Part> = [], ties: List<Tie> = [] }

fn share_a_page(a: Pages, b: Pages) -> Bool {
  a.volume == b.volume and a.first <= b.last and b.first <= a.last
}

// Returns what a part calls a note's pages.
fn Model.called(self, at: Int, note: Note) -> Pages? {
  (own, written) = (@parts[at].pages, try note.about)
  if written.volume == own.volume or not @parts[at].notes.has(note) { return written }

  var found = copy written
  for tie in @ties.filter(tie => tie.later == at).sorted_by(tie => tie.earlier) {
    if not @parts[tie.earlier].notes.has(note) { continue }
    (whole, there) = (@parts[tie.earlier].pages, try @called(tie.earlier, note))
    is_renaming = not tie.wholly and whole.first == own.first and whole.last == own.last
    if there.volume == own.volume or (is_renaming and share_a_page(there, whole)) {
      return Pages { ..written, volume: own.volume }
    }

    if there != written { found = there }
  }

  found
}

fn Model.passes(self, tie: Tie, note: Note) -> Bool {
  about = @called(tie.earlier, note) else return true
  (whole, part) = (@parts[tie.earlier].pages, @parts[tie.later].pages)
  can_tell = not tie.wholly and share_a_page(whole, part) and share_a_page(about, whole)
  not can_tell or share_a_page(about, part)
}

// Returns a part, and the later ones that these ties lead to from it.
fn Model.onward(self, at: Int, follows: fn(Tie) -> Bool) -> List<Int> {
  var found: List<Int> = [at]
  for tie in @ties.sorted_by(tie => tie.later) {
    if found.has(tie.earlier) and follows(tie) { found.push_unique(tie.later) }
  }

  found
}

// Returns the parts that it reached.
fn Model.give(edit self, at: Int, note: Note, refusing: [Int] = []) -> List<Int> {
  var reached: List<Int> = [at]
  @parts[at].notes.push_unique(note)
  for tie in @ties.sorted_by(tie => tie.later) {
    if reached.has(tie.earlier) and @passes(tie, note) and not refusing.has(tie.later) {
      reached.push(tie.later)
      @parts[tie.later].notes.push_unique(note)
    }
  }

  reached
}

// Returns the parts that had it.
fn Model.take_back(edit self, positions: [Int], note: Note) -> List<Int> {
  holders = positions.filter(at => @parts[at].notes.has(note))
  for at in holders { @parts[at].notes.retain(each => each != note) }
  holders
}

fn Model.connect(edit self, earlier: [Int], later: Int, wholly: Bool) {
  var passed = List<Note>()
  for at in earlier {
    tie = Tie { earlier: at, later, wholly }
    passed.append(@parts[at].notes.filter(note => @passes(tie, note)))
    @ties.push(tie)
  }

  for note in passed { _ = @give(later, note) }
}

fn Model.reword(edit self, at: Int, earlier: Note, later: Note) {
  was_about = @onward(at, tie => @passes(tie, earlier))
  refusing = @onward(at, _ => true).filter(each => {
    @parts[each].edits.refuses(earlier.wordings, @parts[each].notes.has(earlier))
  })

  reached = @give(at, later, refusing)
  for each in @take_back(was_about + reached, earlier) {
    @parts[each].edits.lose(earlier.wordings, later.id)
  }

  @parts[at].edits.take_off(earlier.wordings)
}

fn Model.remove(edit self, at: Int, note: Note) {
  for each in @take_back(@onward(at, _ => true), note) {
    @parts[each].edits.take_off(note.wordings)
  }
}

// ## Taking each step in both

type Volume = red | green | blue
type Sender = mission | museum
type SmallPage = Int where 1 <= it <= 6
type Ends = (u8, u8)

// A new item's pages, from those of the one that it continues.
type Shape = renamed(Volume) | part(Ends) | anything(Volume, SmallPage, SmallPage)

// Only staff match items from two archives.
type Matcher = delivery | staff(Sender, Replacing)

// A u8 picks an item or a match, counting back from the newest, or else a page or a description.
type Step =
  | deliver(u8, u8?, Shape, Matcher)
  | add_match(u8, u8, Replacing)
  | undo_match(u8)
  | describe(u8, Ends?)
  | reword(u8, u8, Ends?)
  | remove(u8, u8)

type History = List<Step> where it.size <= 24

fn within(whole: Pages, ends: Ends) -> Pages {
  count = whole.last - whole.first + 1
  (a, b) = (whole.first + ends.0 % count, whole.first + ends.1 % count)
  span(min(a, b), max(a, b), whole.volume)
}

fn wording(about: Pages?) -> Wording {
  range = about.map(each => PageRange { first: each.first, last: each.last })
  Wording { kind: :name, text: "Siyam", pages: range }
}

data Shelf { state: State, model: Model = Model {} }

// It starts with one volume, which has a name on its first page and another on its last.
fn new_shelf(edit tx: Tx) -> Shelf {
  var shelf = Shelf { state: State() }
  for sender in Sender.all {
    shelf.state.archives.insert(sender.name, Archive { name: sender.name })
  }

  shelf.state.scans.insert(hash_of("a"), Scan {
    file: attachments.fake_file("a"),
    media_type: "image/png",
  })

  shelf.receive(edit tx, "mission", span(1, 6, "red"), :new)
  for page in [u8(0), 5] { shelf.take_step(edit tx, :describe(0, (page, page))) }
  shelf
}

fn Shelf.position(self, pick: u8) -> Int { @model.parts.size - 1 - pick % @model.parts.size }

fn Shelf.ids(self, positions: [Int]) -> List<Text> { positions.map(at => @model.parts[at].id) }

// The verdict is given, since matching isn't what's being tested.
fn Shelf.receive(edit self, edit tx: Tx, archive: Str, range: Pages, verdict: Verdict) {
  entry = paged("{@model.parts.size}", "a", range.first, range.last, range.volume)
  manifest = Manifest { label: "Box", entries: [entry] }
  delivery = deliveries.receive(edit @state, edit tx, archive, manifest, [verdict])
  receipts = (@state.deliveries.get(delivery) else panic("it was just saved")).receipts
  @model.parts.push(Part { id: receipts[0].item, archive, pages: range })
}

fn Shelf.link(edit self, tx: Tx, earlier: [Int], later: Int, replacing: Replacing) {
  links.decide(edit @state, tx, @model.parts[later].id, Match { earlier: @ids(earlier), replacing })
  @model.connect(earlier, later, replacing is :wholly)
}

fn Shelf.deliver(edit self, edit tx: Tx, earlier: [Int], shape: Shape, matcher: Matcher) {
  (source, at) = (copy @model.parts[earlier[0]], @model.parts.size)
  range = match shape {
    :renamed(volume) => Pages { ..source.pages, volume: volume.name }
    :part(ends) => within(source.pages, ends)
    :anything(volume, a, b) => span(min(a, b), max(a, b), volume.name)
  }

  match matcher {
    :delivery => {
      @receive(edit tx, source.archive, range, :continues(@ids(earlier)))
      @model.connect(earlier, at, false)
    }
    :staff(sender, replacing) => {
      @receive(edit tx, sender.name, range, :new)
      @link(tx, earlier, at, replacing)
    }
  }
}

fn Shelf.take_step(edit self, edit tx: Tx, step: Step) {
  match step {
    :deliver(pick, also, shape, matcher) => {
      var earlier: List<Int> = [@position(pick)]
      if also is some(other) { earlier.push_unique(@position(other)) }
      @deliver(edit tx, earlier, shape, matcher)
    }
    :add_match(a, b, replacing) => {
      (earlier, later) = (min(@position(a), @position(b)), max(@position(a), @position(b)))
      is_made = @model.ties.any(tie => tie.earlier == earlier and tie.later == later)
      if earlier != later and not is_made { @link(tx, [earlier], later, replacing) }
    }
    :undo_match(pick) => {
      if @model.ties.is_empty() { return }
      tie = @model.ties.remove(@model.ties.size - 1 - pick % @model.ties.size)
      links.unlink(edit @state, @model.parts[tie.earlier].id, @model.parts[tie.later].id)
    }
    :describe(pick, ends) => {
      at = @position(pick)
      about = ends.map(each => within(@model.parts[at].pages, each))
      id = descriptions.describe(edit @state, edit tx, @model.parts[at].id, wording(about))
      _ = @model.give(at, Note { id, about, wordings: [id] })
    }
    :reword(pick, which, ends) => {
      part = copy @model.parts[@position(pick)]
      if part.notes.is_empty() { return }
      (note, about) =
        (part.notes[which % part.notes.size], ends.map(each => within(part.pages, each)))
      id = descriptions.reword(edit @state, edit tx, part.id, note.id, wording(about))
      @model.reword(@position(pick), note, Note { id, about, wordings: note.wordings + [id] })
    }
    :remove(pick, which) => {
      part = copy @model.parts[@position(pick)]
      if part.notes.is_empty() { return }
      note = part.notes[which % part.notes.size]
      descriptions.remove(edit @state, part.id, note.id)
      @model.remove(@position(pick), note)
    }
  }
}

// Each item has just the model's descriptions, and it and a draft give the model's pages for them.
fn Shelf.expect_agreement(self, edit tx: Tx) {
  var drafts = copy @state
  for at, part in @model.parts {
    shown = items.view(@state, part.id).descriptions
    expect shown.map(each => each.id).sorted() == part.notes.map(note => note.id).sorted()
    for note in part.notes {
      wanted = @model.called(at, note)
      expect shown.first_where(each => each.id == note.id)?.description.value.pages == wanted
      if @state.status(part.id) is not :current { continue }
      choice = Choice { item: part.id, description: note.id }
      list = corrections.prepare(edit drafts, edit tx, part.archive, [choice])
      expect drafts.lists.get(list) is some(draft) and draft.corrections[0].pages == wanted
    }
  }
}

fn expect_agreement_after(steps: [Step]) {
  var tx = saved_state.fake_tx("sam", Moment.epoch(), role: staff_role)
  var shelf = new_shelf(edit tx)
  for step in steps { shelf.take_step(edit tx, step) }
  shelf.expect_agreement(edit tx)
}

test "a description goes where the model says, however matches are made and undone" (
  history: History,
) {
  expect_agreement_after(history)
}

// A generated list is usually short, and most of what can go wrong takes several steps to set up.
test "the model agrees after long histories too" (steps: [Step; 24]) {
  for count in [8, 16, 24] { expect_agreement_after(steps[..count]) }
}
