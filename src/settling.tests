// Runs random histories in which staff give runs, true or not, for matches that stand, are new or
// were undone, and reword and remove descriptions in between. It checks what each such answer does.
import server/attachments
import server/saved_state { Tx }
import ./deliveries { Manifest }
import ./descriptions { PageRange, Wording }
import ./items
import ./lineage { Replacing }
import ./links { Match }
import ./office { hash_of, paged, run, span }
import ./pages { Pages }
import ./runs { GivenRun }
import ./state { Archive, Description, Link, Scan, State, staff_role }

type Volume = red | green
type Ends = (u8, u8)

// A u8 picks an item, a match, a page or a description.
type Step =
  | deliver(u8, Volume?, Ends)
  | add_match(u8, u8, Replacing)
  | give_runs(u8, u8, Ends, u8)
  | correct(u8, Ends, u8)
  | undo_match(u8)
  | describe(u8, Ends?)
  | reword(u8, u8, Ends?)
  | remove(u8, u8)

// `taken_off` has what staff removed or reworded, by the item and the description's first wording.
data Desk { state: State, ids: List<Text> = [], taken_off: Set<(Text, Text)> = Set() }

fn within(whole: Pages, ends: Ends) -> Pages {
  count = whole.last - whole.first + 1
  (a, b) = (whole.first + ends.0 % count, whole.first + ends.1 % count)
  span(min(a, b), max(a, b), whole.volume)
}

fn Desk.id(self, pick: u8) -> Text { @ids[pick % @ids.size] }
fn Desk.own(self, id: Str) -> Pages { @state.item_pages(id) else panic("each has pages") }

fn Desk.wording(self, id: Str, ends: Ends?) -> Wording {
  about = ends.map(each => within(@own(id), each))
  range = about.map(each => PageRange { first: each.first, last: each.last })
  Wording { kind: :name, text: "Siyam", pages: range }
}

// Returns a description's wordings up to this one, from the first.
fn Desk.wordings(self, id: Str) -> List<Text> {
  var found: List<Text> = [id]
  while @state.description(found[0]).rewords is some(earlier) { found.insert(0, earlier) }
  found
}

// The verdict is given, since matching isn't what's being tested.
fn Desk.receive(edit self, edit tx: Tx, range: Pages, source: Text?) {
  entry = paged("{@ids.size}", "a", range.first, range.last, range.volume)
  delivery = deliveries.receive(
    edit @state,
    edit tx,
    "mission",
    Manifest { label: "Box", entries: [entry] },
    [if source is some(id) { :continues([id]) } else { :new }],
  )
  @ids.push((@state.deliveries.get(delivery) else panic("it was just saved")).receipts[0].item)
}

// It starts with a volume that has three descriptions, and a new scan of it.
fn new_desk(edit tx: Tx) -> Desk {
  var desk = Desk { state: State() }
  desk.state.archives.insert("mission", Archive { name: "Mission" })
  desk.state.scans.insert(hash_of("a"), Scan {
    file: attachments.fake_file("a"),
    media_type: "image/png",
  })

  desk.receive(edit tx, span(1, 6, "red"), none)
  first_steps: List<Step> = [
    :describe(0, none),
    :describe(0, (1, 1)),
    :describe(0, (3, 4)),
    :deliver(0, none, (0, 5)),
  ]
  for step in first_steps { desk.take_step(edit tx, step) }
  desk
}

fn Desk.take_step(edit self, edit tx: Tx, step: Step) {
  made = @state.links.all().keys()
  match step {
    :deliver(pick, volume, ends) => {
      source = @id(pick)
      whole = volume.map(each => span(1, 6, each.name)) else @own(source)
      @receive(edit tx, within(whole, ends), source)
    }
    :add_match(a, b, replacing) => {
      (earlier, later) = (min(@id(a), @id(b)), max(@id(a), @id(b)))
      if earlier == later or made.has((earlier, later)) { return }
      links.decide(edit @state, tx, later, Match { earlier: [earlier], replacing })
    }
    :give_runs(a, b, ends, at) => {
      (earlier, later) = (min(@id(a), @id(b)), max(@id(a), @id(b)))
      if earlier != later { @answer(tx, later, @fitting_run(earlier, later, ends, at)) }
    }
    :correct(pick, ends, at) => {
      if made.is_empty() { return }
      (earlier, later) = made[pick % made.size]
      @answer(tx, later, @fitting_run(earlier, later, ends, at))
    }
    :undo_match(pick) => {
      if made.is_empty() { return }
      (earlier, later) = made[pick % made.size]
      links.unlink(edit @state, earlier, later)
    }
    :describe(pick, ends) => {
      _ = descriptions.describe(edit @state, edit tx, @id(pick), @wording(@id(pick), ends))
    }
    :reword(pick, which, ends) => {
      id = @id(pick)
      description = @pick_to_take_off(id, which) else return
      _ = descriptions.reword(edit @state, edit tx, id, description, @wording(id, ends))
    }
    :remove(pick, which) => {
      id = @id(pick)
      description = @pick_to_take_off(id, which) else return
      descriptions.remove(edit @state, id, description)
    }
  }
}

fn Desk.pick_to_take_off(edit self, id: Str, which: u8) -> Text? {
  held = @state.local(id).descriptions
  if held.is_empty() { return none }
  @taken_off.add((id, @wordings(held[which % held.size])[0]))
  held[which % held.size]
}

fn Desk.fitting_run(self, earlier: Str, later: Str, ends: Ends, at: u8) -> GivenRun {
  (from, to) = (within(@own(earlier), ends), within(@own(later), (at, at)).first)
  run(earlier, from.first, min(from.last, from.first + @own(later).last - to), to)
}

// Returns an item's descriptions, each with the pages that it gives.
fn Desk.shown(self, id: Str) -> Map<Text, Pages?> {
  Map.of(items.view(@state, id).descriptions, each => (each.id, each.description.value.pages))
}

// Whether a link brings a description that the earlier item, of the pages `whole`, has at `about`.
fn brings(link: Link, whole: Pages, about: Pages?) -> Bool {
  range = about else return true
  if not pages.overlap(range, whole) { return true }
  if link.runs.is_empty() {
    return link.pages is none or pages.overlap(range, link.pages)
  }

  link.runs.any(each => each.first <= range.last and range.first <= each.last)
}

fn Desk.is_brought(self, id: Str, description: Str) -> Bool {
  lineage.links_to(@state, id).any(((earlier, link)) => {
    @shown(earlier).get(description) is some(about) and brings(link, @own(earlier), about)
  })
}

fn Desk.answer(edit self, tx: Tx, id: Str, given: GivenRun) {
  (before, decision) = (copy self, Match { earlier: [given.earlier], runs: [given] })
  links.decide(edit @state, tx, id, decision)
  @expect_settled(before, given.earlier, id)

  if before.state.links.has((given.earlier, id)) {
    var other = copy before
    links.unlink(edit other.state, given.earlier, id)
    links.decide(edit other.state, tx, id, decision)
    for each in @ids { expect other.shown(each) == @shown(each) }
  }
}

fn Desk.expect_settled(self, before: Desk, earlier: Str, id: Str) {
  theirs = @state.local(earlier).descriptions.flat_map(each => @wordings(each))
  versions = lineage.with_later_versions(@state, id)
  for item in @ids {
    (was, now) = (before.shown(item), @shown(item))
    for description in @state.descriptions.all().keys() {
      first = @wordings(description)[0]
      if not versions.has(item) or not theirs.has(description) {
        expect now.get(description) == was.get(description)
      } else if now.has(description) {
        expect @is_brought(item, description)
        expect was.has(description) or not @taken_off.has((item, first))
      } else if was.has(description) {
        expect not @is_brought(item, description)
      }
    }
  }
}

test "runs leave each description where a match brings it, whether or not theirs was undone" (
  steps: [Step; 24],
) {
  var tx = saved_state.fake_tx("sam", Moment.epoch(), role: staff_role)
  var desk = new_desk(edit tx)
  for step in steps { desk.take_step(edit tx, step) }
}

// Leaves the data as a build would have that didn't record removals.
fn Desk.forget_losses(edit self) {
  for key in @state.losses.all().keys() { @state.losses.remove(key) }
  for (id, saved) in @state.descriptions.all().to_list() {
    @state.descriptions.put(id, Description { ..saved, has_losses_kept: false })
  }
}

// The matches stand until each answer, since an old removal can't be told from a stray that an
// earlier undo or rewording left.
test "what staff took off before that was recorded stays off too" (
  old_steps: [Step; 16],
  steps: [Step; 12],
) {
  var tx = saved_state.fake_tx("sam", Moment.epoch(), role: staff_role)
  var desk = new_desk(edit tx)
  for step in old_steps {
    if step is :deliver(_, _, _) | :describe(_, _) | :remove(_, _) { desk.take_step(edit tx, step) }
  }

  desk.forget_losses()
  for step in steps {
    if step is :deliver(_, _, _) | :correct(_, _, _) | :remove(_, _) {
      desk.take_step(edit tx, step)
    }
  }
}
