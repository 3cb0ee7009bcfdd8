// Runs random histories of one small volume, under two names and from two archives, and looks after
// each step for the harms that NOTES.md rules out. It doesn't say how anything should be matched.
import server/attachments
import server/saved_state { Tx }
import ./candidates
import ./collections
import ./deliveries { Manifest }
import ./descriptions { PageRange, Wording }
import ./files
import ./guards { Guards }
import ./links { Match }
import ./local { Place }
import ./matching
import ./office { entry, hash_of, run, span }
import ./restrictions
import ./spans { Span }
import ./state { Archive, Collection, Entry, Scan, staff_role }
import ./words { Name }

type Few = Int where 0 <= it <= 3
type SmallPage = Int where 1 <= it <= 6

data Line {
  reference: Few,
  former: Few?,
  scan: Few,
  pages: (SmallPage, SmallPage)?,
  label: Few?,
  is_renamed: Bool,
}

type Sender = mission | museum

// A u8 picks one of the items, links or descriptions so far.
type Step =
  | deliver(Sender, Line, Line?, Line?)
  | answer(Replacing)
  | answer_that_it_is_new
  | add_match(u8, u8, Replacing)
  | give_runs(u8, u8, (SmallPage, SmallPage, SmallPage), Bool)
  | undo_match(u8)
  | restrict(u8, Few)
  | lift(u8)
  | lift_guard(u8)
  | describe(u8, SmallPage)
  | remove_description(u8, u8)
  | place(u8)

type History = List<Step> where it.size <= 40

fn Line.to_entry(self) -> Entry {
  var made = entry("{@reference}", "{@scan}")
  if @former is some(n) { made.former_references.push("{n}") }
  if @pages is some((a, b)) {
    made.pages = span(min(a, b), max(a, b), if @is_renamed { "Box 2" } else { "Vol 1" })
  }

  if @label is some(n) { made.restrictions.push("label {n}") }
  made
}

fn new_office() -> State {
  var state = State()
  for sender in Sender.all {
    state.archives.insert(sender.name, Archive { name: sender.name })
  }

  state.collections.insert("fishing", Collection { title: "Fishing", parent: none, position: 0 })
  for n in 0..=3 {
    state.scans.insert(hash_of("{n}"), Scan {
      file: attachments.fake_file("{n}"),
      media_type: "image/png",
    })
  }

  state
}

// What staff have taken away: restrictions, and descriptions by the item that lost each. If the
// last step gave runs, `returned` has the earlier item's descriptions.
data Taken {
  lifted: Set<Text> = Set(),
  removed: Set<(Text, Text)> = Set(),
  returned: List<Text> = [],
}

fn take_step(edit state: State, edit tx: Tx, step: Step, edit taken: Taken) {
  ids = state.items.all().keys()
  if ids.is_empty() and step is not :deliver(_, _, _, _) { return }
  match step {
    :deliver(sender, first, second, third) => {
      var entries: List<Entry> = [first.to_entry()]
      for more in [second, third] {
        if more is some(line) and not entries.any(each => each.reference == "{line.reference}") {
          entries.push(line.to_entry())
        }
      }

      verdicts = matching.decide(state, sender.name, entries)
      _ = deliveries.receive(
        edit state,
        edit tx,
        sender.name,
        Manifest { label: "Box", entries },
        verdicts,
      )
    }
    :answer(replacing) => {
      (id, item) = state.items.all_by(it => it.waiting).to_list().first() else return
      earlier = candidates.of_item(state, item).map(candidate => candidate.item)
      links.decide(edit state, tx, id, Match { earlier, replacing })
    }
    :answer_that_it_is_new => {
      id = state.items.all_by(it => it.waiting).keys().first() else return
      links.decide(edit state, tx, id, Match { earlier: [] })
    }
    :add_match(a, b, replacing) => {
      settled = ids.filter(id => state.status(id) is not :waiting)
      (x, y) = (a % settled.size, b % settled.size)
      (earlier, later) = (settled[min(x, y)], settled[max(x, y)])
      is_same_delivery = state.item(earlier).delivery == state.item(later).delivery
      if is_same_delivery or state.links.has((earlier, later)) { return }
      links.decide(edit state, tx, later, Match { earlier: [earlier], replacing })
    }
    :give_runs(a, b, (first, last, at), replaces) => {
      paged =
        ids.filter(id => state.status(id) is not :waiting and state.item_pages(id) is not none)
      if paged.is_empty() { return }
      (x, y) = (a % paged.size, b % paged.size)
      (earlier, later) = (paged[min(x, y)], paged[max(x, y)])
      if state.item(earlier).delivery == state.item(later).delivery { return }
      (was, now) = (Span(state.item_pages(earlier)), Span(state.item_pages(later)))
      (from, to) = (Int(first).clamp(was.first, was.last), Int(at).clamp(now.first, now.last))
      end = Int(last).clamp(from, min(was.last, from + now.last - to))
      taken.returned = state.local(earlier).descriptions
      links.decide(edit state, tx, later, Match {
        earlier: [earlier],
        replacing: if replaces { :by_pages } else { :nothing },
        runs: [run(earlier, from, end, to)],
      })
    }
    :undo_match(pick) => {
      made = state.links.all().keys()
      if made.is_empty() { return }
      (earlier, later) = made[pick % made.size]
      links.unlink(edit state, earlier, later)
    }
    :remove_description(pick, which) => {
      described = ids.filter(id => not state.local(id).descriptions.is_empty())
      if described.is_empty() { return }
      id = described[pick % described.size]
      held = state.local(id).descriptions
      description = held[which % held.size]
      descriptions.remove(edit state, id, description)
      for each in versions_of(state, id) {
        expect not state.local(each).descriptions.has(description)
        taken.removed.add((each, description))
      }
    }
    :restrict(pick, n) => restrictions.restrict(edit state, ids[pick % ids.size], "label {n}")
    :lift(pick) => {
      id = ids[pick % ids.size]
      label = state.local(id).restrictions.first() else return
      restrictions.lift(edit state, edit tx, id, label, "Agreed")
      taken.lifted.add(label)
    }
    :lift_guard(pick) => {
      var guards = Guards()
      id = ids[pick % ids.size]
      versions = versions_of(state, id)
      guard = guards.on(state, id).first_where(each => not versions.has(each.item)) else return
      restrictions.lift_guard(edit state, edit tx, id, guard, "Agreed")
    }
    :describe(pick, page) => {
      id = ids[pick % ids.size]
      has_page = state.item(id).entry.pages is some(range) and range.first <= page <= range.last
      about = if has_page { some(PageRange { first: page, last: page }) } else { none }
      _ = descriptions.describe(edit state, edit tx, id, Wording {
        kind: :name,
        text: "Siyam",
        pages: about,
      })
    }
    :place(pick) => collections.place(edit state, edit tx, ids[pick % ids.size], "fishing", 1)
  }
}

// This item, and all that continue it.
fn versions_of(state: State, id: Str) -> List<Text> {
  var found: List<Text> = [id]
  for (earlier, later) in state.links.all().keys() {  // These are in the order of delivery.
    if found.has(earlier) { found.push_unique(later) }
  }

  found
}

fn expect_nothing_lost(before: State, after: State, taken: Taken) {
  for id in before.items.all().keys() {
    if before.status(id) is :replaced { continue }
    (was, versions) = (before.local(id), versions_of(after, id))
    heirs =
      versions.filter(each => after.status(each) is not :replaced).map(each => after.local(each))
    for description in was.descriptions {
      expect heirs.any(heir => heir.descriptions.has(description))
        or taken.returned.has(description)
        or versions.any(each => taken.removed.has((each, description)))
    }

    if not was.places.is_empty() { expect heirs.any(heir => heir.is_in("fishing")) }
  }
}

// Each of a replaced item's descriptions is on an item that has taken its place.
fn expect_nothing_left_behind(state: State, taken: Taken) {
  for id in state.items.all().keys() {
    versions = versions_of(state, id)
    for description in state.local(id).descriptions {
      expect versions.any(each => {
        taken.removed.has((each, description))
          or (state.status(each) is not :replaced
            and state.local(each).descriptions.has(description))
      })
    }
  }
}

// An item is replaced just when later ones have taken the place of every page.
fn expect_right_statuses(state: State) {
  for (id, item) in state.items.all().to_list() {
    replacing = state.links.all().under(id).values().filter(link => link.replaces)
    var is_covered = replacing.any(link => link.pages is none and link.runs.is_empty())
    if item.entry.pages is some(own) and not is_covered {
      is_covered = every page in own.first..=own.last {
        replacing.any(link => link.pages is some(range) and range.first <= page <= range.last)
          or replacing.any(link => link.runs.any(each => each.first <= page <= each.last))
      }
    }

    expect (item.status is :replaced) == is_covered
  }
}

// Only staff match one archive's item to another's.
fn expect_archives_apart(before: State, after: State) {
  for (earlier, later) in after.links.all().keys() {
    if not before.links.has((earlier, later)) {
      expect after.item(earlier).archive == after.item(later).archive
    }
  }
}

fn expect_nothing_loosened(before: State, after: State, lifted: Set<Text>) {
  var then = Guards(), now = Guards()
  for id in before.items.all().keys() {
    in_force = now.restrictions_in_force(after, id)
    expect then.restrictions_in_force(before, id).all(label => in_force.has(label))
  }

  // Whatever was in force on an item is in force on a new one that has all of it.
  for ((earlier, later), link) in after.links.all().to_list() {
    whole = after.item_pages(earlier)
    is_part = link.pages is some(range) and whole is some(all) and not pages.cover([range], all)
    if before.items.has(later) or is_part { continue }
    in_force = now.restrictions_in_force(after, later)
    expect then.restrictions_in_force(before, earlier).all(label => in_force.has(label))
  }

  // A restricted page or file doesn't turn up in an open item without staff being asked.
  for (id, item) in after.items.all().to_list() {
    if before.items.has(id) or item.status is :waiting { continue }
    for (old_id, old_item) in before.items.all().to_list() {
      is_whole_file = item.entry.scan == old_item.entry.scan
        and item.entry.pages is none
        and old_item.entry.pages is none
      if old_item.status is :replaced { continue }
      shares_pages =
        item.archive == old_item.archive and pages.overlap(item.entry.pages, old_item.entry.pages)
      if not is_whole_file and not shares_pages { continue }

      for label in before.local(old_id).restrictions {
        expect after.local(id).restrictions.has(label) or lifted.has(label)
      }
    }
  }
}

// A delivery ends no guard, and an answer none of an item that it replaces, unless a later version
// of that item takes it over. If one does, the replaced item's is gone.
fn expect_guards_stand(before: State, after: State, is_delivery: Bool) {
  var then = Guards(), now = Guards()
  for id in before.items.all().keys() {
    guards = now.on(after, id)
    for guard in then.on(before, id) {
      is_ended = before.status(guard.item) is :current and after.status(guard.item) is :replaced
      if not is_ended and not is_delivery { continue }
      heirs = versions_of(after, guard.item)[1..]

      // An item isn't guarded by what it has inherited from, but always is by its later versions.
      has_inherited = with_successors(after, id).any(each => heirs.has(each))
        and not versions_of(after, id).has(guard.item)
      is_taken_over = has_inherited
        or guards.any(other => other.restriction == guard.restriction and heirs.has(other.item))
      expect guards.has(guard) or is_taken_over
      if is_ended { expect not (guards.has(guard) and is_taken_over) }
    }
  }
}

fn expect_no_file_opened(before: State, after: State) {
  var then = Guards(), now = Guards()
  for n in 0..=3 {
    for clearances in [List<Name>(), ["label 0", "label 1"], ["label 1", "label 2", "label 3"]] {
      expect files.is_open(before, edit then, hash_of("{n}"), clearances)
        or not files.is_open(after, edit now, hash_of("{n}"), clearances)
    }
  }
}

// Most files in these histories are closed for want of a place, which would hide any other reason.
fn all_placed(state: State) -> State {
  var placed = copy state
  for id in state.items.all().keys() {
    placed.edit_local(id, local => local.put_place(Place {
      collection: "fishing",
      position: 1,
      tiebreak: id,
    }))
  }

  placed
}

// An item arrives with a place only if staff have placed all that it's made of.
fn expect_nothing_unseen_placed(before: State, after: State) {
  for (id, item) in after.items.all().to_list() {
    if before.items.has(id) or after.local(id).places.is_empty() { continue }
    sources = continues(after, id)
    for source in sources { expect not before.local(source).places.is_empty() }
    own = item.entry.pages else continue
    seen = sources.filter_map(source => before.item_pages(source))
    for page in own.first..=own.last { expect seen.any(range => range.first <= page <= range.last) }
  }
}

fn expect_no_harm(history: [Step]) {
  var state = new_office(), taken = Taken {}
  var tx = saved_state.fake_tx("sam", Moment.epoch(), role: staff_role)
  for step in history {
    taken.returned.clear()
    before = copy state
    take_step(edit state, edit tx, step, edit taken)
    saved_state.run_rules(before, state, edit tx)
    expect tx.broken_rule is none
    expect_nothing_lost(before, state, taken)
    expect_nothing_left_behind(state, taken)
    expect_right_statuses(state)
    if step is :undo_match(_) {
      was_moved = before.links.all().values().any(link => not link.runs.is_empty())
      for (id, was) in before.locals.all().to_list() {
        // Only a description that runs had moved may now be about another part.
        var now = state.local(id)
        if was_moved { now.descriptions.truncate(was.descriptions.size) }
        expect now == was
      }
    }

    if step is not :undo_match(_) {
      expect_guards_stand(before, state, step is :deliver(_, _, _, _))
    }

    if step is :deliver(_, _, _, _) {
      expect_nothing_loosened(before, state, taken.lifted)
      expect_no_file_opened(before, state)
      expect_no_file_opened(all_placed(before), all_placed(state))
      expect_archives_apart(before, state)
      expect_nothing_unseen_placed(before, state)
    }
  }
}

test "no history loses wording or a place, or loosens a restriction" (history: History) {
  expect_no_harm(history)
}

// A generated list is usually short. This begins with several deliveries, for the rest to work on.
test "a long history does no harm either" (firsts: [(Sender, Line); 4], steps: [Step; 30]) {
  deliveries_first = firsts.map(((sender, line)) => Step.deliver(sender, line, none, none))
  expect_no_harm(deliveries_first + steps)
}

// An entry for two of the volume's pages. Staff match it to the volume unless the delivery has done
// that. They may then open it, and do one other thing.
data Return { scan: Few, is_opened: Bool, also: Step? }

fn part_line(reference: Few, scan: Few, first: SmallPage, last: SmallPage) -> Line {
  Line { reference, former: none, scan, pages: (first, last), label: none, is_renamed: false }
}

// The histories above seldom replace a restricted item once some of its parts have been opened.
test "a restricted volume that comes back in parts does no harm" (
  letter: (Few, SmallPage),
  other: Line,
  returns: [Return; 3],
  steps: [Step; 10],
) {
  volume = Line { ..part_line(0, 0, 1, 6), label: 0 }
  extract = part_line(1, letter.0, letter.1, letter.1)
  var history: List<Step> = [:deliver(:mission, volume, extract, Line { ..other, reference: 2 })]
  for at, part in returns {
    newest = u8(3 + at)
    history.push(:deliver(:mission, part_line(3, part.scan, 2 * at + 1, 2 * at + 2), none, none))
    history.extend([:answer_that_it_is_new, :add_match(0, newest, :by_pages)])
    if part.is_opened { history.push(:lift(newest)) }
    if part.also is some(step) { history.push(step) }
  }

  expect_no_harm(history + steps)
}
