// Runs random histories of one book, and knows which of its leaves each item really shows. Whatever
// guarded some leaves when they were delivered again has to guard the new item, once it's matched.
// And in the end, each restricted leaf has to guard every item that shows it.
import server/attachments
import server/saved_state { Tx }
import ./deliveries { Manifest }
import ./guards { Guards }
import ./lineage { Replacing }
import ./links { Match }
import ./matching { Verdict }
import ./office { entry, hash_of, span }
import ./restrictions
import ./state { Archive, Entry, Scan, State, staff_role }
import ./words { Name }

// The page number of a leaf is `offset` more than its place in the book.
data Numbering { volume: Text, offset: Int }

type Sender = mission | museum

// It's `traceable` if an unbroken line of page numbers ties it to the first item.
data Part {
  id: Text,
  sender: Sender,
  first: Int,
  last: Int,
  numbering: Numbering?,
  is_traceable: Bool = true,
}

fn Part.shares_a_leaf(self, other: Part) -> Bool { @first <= other.last and other.first <= @last }

fn Part.lines_up_with(self, other: Part) -> Bool {
  @sender == other.sender
    and @numbering is not none
    and @numbering == other.numbering
    and @shares_a_leaf(other)
}

fn Part.to_entry(self, reference: Str) -> Entry {
  own = @numbering else return entry(reference, "a")
  Entry {
    ..entry(reference, "a"),
    pages: span(@first + own.offset, @last + own.offset, own.volume),
  }
}

// Shifted pages overlap the old numbers, so staff match them `wholly`, and they're never a part. A
// copy is the other archive's, which calls the volume the same and numbers its pages differently.
// An unmatched entry has the same numbers, and is never linked, as if it had come with its source.
type Change =
  | same_numbers
  | grown
  | renamed
  | repaginated
  | shifted
  | unnumbered
  | copied
  | unmatched

// An entry has some or all of an earlier item's leaves, and if it has grown, the rest of the book.
// A u8 picks an item or a leaf.
data Line { source: u8, also: u8?, ends: (u8, u8)?, change: Change, is_asked: Bool }

type Step = deliver(Line, Line?, Line?) | answer(u8) | restrict(u8)

// A match that's to be made, and the restrictions that guarded its leaves before the delivery.
data Due { part: Part, earlier: List<Text>, replacing: Replacing, owed: List<Name> }

data Book { state: State, parts: List<Part> = [], asked: List<Due> = [], count: Int = 0 }

fn Book.pick(self, pick: u8) -> Part { @parts[pick % @parts.size] }

fn Book.guarding(self, source: Part, part: Part) -> List<Name> {
  versions = lineage.with_later_versions(@state, source.id)
  @parts
    .filter(each => versions.has(each.id) and each.shares_a_leaf(part))
    .filter(each => @state.status(each.id) is not :replaced)
    .flat_map(each => @state.local(each.id).restrictions)
}

fn Book.plan(edit self, line: Line) -> Due {
  @count += 1
  source = @pick(line.source)
  var part = copy source
  if line.ends is some((a, b)) and line.change is not :shifted {
    size = source.last - source.first + 1
    part.first = source.first + min(a % size, b % size)
    part.last = source.first + max(a % size, b % size)
  }

  if line.change is :grown and source.numbering is not none { part.last = 6 }
  if line.change is :copied {
    part.sender = if source.sender is :mission { :museum } else { :mission }
  }

  part.numbering = match line.change {
    :same_numbers | :grown | :unmatched => source.numbering
    :renamed => Numbering { volume: "Box {@count}", offset: source.numbering?.offset else 0 }
    :repaginated => source.numbering.map(was => Numbering { ..was, offset: 10 * @count })
    :shifted => source.numbering.map(was => Numbering { ..was, offset: was.offset + 2 })
    :unnumbered => none
    :copied => Numbering { volume: "Vol 1", offset: if part.sender is :mission { 0 } else { 3 } }
  }

  if line.change is :unmatched and part.numbering is not none {
    return Due {
      part: Part { ..part, is_traceable: false },
      earlier: [],
      replacing: :nothing,
      owed: [],
    }
  }

  var sources: List<Part> = [source]
  if line.also is some(pick) and part.lines_up_with(source) and part.lines_up_with(@pick(pick)) {
    sources.push_unique(@pick(pick))
  }

  is_whole = part.first == source.first and part.last == source.last
  replacing: Replacing = if line.change is :shifted {
    :wholly
  } else if is_whole or part.lines_up_with(source) {
    :by_pages
  } else {
    :nothing
  }

  is_renaming = line.change is :renamed and is_whole
  if not is_renaming and not (part.lines_up_with(source) and sources.size == 1) {
    part.is_traceable = false
  }

  Due {
    part,
    earlier: sources.map(each => each.id),
    replacing,
    owed: sources.flat_map(each => @guarding(each, part)),
  }
}

// The verdicts are given, since matching isn't what's being tested. Returns the items' ids.
fn Book.receive(edit self, edit tx: Tx, parts: [Part], verdicts: [Verdict]) -> List<Text> {
  entries = List.filled_by(parts.size, i => parts[i].to_entry("{@parts.size + i}"))
  manifest = Manifest { label: "Box", entries }
  delivery = deliveries.receive(edit @state, edit tx, parts[0].sender.name, manifest, verdicts)
  receipts = (@state.deliveries.get(delivery) else panic("it was just saved")).receipts
  for i, part in parts { @parts.push(Part { ..part, id: receipts[i].item }) }
  receipts.map(receipt => receipt.item)
}

fn Book.expect_guarded(self, due: Due) {
  for label in due.owed { expect @state.local(due.part.id).restrictions.has(label) }
}

fn Book.deliver(edit self, edit tx: Tx, lines: [Line]) {
  var planned = List<Due>(), verdicts = List<Verdict>()
  for line in lines {
    due = @plan(line)
    if planned.first() is some(first) and first.part.sender != due.part.sender { continue }
    is_asked = line.is_asked or due.replacing is not :by_pages or line.change is :copied
    verdicts.push(if is_asked { :new } else { :continues(due.earlier) })
    planned.push(due)
  }

  for i, id in @receive(edit tx, planned.map(due => due.part), verdicts) {
    planned[i].part.id = id
    if planned[i].earlier.is_empty() { continue }
    if verdicts[i] is :new { @asked.push(planned[i]) } else { @expect_guarded(planned[i]) }
  }
}

fn Book.take_step(edit self, edit tx: Tx, step: Step) {
  match step {
    :deliver(first, second, third) => {
      @deliver(edit tx, [some(first), second, third].filter_map(line => line))
    }
    :answer(pick) => {
      if @asked.is_empty() { return }
      due = @asked.remove(pick % @asked.size)
      decision = Match { earlier: due.earlier, replacing: due.replacing }
      links.decide(edit @state, tx, due.part.id, decision)
      @expect_guarded(due)
    }
    :restrict(pick) => {
      @count += 1
      restrictions.restrict(edit @state, @pick(pick).id, "label {@count}")
    }
  }
}

fn new_book(edit tx: Tx) -> Book {
  var book = Book { state: State() }
  for sender in Sender.all {
    book.state.archives.insert(sender.name, Archive { name: sender.name })
  }

  book.state.scans.insert(hash_of("a"), Scan {
    file: attachments.fake_file("a"),
    media_type: "image/png",
  })

  whole = Part {
    id: "",
    sender: :mission,
    first: 1,
    last: 6,
    numbering: Numbering { volume: "Vol 1", offset: 0 },
  }

  _ = book.receive(edit tx, [whole], [:new])
  book
}

// Takes each step as `adjust` returns it, and then answers the questions that are left.
fn book_after(steps: [Step], adjust: fn(Book, Line) -> Line) -> Book {
  var tx = saved_state.fake_tx("sam", Moment.epoch(), role: staff_role)
  var book = new_book(edit tx)
  for step in steps {
    book.take_step(edit tx, match step {
      :deliver(first, second, third) => :deliver(
        adjust(book, first),
        second.map(line => adjust(book, line)),
        third.map(line => adjust(book, line)),
      )
      else => step
    })
  }

  while not book.asked.is_empty() { book.take_step(edit tx, :answer(0)) }
  book
}

test "a new version is guarded by all that guarded its leaves" (steps: [Step; 24]) {
  _ = book_after(steps, (_, line) => line)
}

// Returns the restrictions of the items that show any of this part's leaves, and aren't replaced.
fn Book.on_leaves_of(self, part: Part) -> Set<Name> {
  showing =
    @parts.filter(each => each.shares_a_leaf(part) and @state.status(each.id) is not :replaced)
  Set.of(showing.flat_map(each => @state.local(each.id).restrictions))
}

fn Book.in_force(self, part: Part) -> Set<Name> {
  var guards = Guards()
  Set.of(guards.restrictions_in_force(@state, part.id))
}

// Nothing could tell which leaves an item has gained once its numbers were lost. Nor could it tell
// a split with no numbers from two copies of one leaf, so here each entry is a delivery.
test "a restricted leaf guards every item that shows it, in whatever order they came" (
  steps: [Step; 16],
) {
  singly = steps.flat_map(step => match step {
    :deliver(first, second, _) =>
      [some(first), second].filter_map(line => line.map(each => Step.deliver(each, none, none)))
    else => [step]
  })

  book = book_after(singly, (so_far, line) => {
    if line.change is :grown and not so_far.pick(line.source).is_traceable {
      Line { ..line, change: :same_numbers }
    } else {
      line
    }
  })

  for part in book.parts {
    if book.state.status(part.id) is :replaced { continue }
    expect book.in_force(part).has_all(book.on_leaves_of(part))
  }
}

test "where pages can be followed, nothing else guards an item" (steps: [Step; 24]) {
  book = book_after(steps, (so_far, line) => match line.change {
    :grown if so_far.pick(line.source).is_traceable => line
    :same_numbers | :unmatched => line
    :renamed | :repaginated => Line { ..line, change: :renamed, ends: none }
    else => Line { ..line, change: :same_numbers }
  })

  for part in book.parts {
    if book.state.status(part.id) is :replaced { continue }
    versions = lineage.with_later_versions(book.state, part.id)
      .filter(id => book.state.status(id) is not :replaced)
    inherited = Set.of(versions.flat_map(id => book.state.local(id).restrictions))
    expect book.in_force(part) == book.on_leaves_of(part).union(inherited)
  }
}

// Staff answer at once here, and after each entry they may lift a restriction from the new item.
test "a new version has all that was in force on the items that it holds, and the leaves it gains" (
  lines: [(Line, Bool); 12],
) {
  var tx = saved_state.fake_tx("sam", Moment.epoch(), role: staff_role)
  var book = new_book(edit tx)
  book.take_step(edit tx, :restrict(0))
  for (line, is_lifted) in lines {
    before = copy book
    book.deliver(edit tx, [line])
    book.take_step(edit tx, :answer(0))
    new = book.parts.last() else panic("it was just delivered")
    for source in before.parts {
      if book.state.links.has((source.id, new.id))
          and new.first <= source.first
          and source.last <= new.last {
        expect book.in_force(new).has_all(before.in_force(source))
      }
    }

    had_up_to = before.pick(line.source).last
    if new.is_traceable and had_up_to < new.last {
      expect book.in_force(new).has_all(before.on_leaves_of(Part { ..new, first: had_up_to + 1 }))
    }

    if is_lifted and book.state.local(new.id).restrictions.first() is some(label) {
      restrictions.lift(edit book.state, edit tx, new.id, label, "Agreed")
    }
  }
}
