// Runs random histories of an archive that sends its four letters again and again, and knows which
// letter each entry really is. The service may always ask, but it must never match the wrong one.
import server/attachments
import server/saved_state { Tx }
import ./deliveries { Manifest }
import ./links { Match }
import ./matching
import ./office { entry, hash_of, span }
import ./state { Archive, Entry, Receipt, Scan, State, staff_role }
import ./words { Name }
import ./lineage

// Which of a letter's former references the archive lists.
type Listed = nothing | latest | all

data Habits { listed: Listed, has_pages: Bool, was_renumbered: Bool }

type Shift = Int where 1 <= it <= 3
type Start = Int where 1 <= it <= 15

type Step =
  | renumber(Shift)
  | rescan([Bool; 4])
  | renumber_and_rescan(Shift)
  | list(Listed)
  | reorder(Shift, Start, Shift?)
  | reorder_and_rescan(Shift, Start)
  | bind

type History = List<Step> where it.size <= 8

// `item` is the id of its latest version, once it has been delivered.
data Letter {
  number: Int,
  former: List<Name> = [],
  scan: Text,
  first: Int,
  last: Int,
  item: Text? = none,
}

fn Letter.to_entry(self, habits: Habits) -> Entry {
  var made = entry("{@number}", @scan)
  if habits.has_pages { made.pages = span(@first, @last) }
  made.former_references = match habits.listed {
    :nothing => []
    :latest => copy @former.last_items(1)
    :all => @former
  }

  made
}

data Sender { habits: Habits, letters: List<Letter>, state: State }

fn Sender.renumber(edit self, shift: Shift) {
  for edit letter in @letters {
    letter.former.push("{letter.number}")
    letter.number += shift
  }
}

fn Sender.rescan(edit self, which: [Bool; 4]) {
  for i in 0..4 {
    if which[i] { @letters[i].scan += "+" }
  }
}

// Binds the letters in another order, from the page `start`.
fn Sender.reorder(edit self, shift: Shift, start: Start) {
  var page: Int = start
  for i in 0..4 {
    edit letter = @letters[(i + shift) % 4]
    letter.last += page - letter.first
    letter.first = page
    page = letter.last + 1
  }
}

fn Sender.receive(edit self, edit tx: Tx, entries: [Entry]) -> List<Receipt> {
  for each in entries {
    file = attachments.fake_file(each.scan)
    @state.scans.put(each.scan, Scan { file, media_type: "image/png" })
  }

  verdicts = matching.decide(@state, "mission", entries)
  manifest = Manifest { label: "Box", entries: copy entries }
  delivery = deliveries.receive(edit @state, edit tx, "mission", manifest, verdicts)
  (@state.deliveries.get(delivery) else panic("it was just saved")).receipts
}

// Staff answer each question rightly.
fn Sender.deliver(edit self, edit tx: Tx) {
  receipts = @receive(edit tx, @letters.map(letter => letter.to_entry(@habits)))
  for i, receipt in receipts {
    earlier = [@letters[i].item].filter_map(id => id)
    match receipt.outcome {
      :unchanged => expect earlier == [receipt.item]
      :new | :matched => expect lineage.continues(@state, receipt.item) == earlier
      :doubtful =>
        links.decide(edit @state, tx, receipt.item, Match { earlier, replacing: :wholly })
    }

    @letters[i].item = receipt.item
  }
}

// Sends a scan of the whole volume too, beside its letters.
fn Sender.bind(edit self, edit tx: Tx) {
  if not @habits.has_pages { return }
  name = "volume {@state.items.size()}"
  first = @letters.map(letter => letter.first).min() else panic("there are four")
  whole = Entry { ..entry(name, name), pages: span(first, first + 11) }
  receipt = @receive(edit tx, [whole] + @letters.map(letter => letter.to_entry(@habits)))[0]
  if receipt.outcome is :doubtful {
    earlier = @letters.filter_map(letter => letter.item)
    links.decide(edit @state, tx, receipt.item, Match { earlier, replacing: :nothing })
  }
}

fn Sender.take_step(edit self, edit tx: Tx, step: Step) {
  match step {
    :renumber(shift) => @renumber(shift)
    :rescan(which) => @rescan(which)
    // A renumbering from before the first delivery can't be told from a new one, if it's listed
    // late.
    :list(listed) => if not @habits.was_renumbered { @habits.listed = listed }
    :reorder(shift, start, renumbering) => {
      @reorder(shift, start)
      if renumbering is some(by) { @renumber(by) }
    }
    :reorder_and_rescan(shift, start) => {
      @reorder(shift, start)
      @rescan([true; 4])
    }
    :bind => @bind(edit tx)
    :renumber_and_rescan(shift) => {
      @renumber(shift)

      // Nothing else could say which letter is which.
      if @habits.has_pages or @habits.listed is not :nothing { @rescan([true; 4]) }
    }
  }
}

test "an entry is matched to its own earlier version, or else staff are asked" (
  habits: Habits,
  history: History,
) {
  letters = List.filled_by(4, i => {
    (first, last) = [(1, 1), (2, 4), (5, 6), (7, 12)][i]
    Letter { number: i + 1, scan: "letter {i}", first, last }
  })

  var sender = Sender { habits, letters, state: State() }
  var tx = saved_state.fake_tx("sam", Moment.epoch(), role: staff_role)
  sender.state.archives.insert("mission", Archive { name: "Mission" })
  if habits.was_renumbered { sender.renumber(1) }
  sender.deliver(edit tx)
  for step in history {
    sender.take_step(edit tx, step)
    sender.deliver(edit tx)
  }
}
