// Runs random histories of one small volume, and compares each search with a plain one that asks
// the other routes about every item.
import json { Json }
import server/scenarios { TestClient }
import ./descriptions { Wording }
import ./guards { Guard }
import ./office { Library, ids_in, open_library, restricted, with_server }
import ./state { Entry }

type Word = cedar | salmon | canoe
type SmallPage = Int where 1 <= it <= 4

// A u8 picks one of the items so far.
type Step =
  | deliver(Word, Word?, SmallPage, SmallPage)
  | answer(u8, Bool)
  | undo_match(u8)
  | place(u8)
  | restrict(u8)
  | lift(u8)
  | describe(u8, Word, Word?)
  | remove_description(u8)

data Ours is Json { id: Text, text: Text, corrects: Text? }

// An item, as staff are shown it.
data Shown is Json {
  id: Text,
  delivery: Text,
  status: Text,
  delivered: Entry,
  continues: List<Text>,
  descriptions: List<Ours>,
  restrictions: List<Text>,
  guarded_by: List<Guard>,
}

fn show(library: Library, id: Str) -> Shown {
  json.decode<Shown>(library.desk.item(id).body) catch e { panic("{e}") }
}

// Some steps are refused, as when two items are matched already. Those change nothing.
fn take_step(library: Library, edit ids: List<Text>, step: Step) {
  desk = library.desk
  match step {
    :deliver(title, description, a, b) => {
      scanned = desk.scanned("R{ids.size}", "Vol 1", min(a, b), max(a, b))
      sent = Entry { ..scanned, title: title.name, description: description.map(word => word.name) }
      ids.push(desk.send([sent]).text_at("entries.0.item"))
    }
    :answer(pick, replaces) => {
      later = ids.first_where(id => desk.status(id) == "waiting") else ids[ids.size - 1]
      _ = desk.link(later, [ids[pick % ids.size]], if replaces { "wholly" } else { "nothing" })
    }
    :undo_match(pick) => {
      item = show(library, ids[pick % ids.size])
      desk.unlink(item.id, item.continues.first() else return)
    }
    :place(pick) => desk.place(ids[pick % ids.size], library.collection, 1)
    :restrict(pick) => desk.restrict(ids[pick % ids.size], "family")
    :lift(pick) => _ = desk.lift(ids[pick % ids.size], "family")
    :describe(pick, text, corrects) => {
      wording = Wording { kind: :name, text: text.name, corrects: corrects.map(word => word.name) }
      _ = desk.add_wording(ids[pick % ids.size], wording)
    }
    :remove_description(pick) => {
      item = show(library, ids[pick % ids.size])
      desk.remove(item.id, (item.descriptions.first() else return).id)
    }
  }
}

fn came_with(items: [Shown], item: Shown, word: Str, is_open: fn(Shown) -> Bool) -> Bool {
  item.delivered.title == word or item.delivered.description == word or items.any(earlier => {
    item.continues.has(earlier.id) and is_open(earlier) and came_with(items, earlier, word, is_open)
  })
}

// This goes back only through the earlier versions that are open.
fn plain_search(items: [Shown], word: Str, is_open: fn(Shown) -> Bool) -> List<Text> {
  items.filter_map(item => {
    is_found = came_with(items, item, word, is_open)
      or item.descriptions.any(ours => ours.text == word or ours.corrects == word)
    if is_found and item.status != "replaced" { some(copy item.id) } else { none }
  })
}

fn search(searcher: TestClient, word: Str) -> List<Text> {
  var found = List<Text>(), totals = List<Int>(), cursor = Text()
  loop {
    page = searcher.get("/search?q={word}&limit=2&from={cursor}")
    found.extend(ids_in(page))
    totals.push(page.int_at("total"))
    if page.json_at("next") == "null" { break }
    cursor = page.text_at("next")
  }

  expect totals.all(total => total == found.size)
  found
}

fn expect_plain_answers(library: Library, cleared: TestClient, ids: [Text]) {
  items = ids.map(id => show(library, id))
  readable = ids.filter(id => library.reader.get("/catalog/{id}").status() == 200)
  on_show = ids.filter(id => cleared.get("/catalog/{id}").status() == 200)
  for word in Word.all {
    all = plain_search(items, word.name, _ => true)
    expect search(library.desk.staff, word.name) == all
    expect search(cleared, word.name) == all.filter(id => on_show.has(id))

    // Only some of a replaced item's guards close it, and the scenes in search.tests say which.
    at_least = plain_search(items, word.name, item => {
      item.restrictions.is_empty() and item.guarded_by.is_empty()
    })

    at_most = plain_search(items, word.name, item => {
      item.restrictions.is_empty() and (item.guarded_by.is_empty() or item.status == "replaced")
    })

    found = search(library.reader, word.name)
    expect found.all(id => readable.has(id) and at_most.has(id))
    expect at_least.all(id => found.has(id) or not readable.has(id))
  }
}

test "a search finds what a plain one does, and changes nothing" (
  firsts: [(Word, SmallPage, SmallPage); 3],
  steps: [Step; 14],
) with scenarios {
  set_time_limit(5m)
  with_server(() => {
    library = open_library()
    cleared = library.desk.add_reader("kit", ["family"])
    var ids = List<Text>()
    take_step(library, edit ids, :deliver(:cedar, :salmon, 1, 4))
    take_step(library, edit ids, :place(0))
    for (title, a, b) in firsts { take_step(library, edit ids, :deliver(title, none, a, b)) }
    for at, step in steps {
      take_step(library, edit ids, step)
      if at % 7 != 6 { continue }
      before = ids.map(id => library.desk.item(id).body)
      expect_plain_answers(library, cleared, ids)
      expect ids.map(id => library.desk.item(id).body) == before
    }
  })
}
