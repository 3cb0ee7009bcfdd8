// Scenes in which runs give a volume's page numbers to other pages.
import json
import server/scenarios
import ./office { Library, Office, open_library, paged, run, with_server }
import ./pages { Page }
import ./volume7 { Volume7, open_volume7 }

// Delivers "Vol 7" with two leaves before page 1 and two after page 100, and returns its id.
fn shift(desk: Office, v: Str, replacing: Str = "by_pages") -> Text {
  n = desk.receive("doubtful", "N", "Vol 7", 1, 204)
  desk.answer(n, [run(v, 1, 100, 3), run(v, 101, 200, 105)], replacing)
  n
}

// Delivers these pages of the item, whether or not staff have to be asked.
fn cut(desk: Office, whole: Text, first: Page, last: Page, volume: Str = "Vol 7") -> Text {
  reply = desk.send([desk.scanned("{first}", volume, first, last)])
  id = reply.text_at("entries.0.item")
  if reply.text_at("entries.0.outcome") == "doubtful" {
    expect desk.link(id, [whole]).status() == 200
  }

  expect desk.item(id).json_at("continues") == json.encode([whole])
  id
}

test "an old extract closes the new parts that have its leaves or its numbers, and no others"
    with scenarios {
  with_server(() => {
    Volume7 { library, desk, v, .. } = open_volume7()
    (x, y) = (cut(desk, v, 140, 145), cut(desk, v, 100, 105))
    n = shift(desk, v, each("by_pages", "nothing"))
    parts = [(130, 139), (140, 143), (146, 149), (150, 160)].map(((a, b)) => cut(desk, n, a, b))
    desk.restrict(x, "health")
    expect parts.map(id => library.is_open(id)) == [true, false, false, true]
    expect library.is_closed(n) and library.is_open(y)
  })
}

test "the new parts don't close each other by way of an item with the old numbers" with scenarios {
  with_server(() => {
    Volume7 { library, desk, v, .. } = open_volume7()
    (x, y) = (cut(desk, v, 140, 145), cut(desk, v, 130, 135))
    n = shift(desk, v, each("by_pages", "nothing"))
    (p, q) = (cut(desk, n, 140, 143), cut(desk, n, 144, 149))
    if each(false, true) { _ = desk.receive("doubtful", "Waiting", "Vol 7", 1, 204) }
    desk.restrict(p, "health")
    expect library.is_open(q) and library.is_open(y) and library.guards(x) == ["140 health"]
  })
}

test "an old extract isn't closed by another whose numbers are those of added leaves"
    with scenarios {
  with_server(() => {
    Volume7 { library, desk, v, .. } = open_volume7()
    (x, y) = (cut(desk, v, 140, 145), cut(desk, v, 100, 105))
    _ = shift(desk, v)
    desk.restrict(y, "health")
    expect library.is_open(x)
  })
}

test "an extract that's matched to nothing may have either numbering if it came afterwards"
    with scenarios {
  with_server(() => {
    Volume7 { library, desk, v, .. } = open_volume7()
    ids = [(142, 142), (146, 146), (150, 150)].map(((a, b)) => cut(desk, v, a, b))
    _ = shift(desk, v)
    z = desk.receive("doubtful", "Z", "Vol 7", 146, 146)
    expect desk.link(z, []).status() == 200
    desk.restrict(z, "health")
    expect ids.map(id => library.is_open(id)) == [false, false, true]
  })
}

test "parts that share page numbers guard each other, but not for each other's old pages"
    with scenarios {
  with_server(() => {
    Volume7 { library, desk, v, .. } = open_volume7()
    x = cut(desk, v, 140, 145)
    volume = each("Vol 7", "Box 3")
    reply = desk.send([paged("A", "b", 1, 99, volume), paged("B", "c", 1, 99, volume)])
    (a, b) = (reply.text_at("entries.0.item"), reply.text_at("entries.1.item"))
    if volume == "Vol 7" {
      for id in [a, b] { desk.unlink(id, v) }
    }

    desk.answer(a, [run(v, 1, 99, 1)])
    desk.answer(b, [run(v, 101, 199, 1)])
    desk.restrict(x, "health")
    expect library.is_closed(b) and library.is_open(a)

    desk.restrict(b, "family")
    expect library.guards(a) == ["B family"]
  })
}

test "matches that disagree about a long volume's numbers close it, until one is undone"
    with scenarios {
  with_server(() => {
    library = open_library()
    desk = library.desk
    v = library.shelve([paged("V", "a", 1, 900_000, "Vol 7")])[0]
    rescanned = desk.deliver("matched", [paged("V", "b", 1, 900_000, "Vol 7")])[0]
    n = desk.receive("doubtful", "N", "Vol 7", 1, 900_002)
    given = [run(rescanned, 1, 900_000, 3)]
    expect desk.link_runs(n, given, earlier: [v, rescanned]).status() == 200
    (p, q) = (cut(desk, n, 11, 11), cut(desk, n, 800_001, 800_001))
    desk.restrict(p, "health")
    expect library.is_closed(q)

    desk.unlink(n, v)
    expect library.is_open(q)
  })
}
