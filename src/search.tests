import json
import server/scenarios { TestClient, anonymous, kill, start }
import ./descriptions { PageRange, Wording }
import ./office {
  Library, Office, entry, hash_of, ids_in, open_library, paged, restricted, with_server,
}
import ./state { Entry }
import ./words { Title }

// Returns the ids that a search finds. They have to be the same when they're sent one to a page.
fn finds(searcher: TestClient, typed: Str) -> List<Text> {
  path = "/search?q={typed.percent_encode()}"
  whole = searcher.get(path)
  expect whole.status() == 200 and whole.json_at("next") == "null"
  ids = ids_in(whole)
  expect whole.int_at("total") == ids.size

  var cursor = Text()
  for at, id in ids {
    page = searcher.get("{path}&limit=1&from={cursor}")
    expect ids_in(page) == [id] and page.int_at("total") == ids.size
    expect (page.json_at("next") == "null") == (at == ids.size - 1)
    if at < ids.size - 1 { cursor = page.text_at("next") }
  }

  ids
}

fn titled(title: Title, take untitled: Entry) -> Entry { Entry { ..untitled, title } }

fn baptisms() -> Entry {
  volume = titled("Baptisms", paged("RG10/7", "a", 1, 200, "Vol 7"))
  Entry { ..volume, description: "Kept at the river mission" }
}

// The volume `v` was delivered before the letter `l`, and is placed after it. `name` is on its page
// 142.
data Holdings { library: Library, desk: Office, rae: TestClient, v: Text, l: Text, name: Text }

fn open_holdings() -> Holdings {
  library = open_library()
  (desk, v) = (library.desk, library.shelve([baptisms()])[0])
  l = desk.deliver("new", [titled("Letter from Simon Pierre", entry("RG10/9", "b"))])[0]
  desk.place(l, library.collection, 0)
  page = PageRange { first: 142, last: 142 }
  name = desk.add_wording(v, Wording { kind: :name, text: "Siyám", corrects: "Simon", pages: page })
  Holdings { library, desk, rae: library.reader, v, l, name }
}

test "an item is found by all of the phrase within one of its texts" with scenarios {
  with_server(() => {
    Holdings { rae, v, l, .. } = open_holdings()
    for typed in ["siyam", " SIYÁM ", "river mis", "iya\u{301}", "baptisms"] {
      expect finds(rae, typed) == [v]
    }

    expect rae.get("/search?q=siyam").json_at("results.0") == rae.get("/catalog/{v}").body
    expect finds(rae, "simon") == [v, l] and finds(rae, "rg10/9") == [l]
    for typed in ["pierre simon", "s.mon", "s%n", "si*", "siyam simon", "vol 7", "\u{ad}\u{ad}"] {
      expect finds(rae, typed) == []
    }
  })
}

test "wording that has been reworded or removed finds nothing" with scenarios {
  with_server(() => {
    Holdings { desk, rae, v, l, name, .. } = open_holdings()
    reworded = desk.reword(v, name, "Xwelmáy", 142)
    expect finds(rae, "siyam") == [] and finds(rae, "simon") == [l] and finds(rae, "xwelmay") == [v]
    desk.remove(v, reworded)
    expect finds(rae, "xwelmay") == [] and finds(desk.staff, "xwelmay") == []
  })
}

test "staff find what's unplaced or waiting, and a reader doesn't" with scenarios {
  with_server(() => {
    Holdings { library, desk, rae, .. } = open_holdings()
    map = desk.deliver("new", [titled("Map of the reserve", entry("M-1", "c"))])[0]
    waiting = desk.deliver("doubtful", [titled("Map of the river", entry("RG10/9", "d"))])[0]
    desk.place(waiting, library.collection, 2)
    expect finds(desk.staff, "map") == [map, waiting] and finds(rae, "map") == []

    expect desk.add_archivist("mia").get("/search?q=map").status() == 403
    expect anonymous().get("/search?q=map").status() == 401
  })
}

test "a reader neither finds nor counts what's restricted or guarded" with scenarios {
  with_server(() => {
    Holdings { library, desk, rae, v, l, .. } = open_holdings()
    extract = desk.deliver("matched", [restricted(paged("X", "c", 140, 145, "Vol 7"), "family")])[0]
    expect library.guards(v) == ["X family"] and finds(rae, "simon") == [l]
    for searcher in [desk.add_reader("kit", ["family"]), desk.staff] {
      expect finds(searcher, "simon") == [v, l, extract]
    }
  })
}

// Replaces the volume with two parts, and returns their ids.
fn deliver_parts(desk: Office) -> (Text, Text) {
  first = titled("Register, part 1", paged("B-1", "c", 1, 100, "Vol 7"))
  second = titled("Register, part 2", paged("B-2", "d", 101, 200, "Vol 7"))
  parts = desk.deliver("matched", [first, second])
  (parts[0], parts[1])
}

test "the archive's earlier words lead to the items that continue them" with scenarios {
  with_server(() => {
    Holdings { desk, rae, l, name, .. } = open_holdings()
    (a, b) = deliver_parts(desk)
    for searcher in [rae, desk.staff] {
      for typed in ["rg10/7", "baptisms", "river"] { expect finds(searcher, typed) == [a, b] }
      expect finds(searcher, "siyam") == [b] and finds(searcher, "simon") == [l, b]
    }

    c = desk.deliver("matched", [titled("Book two", paged("C-2", "d", 101, 200, "Vol 7"))])[0]
    kill()
    start([])
    expect finds(rae, "rg10/7") == [a, c] and finds(rae, "register") == [a, c]
    expect finds(rae, "b-2") == [c]

    wording = Wording { kind: :name, text: "Xwelmáy", corrects: "Simon" }
    reworded = desk.staff.put("/items/{c}/descriptions/{name}", json.encode(wording)).text_at("id")
    expect finds(rae, "siyam") == [] and finds(rae, "xwelmay") == [c]
    expect finds(rae, "simon") == [l, c]
    desk.remove(c, reworded)
    expect finds(rae, "xwelmay") == [] and finds(rae, "simon") == [l]

    desk.unlink(c, b)
    expect finds(rae, "rg10/7") == [a, b] and finds(rae, "book two") == [c]
  })
}

test "restricting one part of a split leaves the other to be found by the whole's words"
    with scenarios {
  with_server(() => {
    Holdings { desk, rae, .. } = open_holdings()
    (a, b) = deliver_parts(desk)
    desk.restrict(b, "family")
    expect finds(rae, "rg10/7") == [a] and finds(rae, "river") == [a] and finds(rae, "siyam") == []
    expect finds(desk.add_reader("kit", ["family"]), "river") == [a, b]
  })
}

test "a restricted volume's words don't lead a reader to a part that staff opened" with scenarios {
  with_server(() => {
    Holdings { desk, rae, v, .. } = open_holdings()
    kit = desk.add_reader("kit", ["family"])
    desk.restrict(v, "family")
    a = desk.deliver("matched", [paged("B-1", "c", 1, 100, "Vol 7")])[0]
    is_replaced = each(false, true)
    rest = if is_replaced { desk.receive("matched", "B-2", "Vol 7", 101, 200) } else { v }
    expect desk.lift(a, "family").status() == 200 and finds(rae, "b-1") == [a]
    for typed in ["rg10/7", "baptisms", "river"] {
      expect finds(rae, typed) == []
      for searcher in [kit, desk.staff] { expect finds(searcher, typed) == [a, rest].sorted() }
    }

    if is_replaced { expect desk.lift(rest, "family").status() == 200 }
    expect finds(rae, "river") == []
    expect desk.lift(v, "family").status() == 200 and finds(rae, "river") == [a, rest].sorted()
  })
}

test "a restricted item's words can't be had from the version before it" with scenarios {
  with_server(() => {
    Holdings { desk, rae, .. } = open_holdings()
    rescanned = desk.deliver("matched", [Entry { ..baptisms(), scan: hash_of("e") }])[0]
    desk.restrict(rescanned, "family")
    (a, _) = deliver_parts(desk)
    expect desk.lift(a, "family").status() == 200
    expect finds(rae, "register") == [a] and finds(rae, "river") == []
  })
}

test "a guarded volume's words stay closed, even once a delivery has replaced it" with scenarios {
  with_server(() => {
    Holdings { desk, rae, .. } = open_holdings()
    extract = desk.receive("matched", "X", "Vol 7", 101, 200)
    desk.restrict(extract, "family")
    front = desk.receive("matched", "Front", "Vol 7", 1, 50)
    expect finds(rae, "front") == [front] and finds(rae, "river") == []

    // This may replace the extract as well.
    var entries: List<Entry> = [desk.scanned("Middle", "Vol 7", 51, 100)]
    if each(false, true) { entries.push(paged("X", "e", 101, 200, "Vol 7")) }
    rest = desk.deliver("matched", entries)
    expect finds(rae, "middle") == [rest[0]] and finds(rae, "river") == []

    for id in [extract] + rest[1..] { expect desk.lift(id, "family").status() == 200 }
    expect finds(rae, "river") == [front, rest[0], rest.get(1) else extract].sorted()
  })
}

test "a phrase has 2 to 200 characters" with scenarios {
  with_server(() => {
    rae = open_holdings().rae
    too_long = "a".repeat(201)
    for query in ["", "?q=", "?q=a", "?q=%20a%20", "?q=+++", "?q=a%CC%81", "?q={too_long}"] {
      reply = rae.get("/search{query}")
      expect reply.status() == 400 and reply.text_at("error") == "bad_request"
    }

    for typed in ["zz", "á".repeat(200), " {"a\u{301}".repeat(200)} "] {
      expect finds(rae, typed) == []
    }
  })
}

// README.md lists these.
test "capitals and accents are ignored, and other differences aren't" {
  for (typed, text) in [
    ("sencoten", "SENĆOŦEN"),
    ("kwakwaka'wakw", "Kwakwa̱ka̱ʼwakw"),
    ("tlicho", "Tłı̨chǫ"),
    ("ɬƛɫꝁꞌ", "ꞭꟜⱢꝀꞋ"),
    ("ꮳꮃꭹ", "ᏣᎳᎩ"),
    ("henqeminem", "hən̓q̓əmin̓əm̓"),
    ("nog", "ŋɔɣ"),
    ("straße", "STRASSE"),
    ("αθηνα", "Αθήνα"),
    ("か\u{3099}き", "がき"),
  ] {
    expect Phrase(typed).is_in(text) and Phrase(text).is_in(typed)
  }

  for (typed, text) in [
    ("kw", "kʷ"),
    ("la", "ɬa"),
    ("la", "ƛa"),
    ("ka", "ꝁa"),
    ("xa", "χa"),
    ("7a", "ʔa"),
    ("'a", "ʔa"),
    ("'a", "ꞌa"),
    ("ɂa", "ʔa"),
    ("ᐊᐊ", "ᐋᐋ"),
    ("ии", "йй"),
    ("ab", "a\u{1dc4}b"),
    ("कल", "काल"),
  ] {
    expect not Phrase(typed).is_in(text)
  }
}
