import server/scenarios
import ./office { Office, add_archive, entry, open_library, open_office, paged, with_server }

fn formerly(take renamed: Entry, references: List<words.Name>) -> Entry {
  Entry { ..renamed, former_references: references }
}

test "when every number shifts by one, wording and restrictions follow the bytes" with scenarios {
  with_server(() => {
    desk = open_office()
    olds = desk.deliver("new", [entry("1", "a"), entry("2", "b")])
    _ = desk.describe(olds[0], "Siyam")
    desk.restrict(olds[1], "ceremony")
    for shift in 1..=3 {
      news = desk.deliver("matched", [entry("{1 + shift}", "a"), entry("{2 + shift}", "b")])
      expect desk.wording(news[0]) == "Siyam" and desk.restrictions(news[0]) == ""
      expect desk.wording(news[1]) == "" and desk.restrictions(news[1]) == "ceremony"
    }

    expect desk.status(olds[0]) == "replaced"
  })
}

test "a volume is split over two deliveries, and each name goes with its page" with scenarios {
  with_server(() => {
    desk = open_office()
    volume = desk.deliver("new", [paged("V", "a", 1, 100)])[0]
    _ = desk.describe(volume, "All")
    _ = desk.describe(volume, "Early", 50)
    late = desk.deliver("matched", [paged("V/2", "c", 51, 100)])[0]
    expect desk.status(volume) == "current"

    _ = desk.describe(volume, "Late", 51)
    desk.restrict(volume, "ceremony")
    early = desk.deliver("matched", [paged("V/1", "b", 1, 50)])[0]
    expect desk.status(volume) == "replaced"
    expect desk.wording(early) == "All,Early" and desk.wording(late) == "All,Late"
    expect desk.restrictions(early) == "ceremony" and desk.restrictions(late) == "ceremony"
  })
}

test "a combined item has the restrictions of all its parts, and the archive's" with scenarios {
  with_server(() => {
    desk = open_office()
    first = Entry { ..paged("1", "a", 1, 5), restrictions: ["medical"] }
    olds = desk.deliver("new", [first, paged("2", "b", 6, 9), entry("3", "c"), entry("4", "d")])
    for i in 1..4 { desk.restrict(olds[i], "family {i}") }
    by_pages = Entry { ..paged("5", "e", 1, 9), restrictions: ["copyright"] }
    news = desk.deliver("matched", [by_pages, formerly(entry("6", "f"), ["3", "4"])])
    expect desk.restrictions(news[0]) == "copyright,family 1,medical"
    expect desk.restrictions(news[1]) == "family 2,family 3"
  })
}

test "a part that was opened is restricted again when the volume is rejoined" with scenarios {
  with_server(() => {
    desk = open_office()
    desk.restrict(desk.deliver("new", [paged("V", "a", 1, 9)])[0], "ceremony")
    parts = desk.deliver("matched", [paged("V/1", "b", 1, 4), paged("V/2", "c", 5, 9)])
    expect desk.lift(parts[0], "ceremony").status() == 200
    expect desk.restrictions(desk.deliver("matched", [paged("V/1", "d", 1, 4)])[0]) == ""
    expect desk.restrictions(desk.deliver("matched", [paged("W", "e", 1, 9)])[0]) == "ceremony"
  })
}

test "a better scan doesn't bring back wording that staff have changed" with scenarios {
  with_server(() => {
    desk = open_office()
    volume = desk.deliver("new", [paged("V", "a", 1, 9)])[0]
    draft = desk.describe(volume, "Draft")
    half = desk.deliver("matched", [paged("V/1", "b", 1, 4)])[0]
    _ = desk.staff.put("/items/{half}/descriptions/{draft}", `{"kind":"name","text":"Siyam"}`)
    expect desk.wording(desk.deliver("matched", [paged("V/1", "c", 1, 4)])[0]) == "Siyam"
  })
}

test "the arrangement keeps its order through splits and rescans, even among ties" with scenarios {
  with_server(() => {
    desk = open_office()
    fishing = desk.add_collection("Fishing")
    olds = desk.deliver("new", [paged("V", "a", 1, 20), entry("Photo", "b")])
    for id in olds { desk.place(id, fishing, 1) }
    parts = desk.deliver("matched", [paged("V/2", "a", 10, 20), paged("V/1", "a", 1, 9)])
    expect desk.arranged(fishing) == [parts[1], parts[0], olds[1]]
    better = desk.deliver("matched", [paged("V/1", "c", 1, 9)])[0]
    expect desk.arranged(fishing) == [better, parts[0], olds[1]]
  })
}

test "an extract doesn't replace a volume that's delivered beside it" with scenarios {
  with_server(() => {
    desk = open_office()
    volume = desk.deliver("new", [paged("V", "a", 1, 9)])[0]
    reply = desk.send([paged("V/1", "b", 1, 4), paged("V/2", "c", 5, 9), paged("V", "a", 1, 9)])
    expect reply.text_at("entries.0.outcome") == "matched" and desk.status(volume) == "current"
  })
}

test "staff are asked when the evidence conflicts" with scenarios {
  with_server(() => {
    desk = open_office()
    _ = desk.deliver("new", [entry("1", "a"), entry("2", "b"), entry("3", "c"), entry("4", "c")])
    _ = desk.deliver("doubtful", [entry("2", "a")])  // One's bytes, and another's reference.
    _ = desk.deliver("doubtful", [entry("5", "c")])  // The bytes of two.

    _ = desk.deliver("new", [paged("6", "d", 1, 9)])
    _ = desk.deliver("matched", [paged("6", "e", 1, 9)])
    _ = desk.deliver("doubtful", [paged("6", "d", 1, 9)])  // The poor scan again.

    museum = Office { ..desk, archive: add_archive(desk.staff, "Museum") }
    _ = museum.deliver("doubtful", [entry("M1", "b")])
    _ = museum.deliver("new", [entry("1", "f")])
  })
}

test "a renumbered volume gets the restriction that was put on an extract from it" with scenarios {
  with_server(() => {
    desk = open_office()
    volume = desk.deliver("new", [entry("V", "a")])[0]
    extract = desk.deliver("new", [entry("Letter", "b")])[0]
    expect desk.link(extract, [volume], "nothing").status() == 200
    desk.restrict(extract, "family")
    expect desk.restrictions(desk.deliver("matched", [entry("W", "a")])[0]) == "family"
  })
}

test "a former reference that the archive still lists isn't taken for a new renumbering"
    with scenarios {
  with_server(() => {
    desk = open_office()
    listed = [("2", "1"), ("3", "2"), ("4", "3")]
    olds = desk.deliver("new", List.filled_by(3, i => {
      formerly(entry(listed[i].0, ["a", "b", "c"][i]), [listed[i].1])
    }))

    desk.restrict(olds[1], "family")
    _ = desk.deliver("doubtful", List.filled_by(3, i => {
      formerly(entry(listed[i].0, ["d", "e", "f"][i]), [listed[i].1])
    }))
  })
}

test "an item isn't combined with the one that has taken over its old number" with scenarios {
  with_server(() => {
    desk = open_office()
    _ = desk.deliver("new", [formerly(entry("2", "a"), ["1"]), formerly(entry("3", "b"), ["2"])])
    reply =
      desk.send([formerly(entry("3", "a"), ["1", "2"]), formerly(entry("4", "b"), ["2", "3"])])
    expect reply.text_at("entries.0.outcome") == "matched"
    expect reply.text_at("entries.1.outcome") == "doubtful"
  })
}

test "a renumbering that's listed for the first time needs no question" with scenarios {
  with_server(() => {
    desk = open_office()
    olds = desk.deliver("new", [entry("1", "a"), entry("2", "b")])
    desk.restrict(olds[1], "family")
    news =
      desk.deliver("matched", [formerly(entry("2", "c"), ["1"]), formerly(entry("3", "d"), ["2"])])
    expect desk.restrictions(news[0]) == "" and desk.restrictions(news[1]) == "family"
  })
}

test "staff are asked when an item's bytes come back on other pages" with scenarios {
  with_server(() => {
    desk = open_office()
    olds = desk.deliver("new", [paged("A", "a", 1, 10), paged("B", "b", 11, 30)])
    moved = match each(0..3) {
      0 => [paged("A", "a", 21, 30), paged("B", "b", 1, 20)]  // The two have changed places.
      1 => [paged("X", "a", 21, 30), paged("Y", "b", 1, 20)]
      else => [paged("X", "a", 31, 40), paged("Y", "b", 41, 60)]
    }

    _ = desk.deliver("doubtful", moved)
    asked = desk.staff.get("/questions")
    expect asked.text_at("results.0.candidates.0.item") == olds[0]
  })
}

test "the parts of one file raise no question, though they come in several deliveries"
    with scenarios {
  with_server(() => {
    desk = open_office()
    _ = desk.deliver("new", [paged("1", "a", 1, 2), paged("2", "a", 3, 4)])
    _ = desk.deliver("new", [paged("3", "a", 5, 6)])

    _ = desk.deliver("new", [paged("V", "b", 11, 19)])
    for page in 11..=13 {
      _ = desk.deliver("matched", [paged("V/{page}", "b", page, page)])
    }
  })
}

test "staff are asked when a rescan puts a reference on another item's pages" with scenarios {
  with_server(() => {
    desk = open_office()
    olds = desk.deliver("new", [paged("A", "a", 1, 10), paged("B", "b", 11, 30)])
    desk.restrict(olds[0], "family")
    _ = desk.deliver("doubtful", [paged("A", "c", 21, 30), paged("B", "d", 1, 20)])
  })
}

test "a split that reuses its volumes' references needs no question" with scenarios {
  with_server(() => {
    desk = open_office()
    _ = desk.deliver("new", [paged("1", "a", 1, 10), paged("2", "b", 11, 20)])
    _ = desk.deliver("matched", [
      paged("1", "c", 1, 5),
      paged("2", "d", 6, 10),
      paged("3", "e", 11, 15),
    ])
  })
}

test "a letter's rescan isn't taken for a part of the volume that it's also bound in"
    with scenarios {
  with_server(() => {
    desk = open_office()
    (first, second) = (paged("1", "a", 1, 4), paged("2", "b", 5, 9))
    olds = desk.deliver("new", [first, second])
    for i, id in olds { _ = desk.describe(id, "Letter {i}") }
    bound = desk.send([paged("V", "c", 1, 9), first, second]).text_at("entries.0.item")
    better = desk.deliver("matched", [paged("V", "e", 1, 9)])[0]
    expect desk.item(bound).text_at("continued_by.0") == better

    rescanned = desk.deliver("doubtful", [paged("2", "d", 5, 9)])[0]
    expect desk.link(rescanned, [olds[1]]).status() == 200
    expect desk.wording(rescanned) == "Letter 1" and desk.status(olds[1]) == "replaced"
  })
}

test "pages that nobody has looked at wait for staff before they take a place" with scenarios {
  with_server(() => {
    library = open_library()
    letter = library.shelve([paged("L", "a", 1, 2, "Vol 7")])[0]
    volume = library.desk.deliver("doubtful", [paged("V", "b", 1, 500, "Vol 7")])[0]
    expect library.is_closed(volume) and library.is_open(letter)
    expect library.desk.link(volume, [letter]).status() == 200
    expect library.is_open(volume)
  })
}

test "an item that has no place can grow without a question" with scenarios {
  with_server(() => {
    desk = open_office()
    _ = desk.deliver("new", [paged("L", "a", 1, 2, "Vol 7")])
    _ = desk.deliver("matched", [paged("V", "b", 1, 500, "Vol 7")])
  })
}

test "staff are asked before a placed item is combined with one that isn't" with scenarios {
  with_server(() => {
    library = open_library()
    desk = library.desk
    (olds, combined) = each(
      (
        [paged("A", "a", 1, 10, "Vol 9"), paged("B", "b", 11, 20, "Vol 9")],
        paged("C", "c", 1, 20, "Vol 9"),
      ),
      ([entry("A", "a"), entry("B", "b")], formerly(entry("C", "c"), ["A", "B"])),
    )

    ids = desk.deliver("new", olds)
    placed = each(1, 2)
    for id in ids[..placed] { desk.place(id, library.collection, 1) }
    _ = desk.deliver(if placed == 2 { "matched" } else { "doubtful" }, [combined])
  })
}

// README.md warns of this, and gives this remedy.
test "half of a file with no pages replaces all of it, until staff match it as an extract"
    with scenarios {
  with_server(() => {
    library = open_library()
    desk = library.desk
    file = library.shelve([entry("F", "a")])[0]
    half = desk.deliver("matched", [formerly(entry("F/1", "b"), ["F"])])[0]
    expect library.is_closed(file)

    desk.unlink(half, file)
    expect desk.link(half, [file], "nothing").status() == 200
    expect library.is_open(file) and library.is_open(half)

    rest = desk.deliver("matched", [formerly(entry("F/2", "c"), ["F"])])[0]
    expect desk.status(file) == "replaced" and library.is_open(half) and library.is_open(rest)
  })
}
