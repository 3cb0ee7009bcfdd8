import server/scenarios
import ./office {
  Office, add_archive, entry, open_library, open_office, paged, restricted, with_server,
}

test "an item that staff say combines two inherits from both, and keeps its own" with scenarios {
  with_server(() => {
    desk = open_office()
    olds = desk.deliver("new", [entry("1", "a"), entry("2", "b")])
    for i, id in olds {
      desk.restrict(id, "family {i}")
      _ = desk.describe(id, "Name {i}")
    }

    bound = desk.deliver("new", [entry("3", "c")])[0]
    _ = desk.describe(bound, "Its own")
    expect desk.link(bound, olds).int_at("continues.size") == 2
    expect desk.restrictions(bound) == "family 0,family 1"
    expect desk.wording(bound) == "Its own,Name 0,Name 1"
    expect desk.status(olds[0]) == "replaced" and desk.wording(olds[0]) == "Name 0"
  })
}

test "a link that's made late reaches the item's later versions" with scenarios {
  with_server(() => {
    desk = open_office()
    ids = ["a", "b", "c"].map(name => desk.deliver("new", [entry(name, name)])[0])
    desk.restrict(ids[0], "ceremony")
    _ = desk.describe(ids[0], "Siyam")
    expect desk.link(ids[2], [ids[1]]).status() == 200
    expect desk.link(ids[1], [ids[0]]).status() == 200
    expect desk.restrictions(ids[2]) == "ceremony" and desk.wording(ids[2]) == "Siyam"
  })
}

test "a link only leads forward, and undoing one lifts nothing" with scenarios {
  with_server(() => {
    desk = open_office()
    ids = ["a", "b"].map(name => desk.deliver("new", [entry(name, name)])[0])
    desk.restrict(ids[0], "ceremony")
    expect desk.link(ids[0], [ids[1]]).text_at("error") == "not_earlier"
    expect desk.link(ids[0], [ids[0]]).text_at("error") == "not_earlier"
    expect desk.link(ids[1], [ids[0], "nothing"]).text_at("error") == "unknown_item"
    expect desk.status(ids[0]) == "current"

    expect desk.link(ids[1], [ids[0]]).status() == 200
    expect desk.link(ids[1], [ids[0]]).status() == 409
    expect desk.staff.delete("/items/{ids[1]}/continues/{ids[0]}").status() == 204
    expect desk.status(ids[0]) == "current" and desk.restrictions(ids[1]) == "ceremony"

    expect desk.link(ids[1], [ids[0]], "nothing").status() == 200
    expect desk.status(ids[0]) == "current"
  })
}

test "work on an item that has been replaced reaches what replaced it, but a lift doesn't"
    with scenarios {
  with_server(() => {
    desk = open_office()
    earlier = desk.deliver("new", [entry("1", "a")])[0]
    later = desk.deliver("new", [entry("2", "b")])[0]
    expect desk.link(later, [earlier]).status() == 200

    fishing = desk.add_collection("Fishing")
    desk.place(earlier, fishing, 1)
    desk.restrict(earlier, "ceremony")
    draft = desk.describe(earlier, "Draft")
    path = "/items/{earlier}/descriptions"
    reworded = desk.staff.put("{path}/{draft}", `{"kind":"name","text":"Siyam"}`).text_at("id")
    expect desk.lift(earlier, "ceremony").status() == 200
    expect desk.arranged(fishing) == [later]
    expect desk.restrictions(later) == "ceremony" and desk.wording(later) == "Siyam"

    expect desk.staff.delete("{path}/{reworded}").status() == 204
    expect desk.staff.delete("/items/{earlier}/places/{fishing}").status() == 204
    expect desk.arranged(fishing).is_empty() and desk.wording(later) == ""
  })
}

test "a new version gets the restrictions of every extract, from any archive" with scenarios {
  with_server(() => {
    desk = open_office()
    museum = Office { ..desk, archive: add_archive(desk.staff, "Museum") }
    original = desk.deliver("new", [entry("1", "a")])[0]
    extracts = desk.deliver("new", [entry("2", "b")]) + museum.deliver("new", [entry("3", "c")])
    for i, id in extracts {
      expect desk.link(id, [original], "nothing").status() == 200
      desk.restrict(id, "family {i}")
    }

    expect desk.restrictions(desk.deliver("matched", [entry("4", "a")])[0]) == "family 0,family 1"
  })
}

test "a match across archives leaves no extract's restriction behind" with scenarios {
  with_server(() => {
    library = open_library()
    desk = library.desk
    volume = library.shelve([paged("W", "a", 1, 200, "Vol 8")])[0]
    _ = desk.deliver("matched", [restricted(paged("Y", "b", 1, 6, "Vol 8"), "health")])
    museum = Office { ..desk, archive: add_archive(desk.staff, "Museum") }
    copied = museum.deliver("new", [paged("M", "c", 11, 210, "Vol 8")])[0]

    var body = json.object().put("earlier", [volume])
    if each(none, some("nothing"), some("wholly")) is some(replacing) {
      body = body.put("replacing", replacing)
    }

    expect desk.staff.post("/items/{copied}/continues", body.finish()).status() == 200
    expect desk.restrictions(copied) == "health" and library.is_closed(copied)
  })
}

test "nothing can be matched to an item that's still in doubt" with scenarios {
  with_server(() => {
    desk = open_office()
    _ = desk.deliver("new", [entry("1", "a")])
    waiting = desk.deliver("doubtful", [entry("1", "b")])[0]
    later = desk.deliver("new", [entry("2", "c")])[0]
    expect desk.link(later, [waiting]).text_at("error") == "earlier_question"
  })
}
