import server/scenarios
import ./office { entry, open_office, paged, with_server }

test "staff are asked whether a reused reference is a better scan" with scenarios {
  with_server(() => {
    desk = open_office()
    olds = desk.deliver("new", [entry("1", "a"), entry("2", "b")])
    for id in olds { _ = desk.describe(id, "Siyam") }
    news = desk.deliver("doubtful", [entry("1", "c"), entry("2", "d")])
    expect desk.status(olds[0]) == "current" and desk.status(news[0]) == "waiting"
    expect desk.wording(news[0]) == ""

    asked = desk.staff.get("/questions")
    expect asked.text_at("results.0.item") == news[0]
    expect asked.text_at("results.0.candidates.0.item") == olds[0]
    expect asked.text_at("results.0.candidates.0.evidence.reference") == "same"

    expect desk.link(news[0], [olds[0]]).text_at("status") == "current"
    expect desk.link(news[1], []).text_at("status") == "current"
    expect desk.link(news[1], []).text_at("error") == "no_question"
    expect desk.wording(news[0]) == "Siyam" and desk.wording(news[1]) == ""
    expect desk.status(olds[0]) == "replaced" and desk.status(olds[1]) == "current"
    expect desk.staff.get("/questions").int_at("results.size") == 0
  })
}

test "a doubtful item that's redelivered can't slip past its question" with scenarios {
  with_server(() => {
    desk = open_office()
    first = desk.deliver("new", [entry("1", "a")])[0]
    desk.restrict(first, "ceremony")
    second = desk.deliver("doubtful", [entry("1", "b")])[0]
    third = desk.deliver("doubtful", [entry("7", "b")])[0]
    expect desk.link(third, []).text_at("error") == "earlier_question"
    expect desk.link(third, [second]).text_at("error") == "earlier_question"

    expect desk.link(second, [first]).status() == 200
    expect desk.link(third, [second]).status() == 200
    expect desk.restrictions(third) == "ceremony"
  })
}

test "an answer brings the restrictions that another version gained meanwhile" with scenarios {
  with_server(() => {
    desk = open_office()
    first = desk.deliver("new", [entry("1", "a")])[0]
    waiting = desk.deliver("doubtful", [entry("1", "b")])[0]
    other = desk.deliver("new", [entry("9", "c")])[0]
    expect desk.link(other, [first]).status() == 200
    desk.restrict(other, "ceremony")
    expect desk.link(waiting, [first]).status() == 200
    expect desk.restrictions(waiting) == "ceremony"
  })
}

test "pages that have shifted stay open, unless staff replace the item wholly" with scenarios {
  with_server(() => {
    desk = open_office()
    olds = desk.deliver("new", [paged("1", "a", 1, 10), paged("2", "b", 21, 30)])
    for i, id in olds { _ = desk.describe(id, "On the first page", 1 + 20 * i) }
    news = desk.deliver("doubtful", [paged("1", "c", 2, 11), paged("2", "d", 22, 31)])

    expect desk.link(news[0], [olds[0]]).status() == 200
    expect desk.status(olds[0]) == "current" and desk.wording(news[0]) == ""
    expect desk.link(news[1], [olds[1]], "wholly").status() == 200
    expect desk.status(olds[1]) == "replaced" and desk.wording(news[1]) == "On the first page"
  })
}

test "a volume that's rescanned together with its restricted extract stays closed" with scenarios {
  with_server(() => {
    desk = open_office()
    rae = desk.add_reader("rae", [])
    volume = desk.deliver("new", [paged("V", "a", 1, 100)])[0]
    desk.place(volume, desk.add_collection("Fishing"), 1)
    desk.restrict(desk.deliver("matched", [paged("Letter", "b", 1, 4)])[0], "family")
    expect rae.get("/catalog/{volume}/scan").status() == 404

    reply = desk.send([paged("V", "c", 1, 100), paged("Letter", "d", 1, 4)])
    rescanned = reply.text_at("entries.0.item")
    expect desk.link(rescanned, [volume]).status() == 200
    expect rae.get("/catalog/{rescanned}/scan").status() == 404
  })
}

test "the parts of a split without page numbers don't restrict each other" with scenarios {
  with_server(() => {
    desk = open_office()
    file = desk.deliver("new", [entry("1", "a")])[0]
    parts = desk.deliver("new", [entry("2", "b"), entry("3", "c")])
    expect desk.link(parts[0], [file]).status() == 200
    desk.restrict(parts[0], "family")
    expect desk.link(parts[1], [file]).status() == 200
    expect desk.restrictions(parts[1]) == ""
  })
}

test "a late match doesn't spread one part's restriction over the item's other parts"
    with scenarios {
  with_server(() => {
    desk = open_office()
    volume = desk.deliver("new", [paged("V", "a", 1, 9)])[0]
    extract = desk.deliver("matched", [paged("Letter", "b", 1, 2)])[0]
    renamed = desk.deliver("new", [paged("W", "c", 1, 9, "Box 2")])[0]
    parts =
      desk.deliver("matched", [paged("W/1", "d", 1, 4, "Box 2"), paged("W/2", "e", 5, 9, "Box 2")])
    desk.restrict(parts[1], "family")
    expect desk.link(renamed, [extract, volume]).status() == 200
    expect desk.restrictions(parts[0]) == ""
  })
}

test "a volume whose pages are numbered afresh keeps its extract's restriction" with scenarios {
  with_server(() => {
    desk = open_office()
    rae = desk.add_reader("rae", [])
    volume = desk.deliver("new", [paged("V", "a", 1, 100)])[0]
    desk.place(volume, desk.add_collection("Fishing"), 1)
    desk.restrict(desk.deliver("matched", [paged("Letter", "b", 1, 4)])[0], "family")

    (first, replacing) = each((11, "wholly"), (201, "by_pages"))
    shifted = desk.deliver("doubtful", [paged("V", "c", first, first + 99)])[0]
    expect desk.link(shifted, [volume], replacing).status() == 200
    expect rae.get("/catalog/{shifted}/scan").status() == 404
  })
}

test "a renamed volume keeps the restriction of an extract that was filed apart from it"
    with scenarios {
  with_server(() => {
    desk = open_office()
    _ = desk.deliver("new", [paged("V", "a", 1, 100)])
    extract = desk.deliver("matched", [paged("Letter", "b", 1, 4)])[0]
    filed = desk.deliver("doubtful", [paged("Letter", "c", 201, 204, "Box 2")])[0]
    expect desk.link(filed, [extract]).status() == 200
    desk.restrict(filed, "family")
    renamed = desk.deliver("matched", [paged("W", "a", 1, 100, "Box 2")])[0]
    expect desk.restrictions(renamed) == "family"
  })
}

test "parts that bring their own page numbers don't restrict each other" with scenarios {
  with_server(() => {
    desk = open_office()
    volume = desk.deliver("new", [entry("Vol 1", "a")])[0]
    first = desk.deliver("doubtful", [paged("V/1", "b", 1, 4)])[0]
    expect desk.link(first, [volume], "nothing").status() == 200
    desk.restrict(first, "family")
    second = desk.deliver("doubtful", [paged("V/2", "c", 5, 9)])[0]
    expect desk.link(second, [volume], "nothing").status() == 200
    expect desk.restrictions(second) == ""
  })
}

test "a part gets the restriction of a neighbour that has grown into its pages" with scenarios {
  with_server(() => {
    desk = open_office()
    volume = desk.deliver("new", [paged("V", "a", 1, 100)])[0]
    first = desk.deliver("matched", [paged("V/1", "b", 1, 10)])[0]
    grown = desk.deliver("doubtful", [paged("V/1", "c", 1, 12)])[0]
    expect desk.link(grown, [first]).status() == 200
    desk.restrict(grown, "family")

    second = desk.deliver("doubtful", [paged("V/2", "d", 11, 20)])[0]
    expect desk.link(second, [volume]).status() == 200
    expect desk.restrictions(second) == "family"
    expect desk.restrictions(desk.deliver("matched", [paged("V/3", "e", 21, 30)])[0]) == ""
  })
}
