// Scenes in which guards follow pages through runs.
import server/scenarios
import ./office { Office, add_archive, paged, restricted, run, with_server }
import ./volume7 { Volume7, answered_split, open_volume7, send_split }

test "an extract that's restricted later closes just the parts that have its pages" with scenarios {
  with_server(() => {
    Volume7 { library, desk, v, .. } = open_volume7()
    x = desk.receive("matched", "X", "Vol 7", 140, 145)
    is_other = each(false, true)
    sender = if is_other {
      Office { ..desk, archive: add_archive(desk.staff, "Museum") }
    } else {
      desk
    }

    (a, b) = send_split(sender, outcome: if is_other { "new" } else { "doubtful" })
    desk.answer(b, [run(v, 101, 200, 1)])
    desk.answer(a, [run(v, 1, 100, 1)])
    halves = [desk.scanned("B1", "Vol 7B", 1, 39), desk.scanned("B2", "Vol 7B", 40, 100)]
    [b1, b2] = sender.deliver("matched", halves) else panic("two were sent")

    desk.restrict(x, "health")
    expect library.is_closed(b2) and library.guards(b2) == ["X health"]
    expect library.is_open(a) and library.is_open(b1)
  })
}

test "a restricted part closes just the extracts that have its pages" with scenarios {
  with_server(() => {
    Volume7 { library, desk, v, .. } = open_volume7()
    x = desk.receive("matched", "X", "Vol 7", 140, 145)
    y = desk.receive("matched", "Y", "Vol 7", 40, 45)
    (a, b) = answered_split(desk, v)
    desk.restrict(a, "family")
    expect library.is_closed(y) and library.is_open(x) and library.is_open(b)
  })
}

test "a page outside the runs may be any page, and closes only what has it" with scenarios {
  with_server(() => {
    Volume7 { library, desk, v, .. } = open_volume7()
    x = desk.receive("matched", "X", "Vol 7", 140, 145)
    (a, _) = send_split(desk, 101)
    desk.answer(a, [run(v, 1, 100, 2)])
    halves = [desk.scanned("A1", "Vol 7A", 1, 1), desk.scanned("A2", "Vol 7A", 2, 101)]
    [cover, rest] = desk.deliver("matched", halves) else panic("two were sent")

    (source, open) = each((x, rest), (rest, x))
    desk.restrict(source, "health")
    expect library.is_closed(cover) and library.is_open(open)

    desk.restrict(cover, "family")
    expect library.guards(x).has("A1 family")
  })
}

test "a page is followed if any of the item's runs has it" with scenarios {
  with_server(() => {
    Volume7 { library, desk, v, .. } = open_volume7()
    x = desk.receive("matched", "X", "Vol 7", 140, 145)
    (a, b) = answered_split(desk, v)
    c = desk.receive("new", "C", "Box 3", 1, 110)
    desk.answer(c, [run(a, 1, 100, 1), run(b, 1, 10, 101)])
    desk.restrict(x, "health")
    expect library.is_open(c)

    desk.unlink(c, a)
    expect library.is_closed(c)
  })
}

test "the pages that a part gains beyond its runs may be any page" with scenarios {
  with_server(() => {
    Volume7 { library, desk, v, .. } = open_volume7()
    x = desk.receive("matched", "X", "Vol 7", 105, 106)
    (a, _) = answered_split(desk, v)
    grown = desk.receive("doubtful", "G", "Vol 7A", 1, 110)
    expect desk.link(grown, [a], "nothing").status() == 200
    (closed, other) = each((grown, x), (x, grown))
    desk.restrict(other, "health")
    expect library.is_closed(closed)
  })
}

test "runs that keep a volume's numbers don't end the guards on the pages that it gains"
    with scenarios {
  with_server(() => {
    Volume7 { library, desk, v, .. } = open_volume7()
    _ = desk.deliver("new", [restricted(paged("T", "b", 201, 210, "Vol 7"), "health")])
    _ = desk.deliver("matched", [paged("T2", "b", 201, 210, "Box 12")])
    n = desk.receive("doubtful", "N", "Vol 7", 1, 210)
    desk.answer(n, [run(v, 1, 200, 1)])
    expect library.guards(n) == ["T2 health"]
  })
}

test "a part inherits the restrictions of just the extracts that may have its pages"
    with scenarios {
  with_server(() => {
    Volume7 { library, desk, v, .. } = open_volume7()
    [x, y] = desk.deliver("matched", [
      restricted(desk.scanned("X", "Vol 7", 140, 145), "health"),
      desk.scanned("Y", "Vol 7", 40, 45),
    ]) else panic("two were sent")
    has_cover = each(false, true)
    (a, b) = send_split(desk, if has_cover { 101 } else { 100 })
    desk.answer(b, [run(v, 101, 200, 1)])
    desk.answer(a, [run(v, 1, 100, if has_cover { 2 } else { 1 })])
    expect desk.restrictions(b) == "health" and library.is_closed(b)
    if has_cover {
      expect desk.restrictions(a) == "health" and library.is_closed(a)
      return
    }

    expect library.is_open(a) and library.is_open(y)
    desk.restrict(a, "family")
    expect library.is_closed(y) and library.guards(x) == ["B health"]
  })
}

test "a later extract inherits from just the parts that have its pages" with scenarios {
  with_server(() => {
    Volume7 { library, desk, v, .. } = open_volume7()
    (_, b) = answered_split(desk, v, "nothing")
    desk.restrict(b, "health")
    x = desk.receive("matched", "X", "Vol 7", 140, 145)
    y = desk.receive("matched", "Y", "Vol 7", 40, 45)
    expect desk.restrictions(x) == "health" and library.is_open(y)
  })
}

test "a part inherits from another of its split only if they're known to share a page"
    with scenarios {
  with_server(() => {
    Volume7 { library, desk, v, .. } = open_volume7()
    (a, b) = send_split(desk)
    desk.answer(b, [run(v, 101, 200, 1)])
    desk.restrict(b, "health")
    (first, last, restrictions) = each((2, 101, "health"), (1, 99, ""))
    desk.answer(a, [run(v, first, last, 1)])
    expect desk.restrictions(a) == restrictions and library.guards(a) == ["B health"]
  })
}

test "a part that staff opened is closed again if it grows, whichever step had runs"
    with scenarios {
  with_server(() => {
    Volume7 { library, desk, v, .. } = open_volume7()
    desk.restrict(v, "family")
    if each(true, false) {
      p = desk.receive("matched", "P", "Vol 7", 151, 200)
      expect desk.lift(p, "family").status() == 200
      (first, is_open) = each((141, false), (151, true))
      grown = desk.receive("doubtful", "G", "Vol 7", first, if is_open { 210 } else { 200 })
      desk.answer(grown, [run(p, 151, 200, 151)])
      expect library.is_open(grown) == is_open
    } else {
      p = desk.receive("new", "P", "Box 1", 301, 350)
      desk.answer(p, [run(v, 1, 50, 301)])
      expect desk.lift(p, "family").status() == 200 and library.is_open(p)
      grown = desk.receive("doubtful", "G", "Box 1", 301, 360)
      expect desk.link(grown, [p]).status() == 200 and library.is_closed(grown)
    }
  })
}
