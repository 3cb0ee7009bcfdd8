// Scenes in which one item's restriction closes another that shows the same pages.
import tasks
import server/scenarios { kill, start }
import ./office {
  Library, Office, add_archive, created, entry, open_library, paged, restricted, with_server,
}
import ./state { Entry }

fn volume() -> Entry { paged("V", "a", 1, 200, "Vol 7") }
fn extract() -> Entry { paged("X", "b", 40, 45, "Vol 7") }

// Delivers a doubtful entry, and answers that it continues this item wholly.
fn Library.redeliver(self, entry: Entry, earlier: Text) -> Text {
  id = @desk.deliver("doubtful", [entry])[0]
  expect @desk.link(id, [earlier], "wholly").status() == 200
  id
}

test "an extract closes the volume that it came with, and no other pages" with scenarios {
  with_server(() => {
    library = open_library()
    desk = library.desk
    [v, x, y] = library.shelve([
      volume(),
      restricted(extract(), "health"),
      paged("Y", "c", 100, 110, "Vol 7"),
    ]) else panic("three were sent")
    (kit, name) = (desk.add_reader("kit", ["health"]), desk.describe(v, "Siyam"))
    if each(false, true) {
      kill()
      start([])
    }

    expect library.is_closed(v) and library.is_closed(x) and library.is_open(y)
    expect Library { ..library, reader: kit }.is_open(v)
    expect library.guards(v) == ["X health"] and library.guards(y).is_empty()
    expect not kit.get("/catalog/{v}").contains("guard") and not kit.get("/catalog/{v}").contains(x)
    expect desk.choose(v, name).text_at("error") == "restricted"
    _ = created(desk.choose(v, name, ["health"]))

    expect desk.lift(x, "health").status() == 200
    expect library.is_open(v)
  })
}

test "restricting an extract closes its volume, however that has come back since" with scenarios {
  with_server(() => {
    library = open_library()
    v = library.shelve([volume()])[0]
    x = library.desk.deliver("matched", [extract()])[0]
    v2 = match each(0..3) {
      0 => library.desk.deliver("matched", [paged("V2", "a", 1, 200, "Box 12")])[0]
      1 => library.redeliver(paged("V2", "c", 1, 200, "Vol 7"), v)
      else => library.redeliver(paged("V2", "c", 61, 260, "Vol 7"), v)
    }

    expect library.is_open(v2)
    library.desk.restrict(x, "family")
    expect library.is_closed(v2)
  })
}

test "renaming the extract or the volume doesn't open the volume" with scenarios {
  with_server(() => {
    library = open_library()
    desk = library.desk
    v = desk.deliver("new", [volume(), restricted(extract(), "health")])[0]
    desk.place(v, library.collection, 1)
    _ = desk.deliver("matched", [paged("X2", "b", 40, 45, "Box 12")])
    expect library.is_closed(v)
    v2 = desk.deliver("matched", [paged("V2", "a", 1, 200, "Box 30")])[0]
    expect library.is_closed(v2) and library.guards(v2) == ["X2 health"]

    parts = desk.deliver("matched", [
      paged("P", "c", 1, 40, "Box 30"),
      paged("Q", "d", 46, 200, "Box 30"),
    ])
    expect library.is_closed(parts[0]) and library.is_open(parts[1])
  })
}

test "an extract that's still in doubt closes its volume" with scenarios {
  with_server(() => {
    library = open_library()
    v = library.shelve([volume()])[0]
    _ = library.desk.deliver("doubtful", [restricted(paged("X", "b", 200, 205, "VOL 7"), "health")])
    expect library.is_closed(v)
  })
}

test "a part isn't guarded by the volume that it inherited from, but guards it" with scenarios {
  with_server(() => {
    library = open_library()
    desk = library.desk
    v = library.shelve([volume()])[0]
    desk.restrict(v, "family")
    p = desk.deliver("matched", [paged("P", "b", 1, 50, "Vol 7")])[0]
    expect desk.lift(p, "family").status() == 200
    expect library.is_open(p)

    expect desk.lift(v, "family").status() == 200
    desk.restrict(p, "health")
    expect library.is_closed(v) and library.guards(v) == ["P health"]
    expect desk.lift(v, "health", p).status() == 409 and library.is_closed(v)
  })
}

test "an extract closes a volume that's numbered afresh in the same delivery" with scenarios {
  with_server(() => {
    library = open_library()
    v = library.shelve([volume()])[0]
    reply = library.desk.send([paged("V2", "c", 61, 260, "Vol 7"), extract()])
    v2 = reply.text_at("entries.0.item")
    expect library.desk.link(v2, [v], "wholly").status() == 200
    library.desk.restrict(reply.text_at("entries.1.item"), "health")
    expect library.is_closed(v2) and library.guards(v2) == ["X health"]
  })
}

test "the parts of a volume that was numbered afresh don't guard each other" with scenarios {
  with_server(() => {
    library = open_library()
    _ = library.redeliver(paged("V2", "b", 61, 260, "Vol 7"), library.shelve([volume()])[0])
    parts = library.desk.deliver("matched", [
      paged("P", "c", 61, 100, "Vol 7"),
      paged("Q", "d", 101, 260, "Vol 7"),
    ])
    library.desk.restrict(parts[0], "health")
    expect library.is_open(parts[1])
  })
}

test "items with no page numbers guard each other, unless they're the parts of one split"
    with scenarios {
  with_server(() => {
    library = open_library()
    desk = library.desk
    file = library.shelve([entry("F", "a")])[0]
    parts = desk.deliver("new", [entry("P", "b"), entry("Q", "c")])
    late = desk.deliver("new", [entry("R", "d")])[0]
    for id in parts + [late] { expect desk.link(id, [file]).status() == 200 }
    desk.restrict(parts[0], "health")
    _ = desk.deliver("matched", [entry("P2", "b")])
    expect library.is_open(parts[1]) and library.guards(late) == ["P2 health"]
  })
}

test "two volumes that swap names don't guard each other" with scenarios {
  with_server(() => {
    library = open_library()
    desk = library.desk
    olds = library.shelve([restricted(volume(), "family"), paged("W", "b", 1, 200, "Vol 8")])
    news = desk.deliver("doubtful", [
      paged("V2", "a", 1, 200, "Vol 8"),
      paged("W2", "b", 1, 200, "Vol 7"),
    ])
    for i, id in news { expect desk.link(id, [olds[i]]).status() == 200 }
    expect library.is_closed(news[0]) and library.is_open(news[1])
  })
}

test "a volume is closed by an extract that was renamed before it came" with scenarios {
  with_server(() => {
    library = open_library()
    desk = library.desk
    _ = desk.deliver("new", [restricted(extract(), "health")])
    _ = desk.deliver("matched", [paged("X2", "b", 40, 45, "Box 12")])
    v = desk.deliver("doubtful", [volume()])[0]
    expect desk.link(v, []).status() == 200
    expect library.guards(v) == ["X2 health"]
  })
}

test "another archive's numbers guard nothing until staff match its copy" with scenarios {
  with_server(() => {
    library = open_library()
    desk = library.desk
    v = library.shelve([volume(), restricted(paged("X", "b", 1, 6, "Vol 7"), "health")])[0]
    museum = Office { ..desk, archive: add_archive(desk.staff, "Museum") }
    copies =
      museum.deliver("new", [paged("M", "c", 11, 210, "Vol 7"), paged("N", "d", 1, 6, "Vol 7")])
    expect desk.link(copies[0], [v]).status() == 200
    expect library.guards(copies[0]) == ["X health"] and library.guards(copies[1]).is_empty()
  })
}

test "staff can set aside one restriction of one item, and open just what it guarded"
    with scenarios {
  with_server(() => {
    library = open_library()
    desk = library.desk
    [v, x, y] = library.shelve([
      restricted(volume(), "family"),
      extract(),
      paged("Y", "c", 100, 110, "Vol 7"),
    ]) else panic("three were sent")
    expect library.is_closed(v) and library.is_closed(x)
    expect desk.lift(x, "family").status() == 409
    for guard in [x, y, "nothing"] { expect desk.lift(x, "family", guard).status() == 409 }
    expect desk.lift(x, "health", v).status() == 409
      and desk.lift("nothing", "family", v).status() == 404

    expect desk.lift(x, "family", v).status() == 200
    if each(false, true) {
      kill()
      start([])
    }

    expect library.is_open(x) and library.is_closed(v) and library.is_closed(y)
    expect desk.item(x).text_at("lifts.0.reason") == "The family agreed"
    expect desk.item(x).text_at("lifts.0.guard") == v
    expect desk.lift(x, "family", v).status() == 409
    desk.restrict(v, "ceremony")
    expect library.is_closed(x) and library.guards(x) == ["V ceremony"]
  })
}

test "a guard that's set aside is back for a new version of either item, or a new restriction"
    with scenarios {
  with_server(() => {
    library = open_library()
    desk = library.desk
    [v, x] = library.shelve([restricted(volume(), "family"), extract()]) else panic("two were sent")
    expect desk.lift(x, "family", v).status() == 200
    var latest = copy x
    match each(0..3) {
      0 => latest = desk.deliver("matched", [paged("X2", "b", 40, 45, "Box 12")])[0]
      1 => _ = desk.deliver("matched", [paged("V2", "a", 1, 200, "Box 12")])
      else => {
        expect desk.lift(v, "family").status() == 200
        desk.restrict(v, "family")
      }
    }

    expect library.is_closed(latest)
  })
}

test "a renamed volume's scan opens with it, though the replaced volume has the same file"
    with scenarios {
  with_server(() => {
    library = open_library()
    desk = library.desk
    x = if each(true, false) {
      library.shelve([volume(), extract()])[1]
    } else {
      _ = library.shelve([volume()])
      desk.deliver("matched", [extract()])[0]
    }

    v2 = desk.deliver("matched", [paged("V2", "a", 1, 200, "Box 12")])[0]
    desk.restrict(x, "health")
    expect desk.lift(v2, "health", x).status() == 200
    expect library.is_open(v2) and library.is_closed(x)
  })
}

test "opening an extract doesn't open the restricted volume's file" with scenarios {
  with_server(() => {
    library = open_library()
    desk = library.desk
    ids = library.shelve([restricted(volume(), "family"), paged("X", "a", 40, 45, "Vol 7")])
    v = if each(true, false) {
      ids[0]
    } else {
      library.redeliver(paged("V", "c", 1, 200, "Vol 7"), ids[0])
    }

    expect desk.lift(ids[1], "family", v).status() == 200
    expect library.reader.get("/catalog/{ids[1]}").status() == 200
    expect library.reader.get("/catalog/{ids[1]}/scan").text_at("error") == "scan_restricted"
  })
}

test "a file stays closed while it shows pages that guard another item" with scenarios {
  with_server(() => {
    library = open_library()
    ids = library.shelve([
      paged("P", "a", 1, 30, "Vol 7"),
      paged("Q", "a", 31, 200, "Vol 7"),
      restricted(extract(), "health"),
    ])
    expect library.reader.get("/catalog/{ids[0]}/scan").text_at("error") == "scan_restricted"
    expect library.desk.lift(ids[1], "health", ids[2]).status() == 200
    expect library.is_open(ids[0])
  })
}

test "when two people set aside one guard at once, the second is refused" with scenarios {
  with_server(() => {
    library = open_library()
    [v, x] = library.shelve([restricted(volume(), "family"), extract()]) else panic("two were sent")
    replies = simulate(only: [], () => tasks.map_index(2, _ => library.desk.lift(x, "family", v)))
    expect replies.map(reply => reply.status()).sorted() == [200, 409]
    expect library.desk.item(x).int_at("lifts.size") == 1
  })
}

test "a guarded item isn't opened by joining it to a part that staff opened" with scenarios {
  with_server(() => {
    library = open_library()
    desk = library.desk
    _ = library.shelve([restricted(volume(), "family"), extract()])
    p = desk.deliver("matched", [paged("P", "c", 1, 39, "Vol 7")])[0]
    expect desk.lift(p, "family").status() == 200
    halves = desk.deliver("matched", [
      paged("P2", "c", 1, 39, "Box 12"),
      paged("X2", "b", 40, 45, "Box 12"),
    ])
    expect library.is_open(halves[0]) and library.is_closed(halves[1])

    // The volume is an earlier version of the joined item, so it can't guard that.
    var joined = ""
    if each(true, false) {
      joined = desk.deliver("matched", [paged("J", "d", 1, 45, "Box 12")])[0]
    } else {
      joined = desk.deliver("new", [entry("J", "d")])[0]
      for id in each(halves, halves.reversed()) { expect desk.link(joined, [id]).status() == 200 }
    }

    expect library.is_closed(joined) and desk.restrictions(joined) == "family"
  })
}

test "letters that are renamed and bound guard the pages that lay between them" with scenarios {
  with_server(() => {
    library = open_library()
    desk = library.desk
    _ = library.shelve([volume()])
    parts = desk.deliver("matched", [
      paged("A", "b", 1, 10, "Vol 7"),
      paged("B", "c", 11, 20, "Vol 7"),
      paged("C", "d", 21, 30, "Vol 7"),
      paged("D", "e", 31, 40, "Vol 7"),
    ])
    _ = desk.deliver("matched", [
      paged("A2", "b", 1, 10, "Box 12"),
      paged("C2", "d", 21, 30, "Box 12"),
    ])
    bound = desk.deliver("doubtful", [paged("J", "f", 1, 30, "Box 12")])[0]
    renamed = [parts[0], parts[2]].map(id => desk.item(id).text_at("continued_by.0"))
    expect desk.link(bound, renamed).status() == 200

    (closed, other) = each((bound, parts[1]), (parts[1], bound))
    desk.restrict(other, "health")
    expect library.is_closed(closed) and library.is_open(parts[3])
  })
}

test "a part that staff opened is closed again if it grows into the restricted volume"
    with scenarios {
  with_server(() => {
    library = open_library()
    desk = library.desk
    _ = library.shelve([restricted(volume(), "family")])
    p = desk.deliver("matched", [paged("P", "b", 151, 200, "Vol 7")])[0]
    expect desk.lift(p, "family").status() == 200

    (first, last, restrictions) = each((141, 200, "family"), (151, 210, ""))
    grown = desk.deliver("doubtful", [paged("P", "c", first, last, "Vol 7")])[0]
    expect desk.link(grown, [p]).status() == 200
    expect desk.restrictions(grown) == restrictions
      and library.is_open(grown) == restrictions.is_empty()
  })
}
