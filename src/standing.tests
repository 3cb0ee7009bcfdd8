// Scenes in which a restricted volume is replaced while it guards an extract.
import tasks
import server/scenarios { kill, start }
import ./office { Library, Office, created, entry, open_library, paged, restricted, with_server }

// `v` is pages 1 to 200, and is restricted. `x` came with it, and `p` is its pages 1 to 100.
data Split { library: Library, desk: Office, v: Text, x: Text, p: Text }

fn begin_split() -> Split {
  library = open_library()
  desk = library.desk
  [v, x] = library.shelve([restricted(paged("V", "a", 1, 200), "health"), paged("X", "b", 40, 45)])
    else panic("two were sent")
  p = desk.deliver("doubtful", [paged("P", "c", 1, 100)])[0]
  expect desk.link(p, [v]).status() == 200
  Split { library, desk, v, x, p }
}

fn Split.deliver_rest(self) -> Text { @desk.receive("matched", "Q", "Vol 1", 101, 200) }

// Staff open P, and the rest then replaces the volume. Its id is returned too.
fn finished_split() -> (Split, Text) {
  split = begin_split()
  expect split.desk.lift(split.p, "health").status() == 200
  (split, split.deliver_rest())
}

test "a replaced volume guards an extract until staff lift that, or set it aside" with scenarios {
  with_server(() => {
    (split, q) = finished_split()
    Split { library, desk, v, x, p } = split
    kill()
    start([])
    expect desk.status(v) == "replaced" and library.guards(x) == ["V health"]
    expect library.is_open(p) and library.is_closed(q) and library.is_closed(x)
    expect Library { ..library, reader: desk.add_reader("kit", ["health"]) }.is_open(x)
    name = desk.describe(x, "Siyam")
    expect desk.choose(x, name).text_at("error") == "restricted"
    _ = created(desk.choose(x, name, ["health"]))
    expect not library.reader.get("/search?q=siyam").contains(x)

    expect (if each(true, false) {
      desk.lift(v, "health")
    } else {
      desk.lift(x, "health", v)
    }).status() == 200

    expect library.is_open(x) and library.is_closed(q)
  })
}

test "a part that's still restricted takes over the volume's guard" with scenarios {
  with_server(() => {
    split = begin_split()
    _ = split.deliver_rest()
    expect split.library.guards(split.x) == ["P health"]
    expect split.desk.lift(split.p, "health").status() == 200 and split.library.is_open(split.x)
  })
}

test "each guard stands or is taken over by itself, in a delivery or an answer" with scenarios {
  with_server(() => {
    split = begin_split()
    Split { library, desk, v, x, p } = split
    desk.restrict(v, "family")
    expect (if each(true, false) {
      desk.lift(p, "health")
    } else {
      desk.lift(x, "health", p)
    }).status() == 200

    if each(true, false) {
      _ = split.deliver_rest()
    } else {
      expect desk.link(desk.receive("doubtful", "Q", "Vol 1", 101, 210), [v]).status() == 200
    }

    expect library.guards(x) == ["V health", "P family"]
  })
}

test "a standing guard goes on to the extract's later versions, even once it's set aside"
    with scenarios {
  with_server(() => {
    Split { library, desk, v, x, .. } = finished_split().0
    if each(false, true) { expect desk.lift(x, "health", v).status() == 200 }
    later = desk.send([each(paged("X2", "b", 40, 45, "Box 2"), paged("X", "d", 40, 45))])
      .text_at("entries.0.item")
    if desk.status(later) == "waiting" { expect desk.link(later, [x]).status() == 200 }
    expect library.is_closed(later) and library.guards(later) == ["V health"]
    expect desk.lift(v, "health").status() == 200 and library.is_open(later)
  })
}

test "a standing guard goes on to just the parts that have the volume's pages" with scenarios {
  with_server(() => {
    library = open_library()
    desk = library.desk
    [v, x] = library.shelve([restricted(paged("V", "a", 1, 20), "health"), paged("X", "b", 15, 30)])
      else panic("two were sent")
    p = desk.receive("doubtful", "P", "Vol 1", 11, 20)
    expect desk.link(p, [v]).status() == 200 and desk.lift(p, "health").status() == 200
    _ = desk.receive("matched", "Q", "Vol 1", 1, 10)
    _ = desk.deliver("matched", [paged("X2", "b", 15, 30, "Box 2")])
    parts =
      desk.deliver("matched", [paged("Y", "c", 15, 20, "Box 2"), paged("Z", "d", 21, 30, "Box 2")])
    expect library.is_closed(parts[0]) and library.is_open(parts[1])
  })
}

test "an item that joins the extract to the open part inherits the restriction" with scenarios {
  with_server(() => {
    Split { library, desk, x, p, .. } = finished_split().0
    joined = desk.deliver("new", [entry("J", "d")])[0]
    expect desk.link(joined, [x, p]).status() == 200
    expect desk.restrictions(joined) == "health" and library.is_closed(joined)
  })
}

test "a replaced volume guards nothing that it didn't when it was replaced" with scenarios {
  with_server(() => {
    Split { library, desk, v, x, p } = finished_split().0
    late = desk.receive("doubtful", "Late", "Vol 1", 100, 101)
    expect desk.link(late, []).status() == 200 and library.guards(late) == ["Q health"]

    // Once it has been lifted and put back, it's a new restriction.
    expect desk.lift(v, "health").status() == 200
    desk.restrict(v, "health")
    expect library.guards(x) == ["P health"]
    expect desk.lift(p, "health").status() == 200 and library.is_open(x)
  })
}

test "if the volume is brought back and replaced again, its guards are settled afresh"
    with scenarios {
  with_server(() => {
    (split, q) = finished_split()
    Split { library, desk, v, x, p } = split
    desk.unlink(q, v)
    expect library.guards(x) == ["V health"]
    is_restricted = each(false, true)
    if is_restricted { desk.restrict(p, "health") }
    expect desk.link(q, [v]).status() == 200
    expect library.guards(x) == [if is_restricted { "P health" } else { "V health" }]
  })
}

test "a standing guard that came only by a match ends while that's undone" with scenarios {
  with_server(() => {
    Split { library, desk, x, .. } = finished_split().0
    renamed = desk.deliver("matched", [paged("X2", "b", 40, 45, "Box 2")])[0]
    desk.unlink(renamed, x)
    expect library.guards(renamed).is_empty() and library.guards(x) == ["V health"]
    expect desk.link(renamed, [x]).status() == 200 and library.guards(renamed) == ["V health"]
  })
}

test "an extract that's renamed while the volume is replaced stays guarded" with scenarios {
  set_time_limit(5m)
  with_server(() => {
    Split { library, desk, p, .. } = begin_split()
    expect desk.lift(p, "health").status() == 200
    entries = [paged("Q", "d", 101, 200), paged("X2", "b", 40, 45, "Box 2")]
    replies = simulate(only: [], () => tasks.map_index(2, i => desk.send([entries[i]])))
    expect library.guards(replies[1].text_at("entries.0.item")) == ["V health"]
  })
}

test "a rescan whose guard was set aside while it waited doesn't take over the volume's"
    with scenarios {
  with_server(() => {
    library = open_library()
    desk = library.desk
    [v, x] = library.shelve([
      restricted(paged("V", "a", 1, 200), "health"),
      paged("X", "b", 40, 45),
    ]) else panic("two were sent")
    rescan = desk.deliver("doubtful", [restricted(paged("V2", "c", 1, 200), "health")])[0]
    is_set_aside = each(false, true)
    if is_set_aside { expect desk.lift(x, "health", rescan).status() == 200 }
    expect desk.link(rescan, [v]).status() == 200
    expect library.guards(x) == [if is_set_aside { "V health" } else { "V2 health" }]
  })
}

// NOTES.md asks about this. guards.tests has the other order.
test "a guard stands even if the answer moves the volume away from the guarded item"
    with scenarios {
  with_server(() => {
    library = open_library()
    desk = library.desk
    olds = library.shelve([
      restricted(paged("V", "a", 1, 200, "Vol 7"), "family"),
      paged("W", "b", 1, 200, "Vol 8"),
    ])
    news = desk.deliver("doubtful", [
      paged("V2", "a", 1, 200, "Vol 8"),
      paged("W2", "b", 1, 200, "Vol 7"),
    ])
    for i, id in reverse news { expect desk.link(id, [olds[i]]).status() == 200 }
    expect library.guards(news[1]) == ["V family"]

    renamed = desk.deliver("matched", [paged("W3", "b", 1, 200, "Box 2")])[0]
    expect library.guards(renamed) == ["V family"]
    expect desk.lift(renamed, "family", olds[0]).status() == 200 and library.is_open(renamed)
  })
}
