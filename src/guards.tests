// Scenes in which one item's restriction closes another that shows the same pages.
import server/scenarios { kill, start }
import ./office { Library, created, open_library, paged, restricted, with_server }
import ./state { Entry }

fn volume() -> Entry { paged("V", "a", 1, 200, "Vol 7") }
fn extract() -> Entry { paged("X", "b", 40, 45, "Vol 7") }

// Delivers a doubtful entry, and answers that it continues this item wholly.
fn Library.redeliver(self, entry: Entry, earlier: Text) -> Text {
  id = @desk.deliver("doubtful", [entry])[0]
  expect @desk.link(id, [earlier], "wholly").status() == 200
  id
}

test "an extract closes the volume that it came with, and no other pages" with scenarios {
  with_server(() => {
    library = open_library()
    desk = library.desk
    [v, x, y] = library.shelve([
      volume(),
      restricted(extract(), "health"),
      paged("Y", "c", 100, 110, "Vol 7"),
    ]) else panic("three were sent")
    (kit, name) = (desk.add_reader("kit", ["health"]), desk.describe(v, "Siyam"))
    if each(false, true) {
      kill()
      start([])
    }

    expect library.is_closed(v) and library.is_closed(x) and library.is_open(y)
    expect Library { ..library, reader: kit }.is_open(v)
    expect desk.choose(v, name).text_at("error") == "restricted"
    _ = created(desk.choose(v, name, ["health"]))

    expect desk.lift(x, "health").status() == 200
    expect library.is_open(v)
  })
}

test "restricting an extract closes its volume, however that has come back since" with scenarios {
  with_server(() => {
    library = open_library()
    v = library.shelve([volume()])[0]
    x = library.desk.deliver("matched", [extract()])[0]
    v2 = match each(0..3) {
      0 => library.desk.deliver("matched", [paged("V2", "a", 1, 200, "Box 12")])[0]
      1 => library.redeliver(paged("V2", "c", 1, 200, "Vol 7"), v)
      else => library.redeliver(paged("V2", "c", 61, 260, "Vol 7"), v)
    }

    expect library.is_open(v2)
    library.desk.restrict(x, "family")
    expect library.is_closed(v2)
  })
}

test "renaming the extract or the volume doesn't open the volume" with scenarios {
  with_server(() => {
    library = open_library()
    desk = library.desk
    v = desk.deliver("new", [volume(), restricted(extract(), "health")])[0]
    desk.place(v, library.collection, 1)
    _ = desk.deliver("matched", [paged("X2", "b", 40, 45, "Box 12")])
    expect library.is_closed(v)
    v2 = desk.deliver("matched", [paged("V2", "a", 1, 200, "Box 30")])[0]
    expect library.is_closed(v2)

    parts = desk.deliver("matched", [
      paged("P", "c", 1, 40, "Box 30"),
      paged("Q", "d", 46, 200, "Box 30"),
    ])
    expect library.is_closed(parts[0]) and library.is_open(parts[1])
  })
}

test "an extract that's still in doubt closes its volume" with scenarios {
  with_server(() => {
    library = open_library()
    v = library.shelve([volume()])[0]
    _ = library.desk.deliver("doubtful", [restricted(paged("X", "b", 200, 205, "VOL 7"), "health")])
    expect library.is_closed(v)
  })
}
