// Scenes in which one item closes a file that it shares with another.
import server/scenarios
import ./office { Library, open_library, paged, restricted, with_server }
import ./state { Entry }

fn Library.is_refused(self, id: Str) -> Bool {
  scan = @reader.get("/catalog/{id}/scan")
  @reader.get("/catalog/{id}").status() == 200
    and scan.status() == 403
    and scan.text_at("error") == "scan_restricted"
}

// Delivers these entries, expects these outcomes, and returns their items' ids.
fn Library.deliver(self, outcomes: [Str], entries: [Entry]) -> List<Text> {
  reply = @desk.send(entries)
  for i, outcome in outcomes { expect reply.text_at("entries.{i}.outcome") == outcome }
  List.filled_by(entries.size, i => reply.text_at("entries.{i}.item"))
}

test "a waiting item closes its file to every reader" with scenarios {
  with_server(() => {
    library = open_library()
    desk = library.desk
    cleared = Library { ..library, reader: desk.add_reader("kit", ["family"]) }
    r = library.shelve([paged("O", "a", 1, 10), paged("R", "b", 11, 12)])[1]
    desk.restrict(r, "family")
    moved = Entry { ..paged("R2", "c", 21, 22), former_references: ["R"] }
    [o, r2] = library.deliver(["matched", "doubtful"], [paged("O", "c", 1, 10), moved])
      else panic("two were sent")
    if each(false, true) { desk.place(r2, library.collection, 1) }
    expect library.is_refused(o) and cleared.is_refused(o)
    expect desk.staff.get("/catalog/{o}/scan").body == "c"

    expect desk.link(r2, [r]).status() == 200
    expect library.is_refused(o) and cleared.is_open(o)
  })
}

test "an item with no place closes its file, until it or what replaced it has one" with scenarios {
  with_server(() => {
    library = open_library()
    desk = library.desk
    _ = library.shelve([paged("O", "a", 1, 10)])
    [o, n] = library.deliver(["matched", "new"], [paged("O", "b", 1, 10), paged("N", "b", 11, 200)])
      else panic("two were sent")
    expect library.is_refused(o)

    n2 = desk.deliver("matched", [paged("N", "c", 11, 200)])[0]
    expect library.is_refused(o)
    desk.place(each(n, n2), library.collection, 1)
    expect library.is_open(o)
  })
}

test "a first delivery's file is closed until all of its pages have been placed" with scenarios {
  with_server(() => {
    library = open_library()
    desk = library.desk
    [o, n] = desk.deliver("new", [paged("O", "a", 1, 10), paged("N", "a", 11, 200)])
      else panic("two were sent")
    desk.place(o, library.collection, 1)
    expect library.is_refused(o)

    // An extract doesn't replace it, so needs no place.
    extract = desk.receive("new", "X", "Box 2", 1, 2)
    expect desk.link(extract, [n], "nothing").status() == 200
    halves = desk.deliver("matched", [paged("N1", "b", 11, 100), paged("N2", "c", 101, 200)])
    rescanned = desk.deliver("matched", [paged("N2", "d", 101, 200)])[0]
    for id in each([halves[0], rescanned], [rescanned, halves[0]]) {
      expect library.is_refused(o)
      desk.place(id, library.collection, 1)
    }

    expect library.is_open(o)
    expect desk.staff.delete("/items/{rescanned}/places/{library.collection}").status() == 204
    expect library.is_refused(o)
  })
}

test "opening a redacted copy doesn't open the original's file" with scenarios {
  with_server(() => {
    library = open_library()
    desk = library.desk
    [a, b] =
      library.shelve([paged("A", "a", 1, 10), paged("B", "a", 11, 12)]) else panic("two were sent")
    desk.restrict(b, "family")

    // The archive may first send it again with the same file.
    original = if each(false, true) {
      desk.deliver("matched", [paged("B2", "a", 11, 12)])[0]
    } else {
      b
    }

    redacted = desk.deliver("matched", [
      paged(desk.item(original).text_at("delivered.reference"), "b", 11, 12),
    ])[0]
    expect desk.lift(redacted, "family").status() == 200
    expect library.is_open(redacted) and library.is_refused(a)
    expect Library { ..library, reader: desk.add_reader("kit", ["family"]) }.is_open(a)

    expect desk.lift(original, "family").status() == 200
    expect library.is_open(a)
  })
}

test "a volume's file opens with its parts, only if they all have that file" with scenarios {
  with_server(() => {
    library = open_library()
    desk = library.desk
    v = library.shelve([restricted(paged("V", "a", 1, 200), "health")])[0]

    // An extract's file makes no difference.
    extract = desk.receive("new", "X", "Box 2", 1, 2)
    expect desk.link(extract, [v], "nothing").status() == 200
    expect desk.lift(extract, "health").status() == 200

    file = each("a", "b")
    [p, q] = desk.deliver("matched", [paged("P", "a", 1, 100), paged("Q", file, 101, 200)])
      else panic("two were sent")
    expect desk.lift(p, "health").status() == 200 and library.is_refused(p)
    expect desk.lift(q, "health").status() == 200 and library.is_open(q)
    expect if file == "a" { library.is_open(p) } else { library.is_refused(p) }
  })
}
