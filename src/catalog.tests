import server/scenarios
import ./office { entry, ids_in, open_office, paged, with_server }

test "a reader needs a clearance for every one of an item's restrictions" with scenarios {
  with_server(() => {
    desk = open_office()
    fishing = desk.add_collection("Fishing")
    ids = desk.deliver("new", [entry("1", "a"), entry("2", "b"), entry("3", "c")])
    for id in ids { desk.place(id, fishing, 1) }
    for id in ids[1..] { desk.restrict(id, "ceremony") }
    desk.restrict(ids[2], "family")
    _ = desk.describe(ids[0], "Siyam")

    readers = [
      desk.add_reader("rae", ["family"]),
      desk.add_reader("kit", ["ceremony"]),
      desk.add_reader("lou", ["family", "ceremony"]),
    ]
    for rank, reader in readers {
      expect ids_in(reader.get("/collections/{fishing}/items")) == ids[..rank + 1]
      expect reader.get("/catalog/{ids[0]}").text_at("descriptions.0.text") == "Siyam"
      expect reader.get("/catalog/{ids[0]}/scan").body == "a"
      for i, id in ids {
        status = if i <= rank { 200 } else { 404 }
        expect reader.get("/catalog/{id}").status() == status
        expect reader.get("/catalog/{id}/scan").status() == status
      }
    }

    archivist = desk.add_archivist("mia")
    for path in [
      "/collections",
      "/collections/{fishing}/items",
      "/catalog/{ids[0]}",
      "/catalog/{ids[0]}/scan",
    ] {
      expect archivist.get(path).status() == 403
    }
  })
}

test "a reader sees nothing that's unplaced, in doubt or replaced" with scenarios {
  with_server(() => {
    desk = open_office()
    (rae, fishing) = (desk.add_reader("rae", []), desk.add_collection("Fishing"))
    first = desk.deliver("new", [entry("1", "a")])[0]
    expect rae.get("/catalog/{first}").status() == 404
    desk.place(first, fishing, 1)

    better = desk.deliver("doubtful", [entry("1", "b")])[0]
    desk.place(better, fishing, 2)
    expect ids_in(rae.get("/collections/{fishing}/items")) == [first]
    expect rae.get("/catalog/{better}/scan").status() == 404

    expect desk.link(better, [first]).status() == 200
    expect ids_in(rae.get("/collections/{fishing}/items")) == [better]
    expect rae.get("/catalog/{first}").status() == 404
  })
}

test "restricted pages can't be had through a file that an open item shares" with scenarios {
  with_server(() => {
    desk = open_office()
    rae = desk.add_reader("rae", [])
    desk.place(desk.deliver("new", [paged("V", "a", 1, 9)])[0], desk.add_collection("Fishing"), 1)
    parts = desk.deliver("matched", [paged("V/1", "a", 1, 4), paged("V/2", "a", 5, 9)])
    desk.restrict(parts[1], "ceremony")
    expect rae.get("/catalog/{parts[0]}").status() == 200
    expect rae.get("/catalog/{parts[0]}/scan").text_at("error") == "scan_restricted"

    // The old file still shows those pages once they have a scan of their own.
    better = desk.deliver("matched", [paged("V/2", "b", 5, 9)])[0]
    expect rae.get("/catalog/{parts[0]}/scan").status() == 403
    expect desk.lift(better, "ceremony").status() == 200
    expect rae.get("/catalog/{parts[0]}/scan").status() == 403
    expect desk.lift(parts[1], "ceremony").status() == 200
    expect rae.get("/catalog/{parts[0]}/scan").body == "a"
  })
}

test "restricted pages can't be had through the volume that they were split from" with scenarios {
  with_server(() => {
    desk = open_office()
    rae = desk.add_reader("rae", [])
    volume = desk.deliver("new", [paged("V", "a", 1, 9)])[0]
    desk.place(volume, desk.add_collection("Fishing"), 1)
    half = desk.deliver("matched", [paged("V/1", "b", 1, 4)])[0]
    expect rae.get("/catalog/{volume}/scan").status() == 200
    desk.restrict(half, "ceremony")
    expect rae.get("/catalog/{volume}/scan").status() == 404
  })
}
