import server/scenarios
import ./office { created, entry, ids_in, open_office, with_server }

test "items are listed in the office's order, and ties in the order they were placed"
    with scenarios {
  with_server(() => {
    desk = open_office()
    ids = desk.deliver("new", [entry("1", "a"), entry("2", "b"), entry("3", "c")])
    (fishing, families) = (desk.add_collection("Fishing"), desk.add_collection("Families"))
    desk.place(ids[2], fishing, 10)
    desk.place(ids[0], fishing, 10)
    desk.place(ids[1], fishing, -2)
    desk.place(ids[1], families, 1)
    expect desk.arranged(fishing) == [ids[1], ids[2], ids[0]]

    next = desk.staff.get("/collections/{fishing}/items?limit=2").text_at("next")
    expect ids_in(desk.staff.get("/collections/{fishing}/items?from={next}")) == [ids[0]]

    desk.place(ids[1], fishing, 11)
    expect desk.staff.delete("/items/{ids[2]}/places/{fishing}").status() == 204
    expect desk.arranged(fishing) == [ids[0], ids[1]]
    expect desk.arranged(families) == [ids[1]]
    expect desk.staff.put("/items/{ids[0]}/places/nowhere", `{"position":1}`).status() == 404
  })
}

fn under(parent: Str, position: Int) -> Text {
  json.encode(NewCollection { title: "Series", parent, position })
}

test "collections nest, but never inside themselves" with scenarios {
  with_server(() => {
    desk = open_office()
    top = desk.add_collection("Land")
    second = created(desk.staff.post("/collections", under(top, 2)))
    first = created(desk.staff.post("/collections", under(top, 1)))
    expect ids_in(desk.staff.get("/collections")) == [top]
    expect ids_in(desk.staff.get("/collections?parent={top}")) == [first, second]

    expect desk.staff.put("/collections/{second}", under(first, 1)).status() == 200
    expect desk.staff.put("/collections/{top}", under(second, 1)).status() == 409
    expect desk.staff.put("/collections/{top}", under(top, 1)).status() == 409
    expect desk.staff.post("/collections", under("nowhere", 1)).status() == 400
  })
}
