import server/scenarios
import ./office { Office, add_archive, created, entry, ids_in, open_office, paged, with_server }

test "an archive sees a list only from when it's sent until it's withdrawn" with scenarios {
  with_server(() => {
    desk = open_office()
    mia = desk.add_archivist("mia")
    max = Office { ..desk, archive: add_archive(desk.staff, "Museum") }.add_archivist("max")
    id = desk.deliver("new", [entry("1", "a")])[0]
    list = created(desk.choose(id, desk.describe(id, "Siyam")))
    paths = ["/corrections/{list}", "/corrections/{list}/csv"]
    for path in paths { expect mia.get(path).status() == 404 }
    expect desk.staff.get("/lists/{list}/csv").status() == 404
    expect ids_in(mia.get("/corrections")).is_empty()

    expect desk.send_list(list).status() == 200
    expect ids_in(mia.get("/corrections")) == [list] and ids_in(max.get("/corrections")).is_empty()
    for path in paths {
      expect mia.get(path).contains("Siyam") and max.get(path).status() == 404
    }

    expect desk.add_reader("rae", []).get("/corrections").status() == 403

    expect desk.staff.post("/lists/{list}/withdraw", "").status() == 200
    for path in paths { expect mia.get(path).status() == 404 }
  })
}

test "later wording and deliveries don't change what an archive sees" with scenarios {
  with_server(() => {
    desk = open_office()
    mia = desk.add_archivist("mia")
    id = desk.deliver("new", [entry("1", "a")])[0]
    name = desk.describe(id, "Siyam")
    list = created(desk.choose(id, name))
    expect desk.send_list(list).status() == 200
    sent = mia.get("/corrections/{list}")
    expect sent.json_at("corrections") == `[{"reference":"1","kind":"name","text":"Siyam"}]`

    reworded = desk.staff.put("/items/{id}/descriptions/{name}", `{"kind":"name","text":"Private"}`)
    expect reworded.status() == 200
    _ = desk.deliver("matched", [entry("2", "a")])
    expect mia.get("/corrections/{list}").body == sent.body
  })
}

test "the spreadsheet has each correction's pages, and runs no formula" with scenarios {
  with_server(() => {
    desk = open_office()
    id = desk.deliver("new", [paged("Register", "a", 1, 9)])[0]
    body =
      `{"kind":"name","text":"ʔaq̓am, \"home\"","corrects":"=Mission","pages":{"first":2,"last":3}}`
    list = created(desk.choose(id, created(desk.staff.post("/items/{id}/descriptions", body))))
    expect desk.send_list(list).status() == 200
    sheet = desk.staff.get("/lists/{list}/csv").body
    expect csv.rows(sheet, ',')[1]
      == ["Register", "Vol 1", "2", "3", "name", "'=Mission", "ʔaq̓am, \"home\""]
    expect desk.add_archivist("mia").get("/corrections/{list}/csv").body == sheet
  })
}
