import server/scenarios
import ./office { Office, entry, open_office, paged, with_server }

test "a delivery's entries become items, which are found by their references" with scenarios {
  with_server(() => {
    desk = open_office()
    ids = desk.deliver("new", [paged("RG10/1", "a", 1, 50), entry("Photo 7", "b")])
    expect desk.item(ids[0]).int_at("delivered.pages.last") == 50
    expect desk.item(ids[1]).text_at("status") == "current"

    found = desk.staff.get("/archives/{desk.archive}/items?reference=rg10")
    expect found.int_at("results.size") == 1 and found.text_at("results.0.id") == ids[0]
    expect desk.staff.get("/archives/{desk.archive}/items").int_at("results.size") == 2

    delivery = desk.staff.get("/archives/{desk.archive}/deliveries").text_at("results.0.id")
    expect desk.staff.get("/deliveries/{delivery}").text_at("entries.1.item") == ids[1]
  })
}

test "an entry that's sent again makes no second item" with scenarios {
  with_server(() => {
    desk = open_office()
    ids = desk.deliver("new", [entry("1", "a")])
    expect desk.deliver("unchanged", [entry("1", "a")]) == ids
  })
}

test "a delivery with one bad entry saves nothing" with scenarios {
  with_server(() => {
    desk = open_office()
    expect desk.send([entry("1", "a"), entry("2", "never sent")]).text_at("error") == "unknown_scan"
    expect desk.send([entry("x", "a"), entry("X", "b")]).text_at("error") == "repeated_reference"
    expect desk.send([]).status() == 400
    expect Office { ..desk, archive: "nowhere" }.send([entry("1", "a")]).status() == 404

    backwards = json.encode(paged("1", "a", 2, 3)).replace(`"last":3`, `"last":1`)
    body = "\{\"label\":\"A box\",\"entries\":[{backwards}]}"
    expect desk.staff.post("/archives/{desk.archive}/deliveries", body).status() == 400
    expect desk.staff.get("/archives/{desk.archive}/items").int_at("results.size") == 0
  })
}
