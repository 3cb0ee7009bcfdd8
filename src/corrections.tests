import server/scenarios
import ./office { Office, add_archive, created, entry, open_office, paged, with_server }

test "a list holds just what was chosen, and is sent once" with scenarios {
  with_server(() => {
    desk = open_office()
    id = desk.deliver("new", [entry("RG10/1", "a")])[0]
    _ = desk.describe(id, "Ours alone")
    draft = desk.choose(id, desk.describe(id, "Siyam"))
    expect draft.json_at("corrections") == `[{"reference":"RG10/1","kind":"name","text":"Siyam"}]`

    list = created(draft)
    expect desk.send_list(list).status() == 200
    expect desk.send_list(list).text_at("error") == "not_a_draft"
    expect desk.staff.get("/archives/{desk.archive}/lists").text_at("results.0.id") == list
  })
}

test "a choice has to be a description of one of that archive's current items" with scenarios {
  with_server(() => {
    desk = open_office()
    ids = desk.deliver("new", [entry("1", "a"), entry("2", "b")])
    name = desk.describe(ids[0], "Siyam")
    museum = Office { ..desk, archive: add_archive(desk.staff, "Museum") }
    expect museum.choose(ids[0], name).text_at("error") == "other_archive"
    expect desk.choose(ids[1], name).text_at("error") == "unknown_description"
    expect desk.choose("nothing", name).text_at("error") == "unknown_item"

    renumbered = desk.deliver("matched", [entry("7", "a")])[0]
    expect desk.choose(ids[0], name).text_at("error") == "not_current"
    expect desk.choose(renumbered, name).text_at("corrections.0.reference") == "7"
  })
}

test "a restricted item's correction is shared only by naming each restriction" with scenarios {
  with_server(() => {
    desk = open_office()
    id = desk.deliver("new", [entry("1", "a")])[0]
    name = desk.describe(id, "Siyam")
    desk.restrict(id, "ceremony")
    expect desk.choose(id, name).text_at("error") == "restricted"
    list = created(desk.choose(id, name, ["ceremony"]))

    desk.restrict(id, "family")
    expect desk.send_list(list).text_at("error") == "restricted"
    expect desk.send_list(created(desk.choose(id, name, ["family", "ceremony"]))).status() == 200
  })
}

test "a volume's correction is shared only by naming its parts' restrictions too" with scenarios {
  with_server(() => {
    desk = open_office()
    volume = desk.deliver("new", [paged("V", "a", 1, 9)])[0]
    name = desk.describe(volume, "Siyam", 2)
    list = created(desk.choose(volume, name))
    _ = desk.deliver("matched", [paged("V/1", "b", 1, 4)])
    rescanned = desk.deliver("matched", [paged("V/1", "c", 1, 4)])[0]
    desk.restrict(rescanned, "ceremony")
    expect desk.choose(volume, name).text_at("error") == "restricted"
    expect desk.send_list(list).text_at("error") == "restricted"
    expect desk.send_list(created(desk.choose(volume, name, ["ceremony"]))).status() == 200
  })
}

test "a draft can't be sent once it's withdrawn, or its wording is" with scenarios {
  with_server(() => {
    desk = open_office()
    id = desk.deliver("new", [entry("1", "a")])[0]
    name = desk.describe(id, "Siyam")
    (first, second) = (created(desk.choose(id, name)), created(desk.choose(id, name)))
    expect desk.staff.post("/lists/{first}/withdraw", "").status() == 200
    expect desk.send_list(first).text_at("error") == "not_a_draft"
    expect desk.staff.delete("/items/{id}/descriptions/{name}").status() == 204
    expect desk.send_list(second).text_at("error") == "unknown_description"
  })
}
