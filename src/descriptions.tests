import tasks
import server/scenarios
import ./office { Office, entry, open_office, paged, with_server }

test "wording is kept exactly as it's written, beside the archive's" with scenarios {
  with_server(() => {
    desk = open_office()
    id = desk.deliver("new", [entry("1", "a")])[0]
    first = desk.describe(id, "Sḵwx̱wú7mesh")
    second = desk.describe(id, "ʔaq̓am")
    expect desk.wording(id) == "Sḵwx̱wú7mesh,ʔaq̓am"
    expect desk.item(id).text_at("delivered.title") == "Archive's title"

    reworded = desk.staff.put("/items/{id}/descriptions/{first}", `{"kind":"title","text":"Ours"}`)
    expect reworded.text_at("rewords") == first
    expect desk.wording(id) == "Ours,ʔaq̓am"
    expect desk.staff.get("/descriptions/{first}").text_at("text") == "Sḵwx̱wú7mesh"
    expect not reworded.contains("has_losses_kept")

    expect desk.staff.delete("/items/{id}/descriptions/{second}").status() == 204
    expect desk.staff.delete("/items/{id}/descriptions/{second}").status() == 404
    expect desk.wording(id) == "Ours"
  })
}

test "a description's pages have to be among the item's" with scenarios {
  with_server(() => {
    desk = open_office()
    ids = desk.deliver("new", [paged("1", "a", 10, 20), entry("2", "b")])
    for page in 9..=21 {
      body = "\{\"kind\":\"note\",\"text\":\"x\",\"pages\":\{\"first\":{page},\"last\":{page}}}"
      status = desk.staff.post("/items/{ids[0]}/descriptions", body).status()
      expect status == if 10 <= page <= 20 { 201 } else { 400 }
      expect desk.staff.post("/items/{ids[1]}/descriptions", body).text_at("error") == "bad_pages"
    }
  })
}

test "when two people reword the same text at once, the second is refused" with scenarios {
  with_server(() => {
    desk = open_office()
    id = desk.deliver("new", [entry("1", "a")])[0]
    path = "/items/{id}/descriptions/{desk.describe(id, "Draft")}"
    replies = simulate(only: [], () => {
      tasks.map_index(2, i => desk.staff.put(path, "\{\"kind\":\"name\",\"text\":\"By {i}\"}"))
    })

    expect replies.map(reply => reply.status()).sorted() == [200, 404]
    expect desk.wording(id) == if replies[0].status() == 200 { "By 0" } else { "By 1" }
  })
}

// Splits off pages 1 to 50, 51 to 100 and 101 to 150.
fn Office.three_parts(self) -> List<Text> {
  @deliver("matched", [paged("P", "b", 1, 50), paged("Q", "c", 51, 100), paged("R", "d", 101, 150)])
}

test "rewording gives nothing to a part where staff removed or reworded the note" with scenarios {
  with_server(() => {
    desk = open_office()
    volume = desk.deliver("new", [paged("V", "a", 1, 200)])[0]
    desk.place(volume, desk.add_collection("Fishing"), 1)
    desk.restrict(volume, "family")
    var note = desk.describe(volume, "Privte")
    parts = desk.three_parts()
    desk.remove(parts[0], note)
    _ = desk.reword(parts[1], note, "Public")
    rescanned = desk.deliver("matched", [paged("P", "e", 1, 50)])[0]

    for text in ["Private", "Private note"] { note = desk.reword(volume, note, text) }
    expect parts.map(id => desk.wording(id)) == ["", "Public", "Private note"]
    expect desk.wording(rescanned) == ""
  })
}

test "a name that's moved away and back returns to a part, unless staff took it off"
    with scenarios {
  with_server(() => {
    desk = open_office()
    volume = desk.deliver("new", [paged("V", "a", 1, 200)])[0]
    var name = desk.describe(volume, "Siyam", 10)
    parts = desk.three_parts()
    is_removed = each(true, false)
    if is_removed { desk.remove(parts[0], name) }

    name = desk.reword(volume, name, "Siyam", 60)
    expect parts.map(id => desk.wording(id)) == ["", "Siyam", ""]
    _ = desk.reword(volume, name, "Siyam", 10)
    expect parts.map(id => desk.wording(id)) == [if is_removed { "" } else { "Siyam" }, "", ""]
  })
}

test "words that went from a joined item with its part's don't come back by its other half"
    with scenarios {
  with_server(() => {
    desk = open_office()
    volume = desk.deliver("new", [paged("V", "a", 1, 200)])[0]
    note = desk.describe(volume, "Privte")
    parts = desk.three_parts()
    before = desk.deliver("matched", [paged("PQ", "e", 1, 100)])[0]
    is_removed = each(true, false)
    if is_removed { desk.remove(parts[0], note) } else { _ = desk.reword(parts[0], note, "Public") }

    // This one is joined afterwards, so it has the note by way of the third part.
    after = desk.deliver("matched", [paged("PQR", "f", 1, 150)])[0]
    _ = desk.reword(volume, note, "Private")
    expect desk.wording(before) == if is_removed { "" } else { "Public" }
    expect desk.wording(after) == if is_removed { "Private" } else { "Private,Public" }
  })
}
