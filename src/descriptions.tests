import tasks
import server/scenarios
import ./office { entry, open_office, paged, with_server }

test "wording is kept exactly as it's written, beside the archive's" with scenarios {
  with_server(() => {
    desk = open_office()
    id = desk.deliver("new", [entry("1", "a")])[0]
    first = desk.describe(id, "Sḵwx̱wú7mesh")
    second = desk.describe(id, "ʔaq̓am")
    expect desk.wording(id) == "Sḵwx̱wú7mesh,ʔaq̓am"
    expect desk.item(id).text_at("delivered.title") == "Archive's title"

    reworded = desk.staff.put("/items/{id}/descriptions/{first}", `{"kind":"title","text":"Ours"}`)
    expect reworded.text_at("rewords") == first
    expect desk.wording(id) == "Ours,ʔaq̓am"
    expect desk.staff.get("/descriptions/{first}").text_at("text") == "Sḵwx̱wú7mesh"

    expect desk.staff.delete("/items/{id}/descriptions/{second}").status() == 204
    expect desk.staff.delete("/items/{id}/descriptions/{second}").status() == 404
    expect desk.wording(id) == "Ours"
  })
}

test "a description's pages have to be among the item's" with scenarios {
  with_server(() => {
    desk = open_office()
    ids = desk.deliver("new", [paged("1", "a", 10, 20), entry("2", "b")])
    for page in 9..=21 {
      body = "\{\"kind\":\"note\",\"text\":\"x\",\"pages\":\{\"first\":{page},\"last\":{page}}}"
      status = desk.staff.post("/items/{ids[0]}/descriptions", body).status()
      expect status == if 10 <= page <= 20 { 201 } else { 400 }
      expect desk.staff.post("/items/{ids[1]}/descriptions", body).text_at("error") == "bad_pages"
    }
  })
}

test "when two people reword the same text at once, the second is refused" with scenarios {
  with_server(() => {
    desk = open_office()
    id = desk.deliver("new", [entry("1", "a")])[0]
    path = "/items/{id}/descriptions/{desk.describe(id, "Draft")}"
    replies = simulate(only: [], () => {
      tasks.map_index(2, i => desk.staff.put(path, "\{\"kind\":\"name\",\"text\":\"By {i}\"}"))
    })

    expect replies.map(reply => reply.status()).sorted() == [200, 404]
    expect desk.wording(id) == if replies[0].status() == 200 { "By 0" } else { "By 1" }
  })
}
