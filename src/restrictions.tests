import server/scenarios
import ./office { entry, open_office, with_server }
import ./state { Entry }

test "an item has the archive's restrictions and ours, until staff lift them" with scenarios {
  with_server(() => {
    desk = open_office()
    id = desk.deliver("new", [Entry { ..entry("1", "a"), restrictions: ["medical"] }])[0]
    for _ in 0..2 { desk.restrict(id, "ceremony") }
    expect desk.restrictions(id) == "ceremony,medical"

    lifted = desk.lift(id, "medical")
    expect lifted.text_at("lifts.0.reason") == "The family agreed"
    expect desk.restrictions(id) == "ceremony"
    expect desk.lift(id, "medical").status() == 409
    expect desk.lift("nothing", "medical").status() == 404
    expect desk.staff.post("/items/{id}/lifts", `{"restriction":"ceremony"}`).status() == 400
  })
}
