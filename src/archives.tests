import server/scenarios { anonymous, kill, start }
import ./office { signed_in, with_server }

test "staff register an archive, and it survives a crash" with scenarios {
  with_server(() => {
    admin = signed_in("admin")
    expect anonymous().post("/archives", `{"name":"Mission"}`).status() == 401
    expect admin.post("/archives", `{"name":" "}`).status() == 400
    expect admin.post("/archives", `{"name":"Mission"}`).status() == 201

    kill()
    start([])
    expect admin.get("/archives").int_at("results.size") == 1
    expect admin.get("/archives").text_at("results.0.name") == "Mission"
  })
}
