// These tests run the real server on a simulated network, disk and clock.
import server/scenarios { TestClient, anonymous, as_user, kill, start }

fn with_server(scene: fn()) {
  scenarios.run(main, settings: ["ADMIN_NAME=admin", "ADMIN_PASSWORD=admin password"], scene)
}

fn log_in(name: Str) -> TestClient {
  as_user(name)
    .with_login(anonymous().post("/login", "name={name}&password={name}+password", :form))
}

test "staff register an archive, and it survives a crash" with scenarios {
  with_server(() => {
    admin = log_in("admin")
    expect anonymous().post("/archives", `{"name":"Mission"}`).status() == 401
    expect admin.post("/archives", `{"name":" "}`).status() == 400
    expect admin.post("/archives", `{"name":"Mission"}`).status() == 201

    kill()
    start([])
    expect admin.get("/archives").int_at("results.size") == 1
    expect admin.get("/archives").text_at("results.0.name") == "Mission"
  })
}
