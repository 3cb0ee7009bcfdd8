import server/scenarios
import ./office { add_account, add_archive, created, signed_in, try_login, with_server }

test "only an admin adds accounts, and only staff do the office's work" with scenarios {
  with_server(() => {
    admin = signed_in("admin")
    mission = add_archive(admin, "Mission")
    _ = created(add_account(admin, "sam", "staff"))
    _ = created(add_account(admin, "rae", "reader"))
    _ = created(add_account(admin, "mia", "archive", mission))

    for name in ["sam", "rae", "mia"] {
      client = signed_in(name)
      expect add_account(client, "eve", "staff").status() == 403
      expect client.get("/accounts").status() == 403
      expect client.get("/archives").status() == if name == "sam" { 200 } else { 403 }
    }

    accounts = admin.get("/accounts")
    expect accounts.int_at("results.size") == 4
    for kind in ["admin", "staff", "reader", "archive"] {
      expect accounts.contains("\"kind\":\"{kind}\"")
    }
  })
}

test "an account that makes no sense is refused" with scenarios {
  with_server(() => {
    admin = signed_in("admin")
    expect add_account(admin, "mia", "archive").status() == 400
    expect add_account(admin, "mia", "archive", "nowhere").status() == 400
    expect add_account(admin, "mia", "staff", add_archive(admin, "Mission")).status() == 400
    expect add_account(admin, "mia", "admin").status() == 400
    expect add_account(admin, "admin", "staff").status() == 409
  })
}

test "only a reader can be given clearances" with scenarios {
  with_server(() => {
    admin = signed_in("admin")
    rae = created(add_account(admin, "rae", "reader"))
    mia = created(add_account(admin, "mia", "archive", add_archive(admin, "Mission")))
    body = `{"clearances":["ceremony"]}`
    expect admin.put("/accounts/{mia}/clearances", body).status() == 404
    expect signed_in("rae").put("/accounts/{rae}/clearances", body).status() == 403
    expect admin.put("/accounts/{rae}/clearances", body).status() == 204
    expect admin.get("/accounts").contains(`"clearances":["ceremony"]`)
  })
}

test "a disabled account is shut out until it's enabled" with scenarios {
  with_server(() => {
    admin = signed_in("admin")
    id = created(add_account(admin, "sam", "staff"))
    sam = signed_in("sam")
    expect admin.put("/accounts/{id}/disabled", `{"disabled":true}`).status() == 204
    expect sam.get("/archives").status() == 401
    expect try_login("sam", "sam password").status() == 403
    expect admin.put("/accounts/{id}/disabled", `{"disabled":false}`).status() == 204
    expect signed_in("sam").get("/archives").status() == 200
  })
}

test "a password is changed by its owner, or reset by an admin" with scenarios {
  with_server(() => {
    admin = signed_in("admin")
    id = created(add_account(admin, "sam", "staff"))
    change = `{"old_password":"sam password","password":"cedar and salmon"}`
    expect signed_in("sam").put("/me/password", change).status() == 200
    expect try_login("sam", "sam password").status() == 401
    expect try_login("sam", "cedar and salmon").status() == 200
    expect admin.put("/accounts/{id}/password", `{"password":"sam password"}`).status() == 204
    expect try_login("sam", "sam password").status() == 200
  })
}
