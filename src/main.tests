// Tests of the whole server: faults, races, and searches over every route.
import json
import tasks
import server/access_test { Customer }
import server/request_search
import server/scenarios { Reply, anonymous }
import server/two_worlds
import ./office {
  Office, add_account, add_archive, created, entry, ids_in, open_library, open_office, paged,
  restricted, run, signed_in, with_server,
}

// This runs many times, each with a different crash, power loss or disk fault.
test "whatever fails, a split is saved whole or not at all, and a retry finishes it"
    with scenarios {
  set_time_limit(5m)
  with_server(() => {
    desk = open_office()
    volume = desk.deliver("new", [paged("V", "a", 1, 9)])[0]
    desk.restrict(volume, "ceremony")
    _ = desk.describe(volume, "Siyam")
    parts = [paged("V/1", "b", 1, 4), paged("V/2", "c", 5, 9)]
    reply = simulate(() => desk.send(parts))

    is_saved = desk.status(volume) == "replaced"
    if reply.end is :status(201) { expect is_saved }
    expect desk.item(volume).int_at("continued_by.size") == if is_saved { 2 } else { 0 }
    for id in desk.deliver(if is_saved { "unchanged" } else { "matched" }, parts) {
      expect desk.restrictions(id) == "ceremony" and desk.wording(id) == "Siyam"
    }
  })
}

test "work that's done while a delivery arrives ends up on the new item" with scenarios {
  set_time_limit(5m)
  with_server(() => {
    desk = open_office()
    first = desk.deliver("new", [entry("1", "a")])[0]
    replies = simulate(only: [], () => tasks.map_index(4, i => match i {
      0 => desk.staff.post("/items/{first}/restrictions", `{"restriction":"ceremony"}`)
      1 => desk.staff.post("/items/{first}/descriptions", `{"kind":"name","text":"Siyam"}`)
      else => desk.send([entry("2", "a")])
    }))

    renumbered = replies[2].text_at("entries.0.item")
    expect replies[3].text_at("entries.0.item") == renumbered
    expect desk.restrictions(renumbered) == "ceremony" and desk.wording(renumbered) == "Siyam"
  })
}

test "an item that's placed while a larger one arrives doesn't open it unasked" with scenarios {
  set_time_limit(5m)
  with_server(() => {
    desk = open_office()
    (letter, fishing) =
      (desk.deliver("new", [paged("L", "a", 1, 2)])[0], desk.add_collection("Fishing"))
    replies = simulate(only: [], () => tasks.map_index(2, i => match i {
      0 => desk.send([paged("V", "b", 1, 500)])
      else => desk.staff.put("/items/{letter}/places/{fishing}", `{"position":1}`)
    }))

    // The reply to the placing says which came first.
    was_placed_first = replies[1].text_at("status") == "current"
    expect replies[0].text_at("entries.0.outcome")
      == if was_placed_first { "doubtful" } else { "matched" }
  })
}

test "a search that's made during a split finds the whole or both parts" with scenarios {
  set_time_limit(5m)
  with_server(() => {
    library = open_library()
    volume = library.shelve([paged("RG10/7", "a", 1, 9)])
    replies = simulate(only: [], () => tasks.map_index(3, i => match i {
      0 => library.desk.send([paged("B-1", "b", 1, 4), paged("B-2", "c", 5, 9)])
      else => library.reader.get("/search?q=rg10")
    }))

    parts = [0, 1].map(i => replies[0].text_at("entries.{i}.item"))
    for reply in replies[1..] {
      found = ids_in(reply)
      expect (found == volume or found == parts) and reply.int_at("total") == found.size
    }

    expect ids_in(library.reader.get("/search?q=rg10")) == parts
  })
}

// Here a customer is an outside archive. This passes through each of the office's routes.
fn set_up_archive(name: Str) -> Customer {
  staff = signed_in("admin")
  for contents in ["a", "b", "c", "d"] { _ = staff.post("/scans", "{name} {contents}", :text) }
  desk = Office { staff, archive: add_archive(staff, "{name} archive") }
  volume = desk.deliver("new", [paged("{name} V", "{name} a", 1, 9)])[0]
  fishing = desk.add_collection("{name} fishing")
  desk.place(volume, fishing, 1)
  desk.restrict(volume, "ceremony")
  wording = desk.describe(volume, "{name} name", 2)
  half = desk.deliver("matched", [paged("{name} V/1", "{name} b", 1, 4)])[0]
  rest = desk.deliver("doubtful", [paged("{name} V/2", "{name} c", 4, 10)])[0]
  expect desk.link(rest, [volume]).status() == 200
  _ = desk.deliver("doubtful", [entry("{name} V/2", "{name} a")])
  expect desk.lift(rest, "ceremony").status() == 200
  expect desk.send_list(created(desk.choose(half, wording, ["ceremony"]))).status() == 200
  _ = created(desk.choose(half, wording, ["ceremony"]))

  joined = desk.deliver("new", [paged("{name} bound", "{name} d", 1, 10, "Box 1")])[0]
  series = json.object().put("title", "{name} series").put("parent", fishing).finish()
  expect staff.put("/collections/{desk.add_collection("{name} series")}", series).status() == 200

  _ = created(add_account(staff, "{name}-staff", "staff"))
  _ = desk.add_reader("{name}-reader", ["ceremony"])
  password = "{name} password"
  change = json.object().put("old_password", password).put("password", password).finish()
  expect desk.add_archivist(name).put("/me/password", change).status() == 200
  spare = created(add_account(staff, "{name}-spare", "archive", desk.archive))
  desk.answer(joined, [run(half, 1, 4, 1), run(rest, 5, 10, 5)], "nothing")
  Customer {
    people: [signed_in(name)],
    staff: [staff],
    staff_only: [
      "/accounts/*", "/archives/*", "/catalog/*", "/collections/*", "/deliveries/*",
      "/descriptions/*", "/items/*", "/lists/*", "/questions", "/scans/*", "/search",
    ],
    leavers: [
      (
        signed_in("{name}-spare"),
        staff.new_request("PUT", "/accounts/{spare}/disabled", `{"disabled":true}`),
      ),
    ],
  }
}

test "no route shows an archive the office's work, or another archive's lists" with scenarios {
  set_time_limit(10m)
  access_test.run(with_server, set_up_archive)
}

// This fails if a generated request breaks a rule in state.stet, causes a panic or gets a 500.
test "no sequence of requests breaks a rule" (seed: request_search.Seed) with scenarios {
  set_time_limit(30m)
  request_search.run(with_server, seed, set_up_archive)
}

// These run in two worlds, and fail if an outsider can tell them apart by any route.
test "an archive can't tell that there's wording or a draft that it wasn't sent" with scenarios {
  set_time_limit(5m)
  two_worlds.run(with_server, worlds => {
    desk = open_office()
    mia = desk.add_archivist("mia")
    id = desk.deliver("new", [entry("1", "a")])[0]
    expect desk.send_list(created(desk.choose(id, desk.describe(id, "Shared")))).status() == 200
    _ = worlds.secretly(owner: desk.staff, outsiders: [mia, anonymous()], () => {
      desk.choose(id, desk.describe(id, "Ours alone"))
    })

    expect Office { ..desk, staff: mia }.link(id, [id]).status() == 403
  })
}

test "a reader can't tell that a restricted item is in a collection" with scenarios {
  set_time_limit(5m)
  two_worlds.run(with_server, worlds => {
    desk = open_office()
    (rae, fishing) = (desk.add_reader("rae", ["family"]), desk.add_collection("Fishing"))
    ids = desk.deliver("new", [entry("1", "a"), entry("2", "b")])
    desk.place(ids[0], fishing, 1)
    desk.restrict(ids[1], "ceremony")
    _ = worlds.secretly(owner: desk.staff, outsiders: [rae], () => {
      desk.staff.put("/items/{ids[1]}/places/{fishing}", `{"position":2}`)
    })

    posing = Office { ..desk, staff: rae }
    expect posing.link(ids[0], [ids[1]]).status() == 403
      and posing.lift(ids[1], "ceremony").status() == 403
    worlds.also_get(["/collections/{fishing}/items?limit=1", "/search?q=title&limit=1"])
  })
}

test "a reader's search doesn't show that a restricted item has a name" with scenarios {
  set_time_limit(5m)
  two_worlds.run(with_server, worlds => {
    library = open_library()
    ids = library.shelve([entry("1", "a"), restricted(entry("2", "b"), "family"), entry("3", "c")])
    for id in [ids[0], ids[2]] { _ = library.desk.describe(id, "Siyam") }
    _ = worlds.secretly(owner: library.desk.staff, outsiders: [library.reader], () => {
      library.desk.staff.post("/items/{ids[1]}/descriptions", `{"kind":"name","text":"Siyam Kwel"}`)
    })

    expect Office { ..library.desk, staff: library.reader }.link(ids[2], [ids[1]]).status() == 403
    worlds.also_get(["/search?q=kwel", "/search?q=siyam&limit=1", "/search?q=siyam&limit=2"])
  })
}
