// Scenes in which staff correct a match by giving runs for it, or undo it and then give them.
import json
import tasks
import server/scenarios { kill, start }
import ./office { created, notes_in, paged, restricted, run, with_server }
import ./volume7 { Volume7, open_volume7, send_split }

test "a corrected match gives the right descriptions, and keeps what staff did" with scenarios {
  with_server(() => {
    Volume7 { library, desk, v, title, .. } = open_volume7()
    desk.restrict(v, "family")
    (a, b) = send_split(desk)
    for id in [b, a] {
      expect desk.link(id, [v]).status() == 200 and desk.wording(id) == "Title,Siyam,Note,Kwel"
    }

    expect desk.lift(b, "family").status() == 200
    desk.remove(b, title)
    _ = desk.describe(b, "Ours", 5)

    desk.answer(b, [run(v, 1, 100, 1)])
    expect desk.restrictions(b) == "family"
    expect desk.notes(b) == "Siyam Vol 7B:10-10, Note Vol 7B:98-100, Ours Vol 7B:5-5"

    desk.answer(b, [run(v, 101, 200, 1)])
    expect desk.notes(b) == "Note Vol 7B:1-3, Ours Vol 7B:5-5, Kwel Vol 7B:42-42"
    expect desk.item(b).json_at("runs") == json.encode([run(v, 101, 200, 1)])
    expect desk.status(v) == "replaced"

    desk.answer(a, [run(v, 1, 50, 1)])
    expect desk.status(v) == "current" and desk.arranged(library.collection) == [v, b, a]
    expect desk.link(a, [v]).text_at("error") == "already_linked"
    expect desk.link_runs(a, [run(v, 1, 100, 1)], earlier: [v, v]).status() == 409
  })
}

test "correcting a match reaches later versions, apart from what staff took off them"
    with scenarios {
  with_server(() => {
    Volume7 { desk, v, title, kwel, .. } = open_volume7()
    (_, b) = send_split(desk)
    expect desk.link(b, [v]).status() == 200
    halves = [desk.scanned("B1", "Vol 7B", 1, 40), desk.scanned("B2", "Vol 7B", 41, 100)]
    [b1, b2] = desk.deliver("matched", halves) else panic("two were sent")
    _ = desk.reword(b1, title, "Our title")
    is_removed = each(false, true)
    if is_removed { desk.remove(b2, kwel) }

    desk.answer(b, [run(v, 1, 100, 1)])
    expect desk.notes(b1) == "Our title, Siyam Vol 7B:10-10"
    expect desk.notes(b2) == "Title, Note Vol 7B:98-100"

    desk.answer(b, [run(v, 101, 200, 1)])
    expect desk.notes(b1) == "Our title, Note Vol 7B:1-3"
    expect desk.notes(b2) == if is_removed { "Title" } else { "Title, Kwel Vol 7B:42-42" }
  })
}

test "a delivery's match can be corrected, and what came by another match stays" with scenarios {
  with_server(() => {
    Volume7 { desk, v, .. } = open_volume7()
    x = desk.receive("matched", "X", "Vol 7", 140, 145)
    desk.answer(x, [run(v, 8, 13, 140)])
    expect desk.notes(x) == "Title, Siyam Vol 7:142-142"

    c = desk.receive("new", "C", "Box 3", 1, 26)
    desk.answer(c, [run(v, 1, 20, 1), run(x, 140, 145, 21)])
    desk.answer(c, [run(v, 131, 150, 1)])
    expect desk.notes(c) == "Title, Siyam Box 3:23-23, Kwel Box 3:12-12"
  })
}

test "correcting a match moves no place, takes no restriction away, and works guards out again"
    with scenarios {
  with_server(() => {
    Volume7 { library, desk, v, .. } = open_volume7()
    x = desk.receive("matched", "X", "Vol 7", 140, 145)
    (a, b) = send_split(desk)
    for id in [a, b] { expect desk.link(id, [v]).status() == 200 }
    desk.restrict(x, "health")
    expect desk.staff.delete("/items/{b}/places/{library.collection}").status() == 204
    expect library.is_closed(a)

    desk.answer(a, [run(v, 1, 100, 1)])
    expect library.is_open(a)
    desk.answer(b, [run(v, 101, 200, 1)])
    expect desk.restrictions(b) == "health" and desk.item(b).int_at("places.size") == 0
    desk.answer(b, [run(v, 1, 100, 1)])
    expect desk.restrictions(b) == "health"
  })
}

test "whatever is done while a match is corrected ends up on the right pages" with scenarios {
  set_time_limit(5m)
  with_server(() => {
    Volume7 { desk, v, .. } = open_volume7()
    (_, b) = send_split(desk)
    expect desk.link(b, [v]).status() == 200
    rescan = desk.scanned("B", "Vol 7B", 1, 60)
    replies = simulate(only: [], () => tasks.map_index(4, i => match i {
      0 => desk.link_runs(b, [run(v, 101, 200, 1)])
      1 => desk.link_runs(b, [run(v, 141, 200, 1)])
      2 => desk.send([rescan])
      else => desk.staff.post(
        "/items/{v}/descriptions",
        `{"kind":"name","text":"Late","pages":{"first":150,"last":150}}`,
      )
    }))

    expect replies.map(reply => reply.status()) == [200, 200, 201, 201]
    shift = desk.item(b).int_at("runs.0.first") - 1
    for id in [b, replies[2].text_at("entries.0.item")] {
      notes = desk.notes(id)
      expect notes.contains("Late Vol 7B:{150 - shift}-") and not notes.contains("Siyam")
      expect notes.contains("Note") == (shift == 100)
    }
  })
}

test "undoing runs leaves no name behind when the item is then replaced" with scenarios {
  with_server(() => {
    Volume7 { desk, v, .. } = open_volume7()
    n = desk.receive("doubtful", "N", "Vol 7", 1, 204)
    desk.answer(n, [run(v, 1, 200, 5)])
    front = desk.receive("matched", "P", "Vol 7", 1, 144)
    desk.unlink(n, v)

    back = desk.receive("doubtful", "Q", "Vol 7", 145, 204)
    expect desk.link(back, [n]).status() == 200 and desk.status(n) == "replaced"
    expect desk.wording(front) == "Title,Siyam,Note,Kwel" and desk.wording(back) == "Title"
  })
}

test "a joined item isn't opened when a correction gives it a guard's pages" with scenarios {
  with_server(() => {
    Volume7 { library, desk, v, .. } = open_volume7()
    guard = desk.deliver("doubtful", [restricted(paged("G", "b", 191, 210, "Vol 7"), "health")])[0]
    expect desk.link(guard, []).status() == 200
    opened = desk.receive("matched", "P", "Vol 7", 201, 210)
    expect desk.lift(opened, "health").status() == 200

    (_, b) = send_split(desk)
    desk.answer(b, [run(v, 1, 100, 1)])
    c = desk.receive("new", "C", "Box 3", 1, 110)
    desk.answer(c, [run(b, 1, 100, 1), run(opened, 201, 210, 101)])
    expect library.is_open(c)

    // The guard is an earlier version of the joined item, so it can't guard that.
    desk.answer(b, [run(v, 101, 200, 1)])
    expect library.is_closed(c)
  })
}

// ## Undoing a match, and answering again

test "a name leaves the wrong part when a slip is undone and the right runs are given"
    with scenarios {
  with_server(() => {
    Volume7 { library, desk, v, kwel, .. } = open_volume7()
    x = desk.receive("matched", "X", "Vol 7", 140, 145)
    (a, b) = send_split(desk)
    desk.answer(a, [run(v, 101, 200, 1)])
    draft = created(desk.choose(a, kwel))
    desk.unlink(a, v)
    desk.answer(a, [run(v, 1, 100, 1)])
    desk.answer(b, [run(v, 101, 200, 1)])
    desk.restrict(x, "health")

    expect desk.status(v) == "replaced"
    expect desk.notes(a) == "Title, Note Vol 7A:98-100, Siyam Vol 7A:10-10"
    expect notes_in(library.reader.get("/catalog/{a}")) == desk.notes(a)
    expect desk.notes(b) == "Title, Note Vol 7B:1-3, Kwel Vol 7B:42-42" and library.is_closed(b)
    refusal = desk.choose(a, kwel)
    expect refusal.status() == 409 and refusal.text_at("error") == "unknown_description"
    expect desk.staff.get("/lists/{draft}").json_at("corrections.0.pages")
      == `{"volume":"Vol 7A","first":42,"last":42}`
  })
}

test "runs settle what an undone match without runs left, even after a restart" with scenarios {
  with_server(() => {
    Volume7 { desk, v, .. } = open_volume7()
    (a, _) = send_split(desk)
    expect desk.link(a, [v]).status() == 200
    desk.unlink(a, v)
    expect desk.wording(a) == "Title,Siyam,Note,Kwel"

    kill()
    start([])
    desk.answer(a, [run(v, 1, 100, 1)])
    expect desk.notes(a) == "Title, Siyam Vol 7A:10-10, Note Vol 7A:98-100"
  })
}

test "runs settle what an undone match left on later versions" with scenarios {
  with_server(() => {
    Volume7 { desk, v, .. } = open_volume7()
    (a, _) = send_split(desk)
    desk.answer(a, [run(v, 101, 200, 1)])
    halves = [desk.scanned("A1", "Vol 7A", 1, 50), desk.scanned("A2", "Vol 7A", 51, 100)]
    [a1, a2] = desk.deliver("matched", halves) else panic("two were sent")
    desk.unlink(a, v)
    desk.answer(a, [run(v, 1, 100, 1)])
    expect desk.notes(a1) == "Title, Siyam Vol 7A:10-10"
    expect desk.notes(a2) == "Title, Note Vol 7A:98-100"
  })
}

test "runs for an undone match keep what staff did, and take old wording off" with scenarios {
  with_server(() => {
    Volume7 { desk, v, title, .. } = open_volume7()
    (a, _) = send_split(desk)
    expect desk.link(a, [v]).status() == 200
    desk.remove(a, title)
    desk.unlink(a, v)
    _ = desk.describe(a, "Ours", 5)
    _ = desk.reword(v, desk.item(v).text_at("descriptions.1.id"), "Si:yam", 10)
    desk.answer(a, [run(v, 1, 100, 1)])
    expect desk.notes(a) == "Note Vol 7A:98-100, Ours Vol 7A:5-5, Si:yam Vol 7A:10-10"
  })
}

test "a name that a part gained by an undo goes when the runs are given again" with scenarios {
  with_server(() => {
    Volume7 { desk, v, .. } = open_volume7()
    n = desk.receive("doubtful", "N", "Vol 7", 1, 204)
    given = [run(v, 1, 100, 3), run(v, 101, 200, 105)]
    desk.answer(n, given)
    parts = [desk.scanned("P", "Vol 7", 141, 144), desk.scanned("Q", "Vol 7", 145, 150)]
    [p, q] = desk.deliver("matched", parts) else panic("two were sent")
    desk.unlink(n, v)
    desk.answer(n, given)
    expect desk.notes(p) == "Title" and desk.notes(q) == "Title, Kwel Vol 7:146-146"
  })
}

test "another item's strays stay, and an answer without runs takes nothing off" with scenarios {
  with_server(() => {
    Volume7 { desk, v, .. } = open_volume7()
    w = desk.receive("new", "W", "Vol 8", 1, 200)
    _ = desk.describe(w, "Other", 20)
    (a, b) = send_split(desk)
    desk.answer(a, [run(w, 1, 100, 1)])
    desk.unlink(a, w)
    desk.answer(a, [run(v, 1, 100, 1)])
    expect desk.notes(a) == "Other Vol 8:20-20, Title, Siyam Vol 7A:10-10, Note Vol 7A:98-100"

    desk.answer(b, [run(v, 101, 200, 1)])
    desk.unlink(b, v)
    expect desk.notes(b) == "Title, Note Vol 7:98-103, Kwel Vol 7:142-142"
    expect desk.link(b, [v]).status() == 200
    expect desk.notes(b) == "Title, Note Vol 7:98-103, Kwel Vol 7:142-142, Siyam Vol 7:10-10"
  })
}

test "runs take a stray off a part whose whole no longer has that wording" with scenarios {
  with_server(() => {
    Volume7 { desk, v, kwel, .. } = open_volume7()
    n = desk.receive("doubtful", "N", "Vol 7", 1, 204)
    desk.answer(n, [run(v, 1, 200, 5)])
    q = desk.receive("matched", "Q", "Vol 7", 145, 150)
    desk.unlink(n, v)
    _ = desk.reword(n, kwel, "Kw'el", 146)
    _ = desk.reword(v, kwel, "Kwell", 142)
    desk.answer(n, [run(v, 1, 200, 5)])
    expect desk.notes(q) == "Title, Kw'el Vol 7:146-146"
  })
}

test "runs bring no stray from another match, nor what staff took off" with scenarios {
  with_server(() => {
    Volume7 { desk, v, title, .. } = open_volume7()
    x = desk.receive("matched", "X", "Vol 7", 60, 65)
    (a, _) = send_split(desk)
    desk.answer(a, [run(v, 101, 200, 1)])
    part = desk.receive("matched", "A2", "Vol 7A", 51, 100)
    desk.remove(part, title)
    desk.unlink(a, v)
    expect desk.link_runs(part, [run(v, 51, 100, 51)], earlier: [v, x]).status() == 200
    expect desk.notes(part) == "Note Vol 7A:98-100"
  })
}
