// Scenes in which runs give descriptions other page numbers.
import json
import server/scenarios { kill, start }
import ./office { Office, add_archive, created, notes_in, paged, run, with_server }
import ./state { Entry }
import ./volume7 { Volume7, answered_split, open_volume7, send_split }

test "each part, its record and its corrections give its own pages" with scenarios {
  with_server(() => {
    Volume7 { library, desk, v, kwel, .. } = open_volume7()
    (a, b) = answered_split(desk, v, each("by_pages", "nothing"))
    list = created(desk.choose(b, kwel))
    expect desk.send_list(list).status() == 200
    if each(false, true) {
      kill()
      start([])
    }

    expect desk.notes(a) == "Title, Siyam Vol 7A:10-10, Note Vol 7A:98-100"
    expect desk.notes(b) == "Title, Note Vol 7B:1-3, Kwel Vol 7B:42-42"
    expect notes_in(library.reader.get("/catalog/{b}")) == desk.notes(b)
    expect desk.item(b).json_at("runs") == json.encode([run(v, 101, 200, 1)])
    expect desk.staff.get("/lists/{list}/csv").body.lines()[1] == "B,Vol 7B,42,42,name,,Kwel"
    expect desk.staff.get("/descriptions/{kwel}").json_at("pages")
      == `{"volume":"Vol 7","first":142,"last":142}`
  })
}

test "pages follow a later split, and so does wording that's added or reworded" with scenarios {
  with_server(() => {
    Volume7 { desk, v, .. } = open_volume7()
    (a, _) = answered_split(desk, v)
    halves = [desk.scanned("B1", "Vol 7B", 1, 40), desk.scanned("B2", "Vol 7B", 41, 100)]
    [b1, b2] = desk.deliver("matched", halves) else panic("two were sent")
    (on_a, on_b1, on_b2) = (desk.notes(a), "Title, Note Vol 7B:1-3", "Title, Kwel Vol 7B:42-42")
    expect desk.notes(b1) == on_b1 and desk.notes(b2) == on_b2

    late = desk.describe(v, "Late", 150)
    expect desk.notes(a) == on_a and desk.notes(b1) == on_b1
    expect desk.notes(b2) == "{on_b2}, Late Vol 7B:50-50"

    _ = desk.reword(v, late, "Moved", 20)
    expect desk.notes(a) == "{on_a}, Moved Vol 7A:20-20"
    expect desk.notes(b1) == on_b1 and desk.notes(b2) == on_b2
  })
}

test "a note that arrives in pieces is one range" with scenarios {
  with_server(() => {
    Volume7 { desk, v, .. } = open_volume7()
    (a, b) = answered_split(desk, v)
    bound = Entry { ..desk.scanned("C", "Box 3", 1, 200), former_references: ["A", "B"] }
    c = desk.deliver("doubtful", [bound])[0]
    desk.answer(c, [run(a, 1, 100, 1), run(b, 1, 100, 101)])
    expect desk.status(a) == "replaced" and desk.status(b) == "replaced"
    expect desk.notes(c) == "Title, Siyam Box 3:10-10, Note Box 3:98-103, Kwel Box 3:142-142"
  })
}

test "it's one range too if only one of its pieces comes by runs" with scenarios {
  with_server(() => {
    Volume7 { desk, v, .. } = open_volume7()
    (_, b) = send_split(desk)
    desk.answer(b, [run(v, 101, 200, 1)])
    front = desk.receive("matched", "F", "Vol 7", 1, 100)
    c = desk.receive("doubtful", "C", "Vol 7", 1, 202)
    expect desk.link_runs(c, [run(b, 1, 100, 103)], earlier: [front, b]).status() == 200
    expect desk.notes(c) == "Title, Siyam Vol 7:10-10, Note Vol 7:98-105, Kwel Vol 7:144-144"
  })
}

test "runs outrank the page numbers of a volume that has gained leaves" with scenarios {
  with_server(() => {
    Volume7 { desk, v, .. } = open_volume7()
    n = desk.receive("doubtful", "N", "Vol 7", 1, 204)
    desk.answer(n, [run(v, 1, 100, 3), run(v, 101, 200, 105)])
    expect desk.status(v) == "replaced"
    expect desk.notes(n) == "Title, Siyam Vol 7:12-12, Note Vol 7:100-107, Kwel Vol 7:146-146"

    p = desk.receive("matched", "P", "Vol 7", 145, 150)
    expect desk.item(p).json_at("continues") == json.encode([n])
    expect desk.notes(p) == "Title, Kwel Vol 7:146-146"
  })
}

test "they outrank another match that brings a name under its old number" with scenarios {
  with_server(() => {
    Volume7 { desk, v, .. } = open_volume7()
    x = desk.receive("matched", "X", "Vol 7", 140, 145)
    n = desk.receive("doubtful", "N", "Vol 7", 1, 204)
    expect desk.link_runs(n, [run(v, 1, 200, 5)], earlier: each([v, x], [x, v])).status() == 200
    expect desk.notes(n).contains("Kwel Vol 7:146-146")
  })
}

test "a name stays on its leaf in another archive, and under the volume's old name" with scenarios {
  with_server(() => {
    Volume7 { desk, v, kwel, .. } = open_volume7()
    museum = Office { ..desk, archive: add_archive(desk.staff, "Museum") }
    copied = museum.receive("new", "M", "Box 1", 1, 100)
    museum.answer(copied, [run(v, 101, 200, 1)], "nothing")
    renamed = Entry { ..museum.scanned("R", "Vol 7", 1, 100), former_references: ["M"] }
    _ = museum.deliver("matched", [renamed])
    rescanned = museum.deliver("matched", [paged("R", "b", 1, 100, "Vol 7")])[0]
    expect desk.notes(rescanned) == "Title, Note Vol 7:1-3, Kwel Vol 7:42-42"
    expect museum.choose(rescanned, kwel).int_at("corrections.0.pages.first") == 42
  })
}

test "a name keeps the pages that runs gave it where a later match can't be followed"
    with scenarios {
  with_server(() => {
    Volume7 { desk, v, .. } = open_volume7()
    (_, b) = answered_split(desk, v)
    w = desk.receive("new", "W", "Box 9", 1, 50)
    expect desk.link(w, [b], "wholly").status() == 200
    expect desk.notes(w) == "Title, Note Vol 7B:1-3, Kwel Vol 7B:42-42"

    // Those aren't known to be its pages, so they go along whatever the runs are.
    later = desk.receive("new", "L", "Box 10", 1, 5)
    desk.answer(later, [run(w, 11, 15, 1)])
    expect desk.notes(later) == desk.notes(w)
  })
}
