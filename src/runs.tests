// Scenes in which staff give runs.
import server/scenarios
import ./office { entry, paged, run, with_server }
import ./volume7 { Volume7, open_volume7, send_split }

test "runs replace the volume once they cover it, and divide its descriptions" with scenarios {
  with_server(() => {
    Volume7 { desk, v, .. } = open_volume7()
    (a, b) = send_split(desk)
    replacing = each("by_pages", "nothing")
    desk.answer(b, [run(v, 101, 200, 1)], replacing)
    expect desk.status(v) == "current"
    desk.answer(a, [run(v, 1, 100, 1)], replacing)
    expect desk.status(v) == if replacing == "nothing" { "current" } else { "replaced" }
    expect desk.wording(a) == "Title,Siyam,Note" and desk.wording(b) == "Title,Note,Kwel"
  })
}

test "an item shows the runs that lead to it, until the match is undone" with scenarios {
  with_server(() => {
    Volume7 { desk, v, .. } = open_volume7()
    (_, b) = send_split(desk)
    desk.answer(b, [run(v, 101, 150, 51), run(v, 151, 200, 1)])
    expect desk.item(b).json_at("runs") == json.encode([run(v, 151, 200, 1), run(v, 101, 150, 51)])
    expect desk.item(v).json_at("runs") == "[]"

    desk.unlink(b, v)
    expect desk.item(b).json_at("runs") == "[]" and desk.wording(b) == "Title,Note,Kwel"
  })
}

test "runs that can't be true are refused, and nothing is saved" with scenarios {
  with_server(() => {
    Volume7 { desk, v, .. } = open_volume7()
    unnumbered = desk.deliver("new", [entry("U", "b")])[0]
    (_, b) = send_split(desk)
    (most, least) = (Int.max_value(), Int.min_value())
    for reply in [
      desk.link_runs(b, [run(v, 102, 201, 1)]),
      desk.link_runs(b, [run(v, 101, 200, 2)]),
      desk.link_runs(b, [run(v, 1, 10, 1), run(v, 10, 19, 11)]),
      desk.link_runs(b, [run(v, 1, 10, 1), run(v, 21, 30, 10)]),
      desk.link_runs(b, [run(v, 101, 200, 1)], "wholly"),
      desk.link_runs(b, [run(v, 101, 200, 1)], earlier: []),
      desk.link_runs(b, [run(unnumbered, 1, 10, 1)]),
      desk.link_runs(b, [run(v, 0, 10, 1)]),
      desk.link_runs(b, [run(v, 1, 10, 0)]),
      desk.link_runs(b, [run(v, 10, 9, 1)]),
      desk.link_runs(b, [run(v, least, most, 1)]),
      desk.link_runs(b, [run(v, 1, 10, most)]),
      desk.link_runs(desk.deliver("new", [entry("W", "c")])[0], [run(v, 1, 1, 1)]),
    ] {
      expect reply.status() == 400 and reply.text_at("error") == "bad_pages"
    }

    expect desk.link_runs(b, [run("nothing", 1, 10, 1)]).text_at("error") == "unknown_item"
    expect desk.status(b) == "waiting" and desk.item(v).int_at("continued_by.size") == 0
  })
}

test "an answer may have 100 runs, and no more" with scenarios {
  with_server(() => {
    Volume7 { desk, v, .. } = open_volume7()
    n = desk.receive("doubtful", "N", "Vol 7", 1, 204)
    leaves = List.filled_by(101, i => run(v, i + 1, i + 1, 2 * i + 1))
    expect desk.link_runs(n, leaves).status() == 400
    expect desk.link_runs(n, leaves[..100]).int_at("runs.size") == 100
  })
}

test "parts stand where the whole did, in the order of their lowest old page" with scenarios {
  with_server(() => {
    Volume7 { library, desk, v, .. } = open_volume7()
    after = library.shelve([entry("Next", "b")])[0]
    (a, b) = send_split(desk)
    desk.answer(b, [run(v, 151, 200, 1), run(v, 51, 100, 51)])
    desk.answer(a, [run(v, 101, 150, 1), run(v, 1, 50, 51)])
    expect desk.arranged(library.collection) == [a, b, after]

    halves = [desk.scanned("A1", "Vol 7A", 1, 60), desk.scanned("A2", "Vol 7A", 61, 100)]
    parts = desk.deliver("matched", halves) + [b]
    expect desk.arranged(library.collection) == parts + [after]

    // It's the same if the whole is placed afterwards.
    other = desk.add_collection("Baptisms")
    desk.place(v, other, 1)
    expect desk.arranged(other) == parts
  })
}

test "a late match places an item's later versions by their old pages" with scenarios {
  with_server(() => {
    Volume7 { library, desk, v, .. } = open_volume7()
    unmatched = desk.receive("new", "U", "Box 1", 1, 200)
    parts =
      desk.deliver("new", [paged("B", "b", 1, 100, "Box 2"), paged("A", "c", 1, 100, "Box 3")])
    desk.answer(parts[0], [run(unmatched, 101, 200, 1)])
    desk.answer(parts[1], [run(unmatched, 1, 100, 1)])
    expect desk.link(unmatched, [v]).status() == 200
    expect desk.arranged(library.collection) == parts.reversed()
  })
}
