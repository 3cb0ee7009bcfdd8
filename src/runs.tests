// Scenes in which staff give runs.
import server/scenarios
import ./office { entry, run, with_server }
import ./volume7 { Volume7, open_volume7, send_split }

test "runs replace the volume once they cover it, and divide its descriptions" with scenarios {
  with_server(() => {
    Volume7 { desk, v, .. } = open_volume7()
    (a, b) = send_split(desk)
    replacing = each("by_pages", "nothing")
    desk.answer(b, [run(v, 101, 200, 1)], replacing)
    expect desk.status(v) == "current"
    desk.answer(a, [run(v, 1, 100, 1)], replacing)
    expect desk.status(v) == if replacing == "nothing" { "current" } else { "replaced" }
    expect desk.wording(a) == "Title,Siyam,Note" and desk.wording(b) == "Title,Note,Kwel"
  })
}

test "an item shows the runs that lead to it, until the match is undone" with scenarios {
  with_server(() => {
    Volume7 { desk, v, .. } = open_volume7()
    (_, b) = send_split(desk)
    desk.answer(b, [run(v, 101, 150, 51), run(v, 151, 200, 1)])
    expect desk.item(b).json_at("runs") == json.encode([run(v, 151, 200, 1), run(v, 101, 150, 51)])
    expect desk.item(v).json_at("runs") == "[]"

    desk.unlink(b, v)
    expect desk.item(b).json_at("runs") == "[]" and desk.wording(b) == "Title,Note,Kwel"
  })
}

test "runs that can't be true are refused, and nothing is saved" with scenarios {
  with_server(() => {
    Volume7 { desk, v, .. } = open_volume7()
    unnumbered = desk.deliver("new", [entry("U", "b")])[0]
    (_, b) = send_split(desk)
    (most, least) = (Int.max_value(), Int.min_value())
    for reply in [
      desk.link_runs(b, [run(v, 102, 201, 1)]),
      desk.link_runs(b, [run(v, 101, 200, 2)]),
      desk.link_runs(b, [run(v, 1, 10, 1), run(v, 10, 19, 11)]),
      desk.link_runs(b, [run(v, 1, 10, 1), run(v, 21, 30, 10)]),
      desk.link_runs(b, [run(v, 101, 200, 1)], "wholly"),
      desk.link_runs(b, [run(v, 101, 200, 1)], earlier: []),
      desk.link_runs(b, [run(unnumbered, 1, 10, 1)]),
      desk.link_runs(b, [run(v, 0, 10, 1)]),
      desk.link_runs(b, [run(v, 1, 10, 0)]),
      desk.link_runs(b, [run(v, 10, 9, 1)]),
      desk.link_runs(b, [run(v, least, most, 1)]),
      desk.link_runs(b, [run(v, 1, 10, most)]),
      desk.link_runs(desk.deliver("new", [entry("W", "c")])[0], [run(v, 1, 1, 1)]),
    ] {
      expect reply.status() == 400 and reply.text_at("error") == "bad_pages"
    }

    expect desk.link_runs(b, [run("nothing", 1, 10, 1)]).text_at("error") == "unknown_item"
    expect desk.status(b) == "waiting" and desk.item(v).int_at("continued_by.size") == 0
  })
}

test "an answer may have 100 runs, and no more" with scenarios {
  with_server(() => {
    Volume7 { desk, v, .. } = open_volume7()
    n = desk.receive("doubtful", "N", "Vol 7", 1, 204)
    leaves = List.filled_by(101, i => run(v, i + 1, i + 1, 2 * i + 1))
    expect desk.link_runs(n, leaves).status() == 400
    expect desk.link_runs(n, leaves[..100]).int_at("runs.size") == 100
  })
}
