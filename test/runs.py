#!/usr/bin/env python3
# Sends the largest answers with runs through the built server, and corrects and undoes them.
import functools
import json

from office import MOST, call, deliver_to, entry, open_office, read_as, search, send, start, upload

RUNS = 100  # in one answer


def answer(item, runs, **more):
    given = [dict(zip(["earlier", "first", "last", "at"], run)) for run in runs]
    earlier = list(dict.fromkeys(run[0] for run in runs))
    return call("POST", f"/items/{item}/continues", {"earlier": earlier, "runs": given, **more})


def names_on(record):
    return sorted((each["text"], each["pages"]["first"]) for each in record["descriptions"])


def register(name, last):
    [item] = deliver(name, "new", [entry(name, upload(name.encode()), 1, last, name)])
    call("PUT", f"/items/{item}/places/{fishing}", {"position": 1})
    names = []
    for n in range(MOST):
        wording = {"kind": "name", "text": f"Name {n}", "pages": {"first": 10 * n + 1, "last": 10 * n + 1}}
        names.append(call("POST", f"/items/{item}/descriptions", wording)["id"])
    return item, names


server = start()
try:
    archive, fishing, rae = open_office()
    deliver = functools.partial(deliver_to, archive)
    scans = [upload(b"part %d" % n) for n in range(2 * MOST)]

    # A volume comes back in a thousand parts, each numbered from page 1.
    volume, names = register("Vol 1", 10 * MOST)
    [extract] = deliver("an extract", "matched", [entry("X", upload(b"extract"), 15, 25)])
    parts = deliver("split", "new", [entry(f"A/{n}", scans[n], 1, 10, f"Part {n}") for n in range(MOST)])
    for n, part in enumerate(parts):
        assert names_on(answer(part, [(volume, 10 * n + 1, 10 * n + 10, 1)])) == [(f"Name {n}", 1)]
    call("POST", f"/items/{extract}/restrictions", {"restriction": "family"})
    listed = json.loads(read_as(rae, f"/collections/{fishing}/items?limit=200"))["results"]
    assert [record["id"] for record in listed] == parts[:1] + parts[3:202]
    assert search("name", rae)["total"] == MOST - 2
    choices = [{"item": item, "description": name, "despite": ["family"]} for item, name in zip(parts, names)]
    drafted = call("POST", f"/archives/{archive}/lists", {"choices": choices})["corrections"]
    assert {each["pages"]["first"] for each in drafted} == {1}

    # Another gains a leaf before each hundred pages, and is split. Then its match is corrected, so
    # that the hundreds are in the other order.
    volume, names = register("Vol 2", 10 * MOST)
    [shifted] = deliver("shifted", "doubtful", [entry("N", upload(b"shifted"), 1, 101 * RUNS, "Vol 2")])
    in_order = [(volume, 100 * n + 1, 100 * n + 100, 101 * n + 2) for n in range(RUNS)]
    answer(shifted, in_order)
    firsts = [101 * (n // 10) + 10 * (n % 10) + 2 for n in range(MOST)]
    entries = [entry(f"B/{n}", scans[MOST + n], first, first + 9, "Vol 2") for n, first in enumerate(firsts)]
    parts = deliver("split again", "matched", entries)
    assert names_on(call("GET", f"/items/{parts[-1]}")) == [(f"Name {MOST - 1}", firsts[-1])]

    answer(shifted, [(volume, 100 * n + 1, 100 * n + 100, 101 * (RUNS - 1 - n) + 2) for n in range(RUNS)])
    assert names_on(call("GET", f"/items/{parts[-1]}")) == [("Name 9", firsts[-1])]
    call("POST", f"/items/{parts[0]}/restrictions", {"restriction": "family"})
    moved = [names[10 * (RUNS - 1 - n // 10) + n % 10] for n in range(MOST)]
    choices = [{"item": item, "description": name} for item, name in zip(parts[1:], moved[1:])]
    drafted = call("POST", f"/archives/{archive}/lists", {"choices": choices})["corrections"]
    assert [each["pages"]["first"] for each in drafted] == firsts[1:]

    # A hundred of those parts are bound together, and the first match is undone.
    [bound] = deliver("bound", "new", [entry("C", upload(b"bound"), 1, 10 * RUNS, "Box 3")])
    record = answer(bound, [(parts[n], firsts[n], firsts[n] + 9, 10 * n + 1) for n in range(RUNS)])
    assert len(record["runs"]) == RUNS and record["restrictions"] == ["family"]
    assert sorted(first for _, first in names_on(record)) == list(range(1, 10 * RUNS, 10))
    send("DELETE", f"/items/{shifted}/continues/{volume}", None, "application/json", statuses=[204])
    assert call("GET", f"/items/{shifted}")["runs"] == []

    # It's made again with the first runs, and each part has just the name that it had then.
    answer(shifted, in_order)
    for n, part in enumerate(parts):
        assert names_on(call("GET", f"/items/{part}")) == [(f"Name {n}", firsts[n])]
finally:
    server.kill()
    server.wait()
