#!/usr/bin/env python3
# Replaces a restricted volume that guards a thousand extracts, and then a thousand restricted letters.
import functools

from office import MOST, call, deliver_to, entry, open_office, search, start, upload


def lift(item):
    call("POST", f"/items/{item}/lifts", {"restriction": "family", "reason": "Agreed"})


def guards_on(item):
    return [each["item"] for each in call("GET", f"/items/{item}")["guarded_by"]]


server = start()
try:
    archive, fishing, rae = open_office()
    deliver = functools.partial(deliver_to, archive)
    scans = [upload(b"scan %d" % n) for n in range(3 * MOST)]

    # A delivery has room for the volume and 999 extracts.
    def extracts(name, volume):
        return [entry(f"{name}/{n}", scans[n], 10 * n + 1, 10 * n + 10, volume) for n in range(MOST - 1)]

    whole = entry("V", upload(b"volume"), 1, 20 * MOST, "Côte 1", restrictions=["family"])
    volume, *items = deliver("a volume and its extracts", "new", [whole] + extracts("X", "Côte 1"))
    for item in items:
        call("PUT", f"/items/{item}/places/{fishing}", {"position": 1})
    [front] = deliver("its front", "doubtful", [entry("P", upload(b"front"), 1, 10 * MOST, "CÔTE 1")])
    call("POST", f"/items/{front}/continues", {"earlier": [volume]})
    lift(front)
    deliver("the rest", "matched", [entry("Q", upload(b"rest"), 10 * MOST + 1, 20 * MOST, "CÔTE 1")])
    items = deliver("the extracts, renamed", "matched", extracts("Y", "Box 1"))
    assert guards_on(items[-1]) == [volume] and search("y/", rae)["total"] == 0
    lift(volume)
    assert search("y/", rae)["total"] == MOST - 1

    # The letters come back in halves, and staff open the first, so the last delivery has to look at what each guards.
    def letters(name, scan_of, first, last, **more):
        return [entry(f"{name}/{n}", scan_of(n), 10 * n + first, 10 * n + last, "Vol 2", **more) for n in range(MOST)]

    bound = upload(b"bound")
    deliver("letters", "new", letters("L", lambda n: bound, 1, 10, restrictions=["family"]))
    for item in deliver("first halves", "matched", letters("A", lambda n: scans[MOST + n], 1, 5)):
        lift(item)
    items = deliver("second halves", "matched", letters("B", lambda n: scans[2 * MOST + n], 6, 10))
    assert guards_on(items[-1]) == []
finally:
    server.kill()
    server.wait()
