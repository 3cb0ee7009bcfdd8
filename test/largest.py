#!/usr/bin/env python3
# Sends the largest deliveries and lists through the built server, and kills it to see that they're
# on the disk.
import functools
import hashlib
import json
import os

from office import MOST, call, deliver_to, entry, open_office, read_as, search, send, start, upload


def parts(prefix, scan_of, volume="Vol 1", **more):
    return [entry(f"{prefix}/{n}", scan_of(n), 10 * n + 1, 10 * n + 10, volume, **more) for n in range(MOST)]


def add_names(item):
    names = []
    for n in range(MOST):
        wording = {"kind": "name", "text": f"Name {n}", "pages": {"first": 10 * n + 1, "last": 10 * n + 1}}
        names.append(call("POST", f"/items/{item}/descriptions", wording)["id"])
    return names


server = start()
try:
    archive, fishing, rae = open_office()
    deliver = functools.partial(deliver_to, archive)
    large = os.urandom(64 << 20)
    whole = upload(large)
    assert whole == hashlib.sha256(large).hexdigest()
    scans = [upload(b"part %d" % n) for n in range(MOST)]

    [volume] = deliver("a volume", "new", [entry("V", whole, 1, 10 * MOST, restrictions=["medical"])])
    call("PUT", f"/items/{volume}/places/{fishing}", {"position": 1})
    names = add_names(volume)

    # The worst case for matching is when every item shares one file.
    deliver("split within its file", "matched", parts("A", lambda n: whole))
    deliver("renumbered", "matched", parts("B", lambda n: whole))
    items = deliver("volume renamed", "matched", parts("C", lambda n: whole, "Vol 2"))
    assert read_as(rae, f"/catalog/{items[0]}/scan") == large
    rescanned = parts("C", lambda n: scans[n], "Vol 2", description="x" * 16_000)
    items = deliver("rescanned, in a body of 16 MB", "matched", rescanned)
    assert deliver("sent again", "unchanged", rescanned) == items
    assert search("X" * 200, rae)["total"] == MOST and search("x" * 199 + "y", rae)["total"] == 0

    choices = [{"item": item, "description": name, "despite": ["medical"]} for item, name in zip(items, names)]
    sent = call("POST", f"/archives/{archive}/lists", {"choices": choices})["id"]
    call("POST", f"/lists/{sent}/send")
    call("POST", f"/items/{volume}/restrictions", {"restriction": "ceremony"})

    server.kill()
    server.wait()
    server = start()
    assert send("GET", f"/scans/{whole}", None, "text/plain") == large
    assert len(send("GET", f"/lists/{sent}/csv", None, "text/plain").splitlines()) == MOST + 1
    listed, cursor = [], ""
    while cursor is not None:
        page = call("GET", f"/collections/{fishing}/items?limit=200&from={cursor}")
        listed, cursor = listed + page["results"], page["next"]
    assert [record["id"] for record in listed] == items
    for n, record in enumerate(listed):
        assert [each["text"] for each in record["descriptions"]] == [f"Name {n}"]
        assert record["restrictions"] == ["medical", "ceremony"]

    rejoined = entry("W", upload(b"bound again"), 1, 10 * MOST, "Vol 2")
    [bound] = deliver("combined", "matched", [rejoined])
    assert len(call("GET", f"/items/{bound}")["descriptions"]) == MOST

    # With a new name for the volume and the pages shifted, each entry resembles a thousand items.
    shifted = [entry(f"D/{n}", whole, 10 * n + 2, 10 * n + 11, "Vol 3") for n in range(MOST)]
    doubtful = deliver("all in doubt", "doubtful", shifted)
    assert call("GET", "/questions")["results"][0]["item"] == doubtful[0]
    answered = call("POST", f"/items/{doubtful[0]}/continues", {"earlier": [bound], "replacing": "nothing"})
    assert answered["restrictions"] == ["medical", "ceremony"]

    # The second half of this split has to look at each part of the first.
    deliver("a longer volume", "new", [entry("L", upload(b"long"), 1, 2 * MOST, "Vol 4")])
    for half in range(2):
        numbers = range(half * MOST + 1, (half + 1) * MOST + 1)
        halves = [entry(f"L/{n}", upload(b"page %d" % n), n, n, "Vol 4") for n in numbers]
        deliver("half of it, by the page", "matched", halves)

    # A volume is renamed before it's split. Once its parts have been renamed, joined and split again,
    # each has thousands of earlier versions that its description might have come by.
    [register] = deliver("a register", "new", [entry("R", upload(b"register"), 1, 10 * MOST, "Vol 5")])
    call("PUT", f"/items/{register}/places/{fishing}", {"position": 0})
    names = add_names(register)
    deliver("renamed whole", "matched", [entry("S", upload(b"register"), 1, 10 * MOST, "Box 5")])
    leaves = [upload(b"leaf %d" % n) for n in range(2 * MOST)]
    deliver("split under its new name", "matched", parts("T", lambda n: leaves[n], "Box 5"))
    deliver("each part renamed", "matched", parts("U", lambda n: leaves[n], "Box 6"))
    deliver("joined", "matched", [entry("X", upload(b"joined"), 1, 10 * MOST, "Box 6")])
    items = deliver("split again", "matched", parts("Y", lambda n: leaves[MOST + n], "Box 6"))

    wording = {"kind": "name", "text": "Moved", "pages": {"first": 2, "last": 2}}
    names[0] = call("PUT", f"/items/{register}/descriptions/{names[0]}", wording)["id"]
    choices = [{"item": item, "description": name} for item, name in zip(items, names)]
    drafted = call("POST", f"/archives/{archive}/lists", {"choices": choices})["corrections"]
    assert {each["pages"]["volume"] for each in drafted} == {"Box 6"}
    for path in [f"/collections/{fishing}/items?limit=200", f"/archives/{archive}/items?limit=200&reference=Y/"]:
        for record in call("GET", path)["results"]:
            assert [each["pages"]["volume"] for each in record["descriptions"]] == ["Box 6"]

    assert len(json.loads(read_as(rae, f"/collections/{fishing}/items?limit=200"))["results"]) == 200

    # Each of the renamed parts is asked whether a reader may search through it.
    assert search("U/", rae)["total"] == MOST

    # A match that's made late has to restrict each of the item's later versions.
    scraps = [upload(b"scrap %d" % n) for n in range(100)]
    entries = [entry(f"Z/{n}", scan, n + 1, n + 1, "Scraps", restrictions=[f"family {n % 2}"]) for n, scan in enumerate(scraps)]
    earlier = deliver("scraps", "new", entries)
    [album] = deliver("an album", "new", [entry("Album", upload(b"album"), 1, 10 * MOST, "Vol 9")])
    items = deliver("the album, split", "matched", parts("Album", lambda n: upload(b"photo %d" % n), "Vol 9"))
    call("POST", f"/items/{album}/continues", {"earlier": earlier})
    assert call("GET", f"/items/{items[-1]}")["restrictions"] == ["family 0", "family 1"]

    # Staff work on a volume that's still current, though it has thousands of parts.
    files = [upload(b"twenty leaves %d" % n) for n in range(5 * MOST // 20)]
    entries = [entry(f"Loose/{n}", files[n // 20], n + 1, n + 1, "Loose") for n in range(MOST)]
    earlier = deliver("loose leaves", "new", entries)
    [ledger] = deliver("a ledger", "new", [entry("Ledger", upload(b"ledger"), 1, 10 * MOST, "Vol 10")])
    names = add_names(ledger)
    for batch in range(4):
        numbers = range(batch * MOST + 1, (batch + 1) * MOST + 1)
        entries = [entry(f"Ledger/{n}", files[(MOST + n - 1) // 20], n, n, "Vol 10") for n in numbers]
        items = deliver("some of it, by the page", "matched", entries)

    choices = [{"item": ledger, "description": name} for name in names]
    sent = call("POST", f"/archives/{archive}/lists", {"choices": choices})["id"]
    assert len(call("POST", f"/lists/{sent}/send")["corrections"]) == MOST
    call("POST", f"/items/{earlier[-1]}/restrictions", {"restriction": "family"})
    call("POST", f"/items/{ledger}/continues", {"earlier": earlier})
    assert call("GET", f"/items/{items[-1]}")["restrictions"] == ["family"]

    # Each of the ledger's parts may now show any of a thousand loose leaves.
    title = call("POST", f"/items/{ledger}/descriptions", {"kind": "title", "text": "Ledger"})["id"]
    choices = [{"item": item, "description": title, "despite": ["family"]} for item in items]
    call("POST", f"/archives/{archive}/lists", {"choices": choices})

    # Every item has this title, so a reader's search has to work out the guards of all that are placed.
    call("PUT", f"/items/{ledger}/places/{fishing}", {"position": 3})
    assert search("agency", rae)["total"] == MOST
    assert search("agency")["total"] == 9 * MOST + 2
    assert search("ledger/")["total"] == 4 * MOST
finally:
    server.kill()
    server.wait()
