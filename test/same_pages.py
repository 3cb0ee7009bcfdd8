#!/usr/bin/env python3
# The worst case for guards is a delivery whose items all have the same pages, and are restricted.
import functools

from office import MOST, call, deliver_to, entry, open_office, read_as, search, start, upload

server = start()
try:
    archive, fishing, rae = open_office()
    deliver = functools.partial(deliver_to, archive)
    copied = upload(b"copied")
    entries = [entry(f"Copy/{n}", copied, 1, 10, "Vol 11", restrictions=["medical"]) for n in range(MOST)]
    items = deliver("copies", "new", entries)
    for item in items:
        call("PUT", f"/items/{item}/places/{fishing}", {"position": 2})
    assert read_as(rae, f"/catalog/{items[0]}/scan") == b"copied"
    listed = call("GET", f"/archives/{archive}/items?limit=200&reference=Copy/")["results"]
    assert {len(each["guarded_by"]) for each in listed} == {MOST - 1}
    lift = {"restriction": "medical", "guard": items[1], "reason": "Agreed"}
    assert len(call("POST", f"/items/{items[0]}/lifts", lift)["guarded_by"]) == MOST - 2
    names = [call("POST", f"/items/{item}/descriptions", {"kind": "title", "text": "Copy"})["id"] for item in items]
    choices = [{"item": item, "description": name, "despite": ["medical"]} for item, name in zip(items, names)]
    sent = call("POST", f"/archives/{archive}/lists", {"choices": choices})["id"]
    call("POST", f"/lists/{sent}/send")
    assert search("copy", rae)["total"] == MOST
finally:
    server.kill()
    server.wait()
