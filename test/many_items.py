#!/usr/bin/env python3
# A reader's search that finds 300,000 items has to stay within a request's memory limit.
from office import MOST, call, deliver_to, entry, open_office, search, start, upload

VOLUMES = 300

server = start()
try:
    archive, fishing, rae = open_office()
    for number in range(VOLUMES):
        name = f"Vol {number}"
        scan = upload(name.encode())
        [volume] = deliver_to(archive, name, "new", [entry(name, scan, 1, 10 * MOST, name)])
        call("PUT", f"/items/{volume}/places/{fishing}", {"position": number})
        entries = [entry(f"{name}/{n}", scan, 10 * n + 1, 10 * n + 10, name) for n in range(MOST)]
        parts = deliver_to(archive, "split", "matched", entries)
        call("POST", f"/items/{parts[0]}/restrictions", {"restriction": "family"})

    assert search("agency")["total"] == VOLUMES * MOST
    assert search("agency", rae)["total"] == VOLUMES * (MOST - 1)
finally:
    server.kill()
    server.wait()
