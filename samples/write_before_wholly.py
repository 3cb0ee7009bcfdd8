# Wrote before-wholly/, the saved data that src/upgrade.tests opens. It's only here to show what
# that holds: give it a build from before links recorded `wholly` (commit 55ec9df), and a new folder.
import json
import os
import subprocess
import sys
import time
import urllib.request

program, folder = sys.argv[1:]
PORT = os.environ.get("PORT", "8080")
headers = {}


def call(method, path, body=None):
    is_scan = isinstance(body, bytes)
    request = urllib.request.Request(
        f"http://127.0.0.1:{PORT}{path}",
        body if is_scan else json.dumps(body or {}).encode(),
        {**headers, "Content-Type": "text/plain" if is_scan else "application/json"},
        method=method,
    )
    return json.load(urllib.request.urlopen(request))


# Each entry is a reference, its scan's text, a volume, and a first and last page.
def deliver(outcome, *entries):
    lines = [
        {
            "reference": reference,
            "title": "Register",
            "scan": call("POST", "/scans", scan.encode())["sha256"],
            "pages": {"volume": volume, "first": first, "last": last},
        }
        for reference, scan, volume, first, last in entries
    ]
    receipts = call("POST", f"/archives/{archive}/deliveries", {"label": "Box", "entries": lines})["entries"]
    assert {each["outcome"] for each in receipts} == {outcome}, receipts
    return [each["item"] for each in receipts]


# Returns a volume that's placed, restricted and described, and the id of its second name.
def register(name):
    [item] = deliver("new", (name, name, f"Vol {name}", 1, 200))
    call("PUT", f"/items/{item}/places/{collection}", {"position": 1})
    call("POST", f"/items/{item}/restrictions", {"restriction": "family"})
    for text, page in [("Siyam", 10), ("Kwel", 142)]:
        wording = {"kind": "name", "text": text, "pages": {"first": page, "last": page}}
        description = call("POST", f"/items/{item}/descriptions", wording)["id"]
    return item, description


settings = {"ADMIN_NAME": "admin", "ADMIN_PASSWORD": "admin password", "DATA": folder, "PORT": PORT}
server = subprocess.Popen([program], env=settings)
try:
    time.sleep(2)
    token = call("POST", "/login", {"name": "admin", "password": "admin password"})["token"]
    headers["Authorization"] = f"Bearer {token}"
    archive = call("POST", "/archives", {"name": "Mission"})["id"]
    collection = call("POST", "/collections", {"title": "Registers"})["id"]

    # A is renamed by a delivery, and has a list that was sent and a draft.
    _, kwel = register("A")
    [renamed] = deliver("matched", ("A renamed", "A", "Box A", 1, 200))
    choices = {"choices": [{"item": renamed, "description": kwel, "despite": ["family"]}]}
    sent, _ = [call("POST", f"/archives/{archive}/lists", choices)["id"] for _ in range(2)]
    call("POST", f"/lists/{sent}/send")

    # B is renamed and then split, which in that build put both names on both parts.
    register("B")
    deliver("matched", ("B renamed", "B", "Box B", 1, 200))
    first, _ = deliver("matched", ("B first", "B1", "Box B", 1, 100), ("B second", "B2", "Box B", 101, 200))
    call("POST", f"/items/{first}/lifts", {"restriction": "family", "reason": "Agreed"})

    # Staff match C and D with `wholly`. C keeps its page numbers, and D doesn't.
    for name, last in [("C", 200), ("D", 150)]:
        item, _ = register(name)
        [later] = deliver("new", (f"{name} renamed", f"{name} again", f"Box {name}", 1, last))
        call("POST", f"/items/{later}/continues", {"earlier": [item], "replacing": "wholly"})
finally:
    server.terminate()
    server.wait()
