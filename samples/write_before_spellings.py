# Wrote before-spellings/, the saved data that src/upgrade.tests opens. It's only here to show what
# that holds: give it a build that only ignored ASCII capitals in names (commit 9033d7b), and a new folder.
import json
import os
import subprocess
import sys
import time
import urllib.request

program, folder = sys.argv[1:]
PORT = os.environ.get("PORT", "8080")
headers = {}


def call(method, path, body=None):
    is_scan = isinstance(body, bytes)
    request = urllib.request.Request(
        f"http://127.0.0.1:{PORT}{path}",
        body if is_scan else json.dumps(body or {}).encode(),
        {**headers, "Content-Type": "text/plain" if is_scan else "application/json"},
        method=method,
    )
    return json.loads(urllib.request.urlopen(request).read() or "null")


# Each entry is a reference, a first and last page, and its scan's text.
def deliver(volume, *entries):
    lines = [
        {
            "reference": reference,
            "title": "Register",
            "scan": call("POST", "/scans", scan.encode())["sha256"],
            "pages": {"volume": volume, "first": first, "last": last},
        }
        for reference, first, last, scan in entries
    ]
    receipts = call("POST", f"/archives/{archive}/deliveries", {"label": "Box", "entries": lines})["entries"]
    return [each["item"] for each in receipts]


settings = {"ADMIN_NAME": "admin", "ADMIN_PASSWORD": "admin password", "DATA": folder, "PORT": PORT}
server = subprocess.Popen([program], env=settings)
try:
    time.sleep(2)
    token = call("POST", "/login", {"name": "admin", "password": "admin password"})["token"]
    headers["Authorization"] = f"Bearer {token}"
    archive = call("POST", "/archives", {"name": "Mission"})["id"]
    collection = call("POST", "/collections", {"title": "Registers"})["id"]

    # V and its extract X were taken for two volumes, so X was open.
    [v] = deliver("Côte 7", ("V", 1, 200, "V"))
    [x] = deliver("Co\u0302te 7", ("X", 40, 45, "X"))
    call("POST", f"/items/{v}/restrictions", {"restriction": "health"})

    # W2 was matched to W as a renaming, and two parts of it have come since.
    [w] = deliver("Côte 8", ("W", 1, 200, "W"))
    for text, page in [("Siyam", 10), ("Kwel", 142)]:
        call("POST", f"/items/{w}/descriptions", {"kind": "name", "text": text, "pages": {"first": page, "last": page}})
    deliver("CÔTE 8", ("W2", 1, 200, "W"))
    deliver("CÔTE 8", ("P", 1, 50, "P"), ("Q", 101, 200, "Q"))

    for item in [v, x, w]:
        call("PUT", f"/items/{item}/places/{collection}", {"position": 1})
finally:
    server.terminate()
    server.wait()
