# Wrote before-guards/, the saved data that src/upgrade.tests opens. It's only here to show what
# that holds: give it a build from before guards and losses were kept (commit c947398), and a new folder.
import json
import os
import subprocess
import sys
import time
import urllib.request

program, folder = sys.argv[1:]
PORT = os.environ.get("PORT", "8080")
headers = {}


def call(method, path, body=None):
    is_scan = isinstance(body, bytes)
    request = urllib.request.Request(
        f"http://127.0.0.1:{PORT}{path}",
        body if is_scan else json.dumps(body or {}).encode(),
        {**headers, "Content-Type": "text/plain" if is_scan else "application/json"},
        method=method,
    )
    return json.loads(urllib.request.urlopen(request).read() or "null")


# Each entry is a reference, which is also its scan's text, and a first and last page.
def deliver(volume, *entries):
    lines = [
        {
            "reference": reference,
            "title": "Register",
            "scan": call("POST", "/scans", reference.encode())["sha256"],
            "pages": {"volume": volume, "first": first, "last": last},
        }
        for reference, first, last in entries
    ]
    receipts = call("POST", f"/archives/{archive}/deliveries", {"label": "Box", "entries": lines})["entries"]
    return [each["item"] for each in receipts]


settings = {"ADMIN_NAME": "admin", "ADMIN_PASSWORD": "admin password", "DATA": folder, "PORT": PORT}
server = subprocess.Popen([program], env=settings)
try:
    time.sleep(2)
    token = call("POST", "/login", {"name": "admin", "password": "admin password"})["token"]
    headers["Authorization"] = f"Bearer {token}"
    archive = call("POST", "/archives", {"name": "Mission"})["id"]
    collection = call("POST", "/collections", {"title": "Registers"})["id"]

    # W's note was removed from P and reworded on Q. R still has it.
    [w] = deliver("Vol 8", ("W", 1, 200))
    note = call("POST", f"/items/{w}/descriptions", {"kind": "note", "text": "Privte"})["id"]
    p, q, _ = deliver("Vol 8", ("P", 1, 50), ("Q", 51, 100), ("R", 101, 150))
    call("DELETE", f"/items/{p}/descriptions/{note}")
    call("PUT", f"/items/{q}/descriptions/{note}", {"kind": "note", "text": "Public"})

    # V came with its extracts X and Y. X is restricted, and in that build V was open all the same.
    v, x, y = deliver("Vol 7", ("V", 1, 200), ("X", 40, 45), ("Y", 100, 110))
    for item in [v, x, y]:
        call("PUT", f"/items/{item}/places/{collection}", {"position": 1})
    for label in ["health", "family"]:
        call("POST", f"/items/{x}/restrictions", {"restriction": label})
    call("POST", f"/items/{x}/lifts", {"restriction": "family", "reason": "Agreed"})
finally:
    server.terminate()
    server.wait()
