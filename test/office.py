# Helpers for the scripts here. The program's path is in PROGRAM, and a free port in PORT.
import http.client
import json
import os
import socket
import subprocess
import time
import urllib.parse

PORT = int(os.environ["PORT"])
ADMIN = {"name": "admin", "password": "a long password"}
MOST = 1000  # entries in a delivery, and choices in a list
headers = {}


def start():
    settings = {"ADMIN_NAME": ADMIN["name"], "ADMIN_PASSWORD": ADMIN["password"]}
    server = subprocess.Popen([os.environ["PROGRAM"]], env={**os.environ, **settings})
    while server.poll() is None:
        try:
            socket.create_connection(("127.0.0.1", PORT)).close()
            return server
        except ConnectionRefusedError:
            time.sleep(0.05)
    raise AssertionError("the server didn't start")


def send(method, path, body, content_type, caller=headers, statuses=(200, 201)):
    connection = http.client.HTTPConnection("127.0.0.1", PORT, timeout=120)
    began = time.monotonic()
    connection.request(method, path, body, {**caller, "Content-Type": content_type})
    response = connection.getresponse()
    reply = response.read()
    connection.close()
    if time.monotonic() - began > 0.1:
        print(f"{time.monotonic() - began:.2f} s: {method} {path}", flush=True)
    assert response.status in statuses, (method, path, response.status, reply[:300])
    return reply


def call(method, path, body=None):
    return json.loads(send(method, path, body and json.dumps(body), "application/json"))


def read_as(token, path):
    return send("GET", path, None, "text/plain", {"Authorization": "Bearer " + token})


# Returns the first page of a search, which staff make unless a reader's token is given.
def search(typed, token=None):
    path = f"/search?limit=200&q={urllib.parse.quote(typed)}"
    return json.loads(read_as(token, path)) if token else call("GET", path)


def upload(contents):
    return json.loads(send("POST", "/scans", contents, "image/tiff"))["sha256"]


def entry(reference, scan, first, last, volume="Vol 1", **more):
    pages = {"volume": volume, "first": first, "last": last}
    return {"reference": reference, "title": "Agency letters", "scan": scan, "pages": pages, **more}


def deliver_to(archive, label, outcome, entries):
    print(label, flush=True)
    reply = call("POST", f"/archives/{archive}/deliveries", {"label": label, "entries": entries})
    assert {each["outcome"] for each in reply["entries"]} == {outcome}, reply["entries"][:3]
    return [each["item"] for each in reply["entries"]]


# Signs in, and returns an archive, a collection and the token of a reader who is cleared for "medical".
def open_office():
    headers["Authorization"] = "Bearer " + call("POST", "/login", ADMIN)["token"]
    archive = call("POST", "/archives", {"name": "Mission"})["id"]
    fishing = call("POST", "/collections", {"title": "Fishing"})["id"]
    login = {"name": "rae", "password": "a long password"}
    account = call("POST", "/accounts", {**login, "kind": "reader"})["id"]
    send("PUT", f"/accounts/{account}/clearances", '{"clearances": ["medical"]}', "application/json", statuses=[204])
    return archive, fishing, call("POST", "/login", login)["token"]
