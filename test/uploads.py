#!/usr/bin/env python3
# An upload frees the copy that it replaces, perhaps just as a download is about to open that.
# Scenes don't come upon that moment, and the built server does about once in 500 uploads.
import os
from concurrent.futures import ThreadPoolExecutor

from office import open_office, send, start, upload

server = start()
try:
    open_office()
    contents = os.urandom(300_000)
    scan = upload(contents)

    def download_until(uploads):
        while not uploads.done():
            assert send("GET", f"/scans/{scan}", None, "text/plain") == contents

    with ThreadPoolExecutor(5) as pool:
        uploads = pool.submit(lambda: [upload(contents) for _ in range(1000)])
        list(pool.map(download_until, [uploads] * 4))
        assert set(uploads.result()) == {scan}
finally:
    server.kill()
    server.wait()
