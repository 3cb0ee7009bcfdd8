import server/scenarios { power_loss, start }
import ./office { add_account, created, signed_in, with_server }

const hash_of_abc = "ba7816bf8f01cfea414140de5dae2223b00361a396177a9cb410ff61f20015ad"

test "a scan is stored once under its hash, and survives a power loss" with scenarios {
  with_server(() => {
    admin = signed_in("admin")
    first = admin.with_header("content-type", "image/tiff").call_with_bytes("POST", "/scans", "abc")
    expect first.status() == 201 and first.text_at("sha256") == hash_of_abc
    again = admin.post("/scans", "abc", :text)
    expect again.status() == 200 and again.body == first.body
    expect admin.post("/scans", "", :text).status() == 400

    power_loss()
    start([])
    scan = admin.get("/scans/{hash_of_abc}")
    expect scan.body == "abc" and scan.header("content-type") == "image/tiff"
    expect admin.get("/scans/unknown").status() == 404
  })
}

test "knowing a scan's hash doesn't let a reader have it" with scenarios {
  with_server(() => {
    admin = signed_in("admin")
    _ = created(add_account(admin, "rae", "reader"))
    expect admin.post("/scans", "abc", :text).status() == 201
    expect signed_in("rae").get("/scans/{hash_of_abc}").status() == 403
  })
}
