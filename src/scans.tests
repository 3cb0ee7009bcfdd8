import json
import tasks
import server/scenarios { kill, power_loss, read_file, remove_file, start, stored_rows, write_file }
import ./office { add_account, created, hash_of, open_library, paged, signed_in, with_server }

const hash_of_abc = "ba7816bf8f01cfea414140de5dae2223b00361a396177a9cb410ff61f20015ad"

test "a scan is stored once under its hash, and survives a power loss" with scenarios {
  with_server(() => {
    admin = signed_in("admin")
    first = admin.with_header("content-type", "image/tiff").call_with_bytes("POST", "/scans", "abc")
    expect first.status() == 201 and first.text_at("sha256") == hash_of_abc
    again = admin.post("/scans", "abc", :text)
    expect again.status() == 200 and again.body == first.body
    expect admin.post("/scans", "", :text).status() == 400

    power_loss()
    start([])
    scan = admin.get("/scans/{hash_of_abc}")
    expect scan.body == "abc" and scan.header("content-type") == "image/tiff"
    expect admin.get("/scans/unknown").status() == 404
  })
}

test "knowing a scan's hash doesn't let a reader have it" with scenarios {
  with_server(() => {
    admin = signed_in("admin")
    _ = created(add_account(admin, "rae", "reader"))
    expect admin.post("/scans", "abc", :text).status() == 201
    expect signed_in("rae").get("/scans/{hash_of_abc}").status() == 403
  })
}

type Damage = cut_short | deleted | overwritten

// Damages a stored scan while the server is stopped.
fn damage(contents: Str, how: Damage) {
  kill()
  row = stored_rows("scans").first_where(each => each.key == hash_of(contents))
    else panic("it has been uploaded")
  path = "data/blobs/{json.parse(row.value).at("file").at("blob").at("blob$").text()}"
  match how {
    :cut_short => write_file(path, contents[..contents.size / 300])
    :deleted => remove_file(path)
    :overwritten => write_file(path, "#".repeat(100) + contents[100..])
  }

  start([])
}

test "uploading a good copy mends a damaged scan" with scenarios {
  with_server(() => {
    library = open_library()
    (staff, original) = (library.desk.staff, "0123456789".repeat(30_000))
    expect staff.post("/scans", original, :text).status() == 201
    id = library.shelve([paged("V", original, 1, 200, "Vol 7")])[0]
    damage(original, each(Damage.all))

    expect staff.post("/scans", original, :text).status() == 200
    expect library.reader.get("/catalog/{id}/scan").body == original
    kill()
    start([])
    expect library.reader.get("/catalog/{id}/scan").body == original
  })
}

type Sheet = letter | map

// An upload may have an idempotency key, which is the same each time for one file.
type Step = upload(Sheet, Bool) | damage(Sheet, Damage) | lose_power

fn Sheet.contents(self) -> Text { @name.repeat(100) }

test "whatever has happened on the disk, an upload that's accepted can be read back" (
  steps: [Step; 8],
) with scenarios {
  with_server(() => {
    staff = signed_in("admin")
    var held = Set<Sheet>()
    for step in steps {
      match step {
        :upload(sheet, has_key) => {
          sender = if has_key { staff.with_header("idempotency-key", sheet.name) } else { staff }
          expect sender.post("/scans", sheet.contents(), :text).status() is 200 | 201
          held.add(sheet)
        }
        :damage(sheet, how) => if held.swap_remove(sheet) { damage(sheet.contents(), how) }
        :lose_power => {
          power_loss()
          start([])
        }
      }

      for sheet in held {
        expect staff.get("/scans/{hash_of(sheet.contents())}").body == sheet.contents()
      }
    }
  })
}

test "a scan can be read while it's uploaded again" with scenarios {
  set_time_limit(5m)
  with_server(() => {
    staff = signed_in("admin")
    expect staff.post("/scans", "abc", :text).status() == 201
    replies = simulate(only: [], () => tasks.map_index(5, i => match i {
      0 | 1 => staff.post("/scans", "abc", :text)
      else => staff.get("/scans/{hash_of_abc}")
    }))

    expect replies.all(reply => reply.status() == 200)
    for reply in replies[2..] + [staff.get("/scans/{hash_of_abc}")] { expect reply.body == "abc" }
  })
}

test "whatever fails while a scan is uploaded again, a good copy is left" with scenarios {
  set_time_limit(5m)
  with_server(() => {
    staff = signed_in("admin")
    expect staff.post("/scans", "abc", :text).status() == 201
    _ = simulate(() => staff.post("/scans", "abc", :text))
    expect staff.get("/scans/{hash_of_abc}").body == "abc"
  })
}
