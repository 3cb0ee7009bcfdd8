// The files that archives send. Each is stored once, under the hash of its bytes.
import error
import json { Json }
import server/attachments
import server/http { Request, Staff }
import server/rules
import server/verbs { Verbs }
import ./state { Scan, database }

const max_scan_bytes = 4 << 30

pub fn add_routes(edit router: http.Router<Text>) {
  router.with(http.Options { max_body: max_scan_bytes, stream_body: true }, group => {
    group.write_stream("POST /scans", upload)
  })

  router.stream("GET /scans/:sha256", download)
}

data ScanView is Json { sha256: Text, size: Int }

// The copy that's held may be damaged, so each upload takes its place, even one that repeats an
// idempotency key.
fn upload(staff: Staff<Text>, edit out: http.Stream, request: Request) {
  media_type: Text = request.header("content-type") else "application/octet-stream"
  attachments.receive(
    request,
    rules.staff(staff).ignore_idempotency_key(),
    database.upload_folder(),
    max_scan_bytes,
    edit out,
    database,
    (_, _) => "office",
    (state, _, file) => {
      // Failed copies would otherwise all match each other by their bytes.
      error.check(file.blob.size > 0, "The scan is empty.")
      held = state.scans.get(file.sha256)
      state.scans.put(file.sha256, Scan { file, media_type: held?.media_type else media_type })
      http.json_of(if held is none { 201 } else { 200 }, ScanView {
        sha256: file.sha256,
        size: file.blob.size,
      })
    },
  )
}

fn download(_: Staff<Text>, edit out: http.Stream, request: Request, sha256: Str) {
  send(request, error.found(database.state().scans.get(sha256)), edit out)
}

pub fn send(request: Request, take scan: Scan, edit out: http.Stream) {
  (folder, sha256) = (database.upload_folder(), copy scan.file.sha256)
  loop {
    return attachments.send(request, folder, scan.file, scan.media_type, sha256, edit out) catch e {
      // An upload may have freed the file before it was opened. If so, send the new copy.
      now = database.state().scans.get(sha256) else panic("no scan is ever removed")
      if out.status() != 0 or now.file == scan.file { fail e }
      scan = now
      continue
    }
  }
}
