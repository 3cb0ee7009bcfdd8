// The files that archives send. Each is stored once, under the hash of its bytes.
import error
import json { Json }
import server/attachments
import server/http { Request, Staff }
import server/rules
import server/verbs { Verbs }
import ./state { Scan, database }

const max_scan_bytes = 4 << 30

pub fn add_routes(edit router: http.Router<Text>) {
  router.with(http.Options { max_body: max_scan_bytes, stream_body: true }, group => {
    group.write_stream("POST /scans", upload)
  })

  router.stream("GET /scans/:sha256", download)
}

data ScanView is Json { sha256: Text, size: Int }

fn upload(staff: Staff<Text>, edit out: http.Stream, request: Request) {
  media_type: Text = request.header("content-type") else "application/octet-stream"
  attachments.receive(
    request,
    rules.staff(staff),
    database.upload_folder(),
    max_scan_bytes,
    edit out,
    database,
    (_, _) => "office",
    (state, _, file) => {
      // Failed copies would otherwise all match each other by their bytes.
      error.check(file.blob.size > 0, "The scan is empty.")
      is_new = not state.scans.has(file.sha256)
      if is_new { state.scans.insert(file.sha256, Scan { file, media_type }) }
      http.json_of(if is_new { 201 } else { 200 }, ScanView {
        sha256: file.sha256,
        size: file.blob.size,
      })
    },
  )
}

fn download(_: Staff<Text>, edit out: http.Stream, request: Request, sha256: Str) {
  send(request, error.found(database.state().scans.get(sha256)), edit out)
}

pub fn send(request: Request, scan: Scan, edit out: http.Stream) {
  attachments.send(
    request,
    database.upload_folder(),
    scan.file,
    scan.media_type,
    scan.file.sha256,
    edit out,
  )
}
