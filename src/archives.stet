// The outside archives that return records.
import json { Json }
import server/http { Created, Reply, Request, Response, Staff }
import server/verbs { Verbs }
import ./paging { Listing, Wanted }
import ./state { Archive, database }
import ./words { Title }

pub fn add_routes(edit router: http.Router<Text>) {
  router.write("POST /archives", add)
  router.read("GET /archives", list)
}

data NewArchive is Json { name: Title }
data ArchiveView is Json { id: Text, name: Text }

fn add(staff: Staff<Text>, request: Request, new: NewArchive) -> Response {
  database.write(request, staff, (state, tx) => {
    id = tx.new_id()
    state.archives.insert(id, Archive { name: new.name })
    Created(ArchiveView { id, name: new.name }).respond()
  })
}

fn list(_: Staff<Text>, request: Request, wanted: Wanted) -> Listing<ArchiveView> {
  database.read(request, state => {
    paging.listing(state.archives.all()
      .page(wanted.from, wanted.limit, (id, archive) => { ArchiveView { id, name: archive.name } }))
  })
}
