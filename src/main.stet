// A store for records that outside archives return to a First Nation's records office. NOTES.md
// lists what must always hold, and `State.rules` in state.stet checks every change against that.

import cores
import settings
import system
import server/attachments
import server/auth
import server/config
import server/http
import server/members
import server/saved_state
import ./accounts
import ./archives
import ./catalog
import ./collections
import ./corrections
import ./deliveries
import ./descriptions
import ./items
import ./letters
import ./links
import ./privacy
import ./questions
import ./restrictions
import ./scans
import ./state { admin_role, database, staff_role }

fn add_routes(edit router: http.Router<Text>) {
  accounts.add_routes(edit router)
  archives.add_routes(edit router)
  scans.add_routes(edit router)
  deliveries.add_routes(edit router)
  descriptions.add_routes(edit router)
  questions.add_routes(edit router)

  // These work out guards, and thousands of items may share an item's pages or its file.
  router.with(http.Options { cpu: 30s }, group => {
    items.add_routes(edit group)
    restrictions.add_routes(edit group)
    collections.add_routes(edit group)
    links.add_routes(edit group)
    catalog.add_routes(edit group)
    corrections.add_routes(edit group)
  })

  letters.add_routes(edit router)
  router.health("/healthz", () => true)
}

fn sign_in(request: http.SignInRequest) -> auth.SignIn<Text> {
  members.identify_caller(request, database.members())
}

pub fn main() {
  system.private_file_modes()  // so that this machine's other users can't read what it saves
  host = settings.host("HOST") else "127.0.0.1"
  port = settings.port("PORT") else 8080
  http_config = http.Config { max_body: 1 << 20, staff_role, logged_params: ["id"] }

  // Only staff upload, so the size of the disk is the office's quota.
  files = attachments.Options {
    max_bytes_per_owner: system.no_limit,
    max_files_per_owner: 10_000_000,
  }

  // Check the settings first, since opening the data may upgrade it, and that can't be undone.
  http_config.validate(host)
  with saved_state.Store = database.open(saved_state.Options { files }) {
    members.add_admin_from_env("ADMIN_NAME", "ADMIN_PASSWORD", database, role: admin_role)
    cores.each(config.core_count(port), _ => {
      http.serve(
        host,
        port,
        http_config,
        sign_in,
        http.coded_errors,
        add_routes,
        store: database.upkeep(),
      )
    })
  }
}
