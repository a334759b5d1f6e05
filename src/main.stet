// A team messaging service that proposes splitting and merging its channels. NOTES.md lists the
// rules that must always hold, and rules.stet enforces those that are about stored data.

import cores
import settings
import system
import server/auth
import server/config
import server/http
import server/members
import server/saved_state
import server/saved_state_disk
import ./channels
import ./history { ReplayLimit, max_replay }
import ./nightly
import ./notices
import ./people
import ./privacy
import ./proposals
import ./state { admin_role, database }
import ./threads

// A message has up to 8,000 characters, and JSON may escape each as twelve bytes.
const max_body = 128 << 10

// A split saves everyone's watches once for each part. After a merger of twelve channels, that can
// be 190 MB.
const max_change_bytes = 256 << 20

fn add_routes(edit router: http.Router<Text>) {
  people.add_routes(edit router)
  channels.add_routes(edit router)
  threads.add_routes(edit router)
  proposals.add_routes(edit router)
  notices.add_routes(edit router)
  router.health("/healthz", () => true)
}

fn add_routes_and_jobs(edit router: http.Router<Text>) {
  add_routes(edit router)
  nightly.start(edit router)
}

fn sign_in(request: http.SignInRequest) -> auth.SignIn<Text> {
  members.identify_caller(request, database.members())
}

fn main() {
  system.private_file_modes()  // so that this machine's other users can't read what it saves
  host = settings.host("HOST") else "127.0.0.1"
  port = settings.port("PORT") else 8080
  limit = ReplayLimit { size: settings.int("MAX_REPLAY", 1, max_replay) else max_replay }
  http_config = http.Config { max_body, staff_role: admin_role, logged_params: ["id"] }

  // Check the settings first, since opening the data may upgrade it, and that can't be undone.
  http_config.validate(host)
  options = saved_state.Options {
    members: members.Options { max_members: people.max_people },
    max_change_bytes,
  }

  with saved_state.Store = saved_state_disk.open(database, options) {
    members.add_admin_from_env_with(
      "ADMIN_NAME",
      "ADMIN_PASSWORD",
      database,
      admin_role,
      (draft, admin) => { draft.state.add_person(admin.id, admin.name) },
    )

    cores.each(config.core_count(port), _ => {
      with settings.Given = settings.give(limit) {
        http.serve(
          host,
          port,
          http_config,
          sign_in,
          http.coded_errors,
          add_routes_and_jobs,
          store: database.upkeep(),
        )
      }
    })
  }
}
