// A service that replays pipeline pressure logs to find where a pig passed. NOTES.md lists the
// rules that must always hold, and README.md says what makes sure of each.
import cores
import settings
import system
import server/attachments
import server/auth
import server/config
import server/http
import server/members
import server/private_rows
import server/saved_state
import ./access
import ./accounts
import ./control_room
import ./events
import ./logs
import ./privacy
import ./replay
import ./runs
import ./state { database }
import ./tries
import ./workers

// A stored run can only be read through access.stet, whose claims say for whom, and by the rules.
claim never uses private_rows.read_as except [
  access.read_run,
  access.own_run,
  access.run_for_worker,
  state.State.rules,
]

// A run is never given any report but the one that came from replaying that very run.
claim before state.Run.with_status(run, status) {
  if status is :finished(track) {
    any replay.replay(replayed) returned found { identical(replayed, run) and found == track }
  }
}

// The only way to get an operator's account is by a request that has passed the join code's check.
claim before members.sign_up_by_name(request, _) inside accounts.join {
  any access.check_may_join(_, checked) returned _ { identical(checked, request) }
}

// Room for years of runs.
const log_quota = attachments.Options { max_bytes_per_owner: 64 << 30 }

fn add_routes(edit router: http.Router<Text>) {
  accounts.add_routes(edit router)
  runs.add_routes(edit router)
  logs.add_routes(edit router)
  events.add_routes(edit router)
  workers.add_tasks(edit router)
  router.health("/healthz", () => true)
}

fn sign_in(request: http.SignInRequest) -> auth.SignIn<Text> {
  members.identify_caller(request, database.members())
}

fn main() {
  system.private_file_modes()  // so that this machine's other users can't read what it saves
  host = settings.host("HOST") else "127.0.0.1"
  port = settings.port("PORT") else 8080
  http_config = http.Config { max_body: 65_536, logged_params: ["id"] }

  // Check the settings first, since opening the data may upgrade it, and that can't be undone.
  http_config.validate(host)
  joining = access.joining_from_settings()
  control_room_login = control_room.login_from_settings()
  with saved_state.Store = database.open(saved_state.Options { files: log_quota }),
      settings.Given = settings.give(joining),
      workers.Replays = workers.new_queue(),
      tries.Tries = tries.Tally() {
    control_room.set_up(control_room_login)
    cores.each(config.core_count(port), _ => {
      http.serve(
        host,
        port,
        http_config,
        sign_in,
        http.coded_errors,
        add_routes,
        store: database.upkeep(),
      )
    })
  }
}
