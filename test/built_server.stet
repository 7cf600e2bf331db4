// The steps that the scripts share, here and in slow/. They drive the built server, which is
// PROGRAM, at URL. This has no main, so it isn't run as a script itself.
import exec
import json { Json }
import settings
import tasks
import web

// Starts the server with these extra variables, and waits until it says that it's ready.
pub fn start(variables: List<exec.EnvVar> = []) -> exec.Child {
  program = settings.program("PROGRAM") else panic("PROGRAM isn't set")
  options = exec.Start { output: :pipe, overrides: exec.any_environment(), settings: variables }
  :started(server) = exec.start(program, options) else panic("the server didn't start")
  if Exec.stream(server, :output)?.next() is none { panic("the server didn't start") }
  server
}

pub fn stop(server: exec.Child) {
  if exec.stop(server, :term, 10s) is not :exited(0) { panic("the server didn't stop cleanly") }
}

data Joined is Json { token: Text }

// Returns a client that's signed in as a new operator.
pub fn join(name: Str) -> web.Client {
  url = settings.url("URL") else panic("URL isn't set")
  var api = web.Client { site: web.site(url), timeout: 2m }
  login = json.object().put("name", name).put("password", "a long password").finish()
  api.auth = web.bearer_from_secret(api.post_json<Joined>("/join", login).token, url)
  api
}

// Returns a plan in JSON, given its other members. Its stations are s0, s1 and so on, evenly spaced
// from 0 m. `clocks` has the `clock_ahead_s` of each, or is empty.
pub fn plan_of(members: Str, station_count: Size, spacing_m: Int, clocks: [Int?] = []) -> Text {
  stations = List.filled_by(station_count, i => {
    json.object()
      .put("name", "s{i}")
      .put("distance_m", spacing_m * i)
      .put("threshold_mbar", 100)
      .put("clock_ahead_s", clocks.get(i) else none)
      .finish()
  })

  "\{{members},\"stations\":[{stations.join(",")}]}"
}

pub data Run is Json { id: Text, status: Text, report: Report?, problem: Text = "" }
pub data Report { passages: List<Passage> }
pub data Passage { at: Moment, doubtful: Bool?, other_times: List<Moment>? }

// Returns the reply's status.
pub fn try_upload(api: web.Client, id: Str, station: Int, log: Str) -> Int? {
  request = web.Request { method: "PUT", body: :bytes("text/csv", log) }
  api.send("/runs/{id}/logs/s{station}", request).status()
}

pub fn upload(api: web.Client, id: Str, station: Int, log: Str) {
  if try_upload(api, id, station, log) != 204 { panic("the log of s{station} was refused") }
}

// Returns the report of a run that has been started, or none if it has none by the deadline.
pub fn report_by(deadline: MonotonicTime, api: web.Client, id: Str) -> Report? {
  while Clock.monotonic() < deadline {
    _ = tasks.sleep(100ms)
    run = api.get_json<Run>("/runs/{id}")
    if run.status != "queued" { return run.report }
  }

  none
}
