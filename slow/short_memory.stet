// Starts eight runs that are too large for the built server's 64 MB, while another operator keeps
// writing. The runtime then stops tasks of every kind, and each run still has to end within five
// minutes. README.md says how to run this.
import exec
import json { Json }
import settings
import tasks
import time
import web

fn large_log() -> Text {
  first = time.parse("2027-01-07T06:00:00Z") else panic("that's a time")
  var log = "time,upstream_mbar,downstream_mbar\n"
  for i in 0..1_243_125 {
    log.add("{time.Timestamp.of(first + 1s * i)},{if i < 5000 { 0 } else { 300 }},0\n")
  }

  log
}

fn plan(station_count: Size) -> Text {
  stations = List.filled_by(station_count, i => {
    json.object()
      .put("name", "s{i}")
      .put("distance_m", 1200 * i)
      .put("threshold_mbar", 100)
      .finish()
  })

  `{"title":"large","speed_m_per_s":{"min":1,"max":4},"window_samples":4,"hold_samples":1,`
    + "\"stations\":[{stations.join(",")}]}"
}

data Joined is Json { token: Text }
data Run is Json { id: Text, status: Text, problem: Text = "" }
data Results is Json { runs: List<Run> }

fn join(name: Str) -> web.Client {
  url = settings.url("URL") else panic("URL isn't set")
  var api = web.Client { site: web.site(url), timeout: 2m }
  login = json.object().put("name", name).put("password", "a long password").finish()
  api.auth = web.bearer_from_secret(api.post_json<Joined>("/join", login).token, url)
  api
}

fn main() {
  program = settings.program("PROGRAM") else panic("PROGRAM isn't set")
  options = exec.Start {
    output: :pipe,
    overrides: exec.any_environment(),
    settings: [exec.EnvVar { name: "STET_MEMORY", value: "64M" }],
  }

  :started(server) = exec.start(program, options) else panic("the server didn't start")
  if Exec.stream(server, :output)?.next() is none { panic("the server didn't start") }

  (ann, bob, log) = (join("ann"), join("bob"), large_log())
  ids = List.filled_by(8, _ => ann.post_json<Run>("/runs", plan(2)).id)
  for id in ids {
    for station in 0..2 {
      request = web.Request { method: "PUT", body: :bytes("text/csv", log) }
      _ = ann.request("/runs/{id}/logs/s{station}", request)
    }
  }

  // Any request may be refused while memory is short.
  began = Clock.monotonic()
  for id in ids {
    while ann.send("/runs/{id}/start", web.Request { method: "POST" }).status()
        is not some(202 | 409) {
      if Clock.monotonic() > began + 1m { panic("a run couldn't be started") }
    }
  }

  while Clock.monotonic() < began + 100s and tasks.sleep(50ms) is :woke {
    _ = bob.post_json<Run>("/runs", plan(1)) catch _ {}
  }

  var ended = List<Run>()
  while ended.size < ids.size and Clock.monotonic() < began + 5m {
    _ = tasks.sleep(1s)
    ended = ann.get_json<Results>("/results").runs catch _ { continue }
  }

  if ended.map(run => run.id).sorted() != ids { panic("a run is still queued after five minutes") }
  if not ended.all(run => run.status == "finished" or run.problem.contains("memory")) {
    panic("a run failed without saying that memory was short")
  }

  if exec.stop(server, :term, 10s) is not :exited(0) { panic("the server didn't stop cleanly") }
}
