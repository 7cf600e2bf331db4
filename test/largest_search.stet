// Has the built server choose among the most steps that it allows, in the shape that takes longest:
// 200 stations of 50 steps, where each step can follow all those at nearer stations. That has to
// take under ten seconds.
import exec
import json { Json }
import settings
import tasks
import time
import web

const station_count = 200
const steps_per_station = 50

// The pig takes 1,000 s over each kilometre. Each station's steps are 2 s apart, and all but the
// pig's are a little later at every other station.
const pigs_step = 20

fn step_at(station: Int, step: Int) -> Moment {
  lateness = if step == pigs_step { 0ms } else { 100ms * (station % 2) }
  Moment.from_seconds(1000 * station + 2 * step) + lateness
}

fn log_of(station: Int) -> Text {
  var log = "time,upstream_mbar,downstream_mbar\n"
  for step in 0..steps_per_station {
    at = step_at(station, step)
    log.add("{time.format(at - 1s)},42000,42000\n{time.format(at)},42300,42000\n")
  }

  log
}

fn plan() -> Text {
  stations = List.filled_by(station_count, i => {
    json.object()
      .put("name", "s{i}")
      .put("distance_m", 1000 * i)
      .put("threshold_mbar", 100)
      .finish()
  })

  `{"title":"busiest","speed_m_per_s":{"min":0,"max":3},"window_samples":1,"hold_samples":1,`
    + `"launch":{"earliest":"1970-01-01T00:00:00Z","latest":"1970-01-01T01:00:00Z"},`
    + "\"expected_speed_m_per_s\":1,\"stations\":[{stations.join(",")}]}"
}

data Joined is Json { token: Text }
data Run is Json { id: Text, status: Text, report: Report? }
data Report { passages: List<Passage> }
data Passage { at: Moment, doubtful: Bool, other_times: List<Moment> }

fn main() {
  program = settings.program("PROGRAM") else panic("PROGRAM isn't set")
  options = exec.Start { output: :pipe, overrides: exec.any_environment() }
  :started(server) = exec.start(program, options) else panic("the server didn't start")
  if Exec.stream(server, :output)?.next() is none { panic("the server didn't start") }

  url = settings.url("URL") else panic("URL isn't set")
  var api = web.Client { site: web.site(url), timeout: 2m }
  token = api.post_json<Joined>("/join", `{"name":"ann","password":"a long password"}`).token
  api.auth = web.bearer_from_secret(copy token, url)
  var run = api.post_json<Run>("/runs", plan())
  for station in 0..station_count {
    request = web.Request { method: "PUT", body: :bytes("text/csv", log_of(station)) }
    _ = api.request("/runs/{run.id}/logs/s{station}", request)
  }

  deadline = Clock.monotonic() + 10s
  _ = api.post("/runs/{run.id}/start", :empty)
  while run.status is "draft" | "queued" and Clock.monotonic() < deadline {
    _ = tasks.sleep(100ms)
    run = api.get_json<Run>("/runs/{run.id}")
  }

  report = run.report else panic("the run has no report after ten seconds")
  expected = List.filled_by(station_count, station => Passage {
    at: step_at(station, pigs_step),
    doubtful: true,
    other_times: List.filled_by(5, step => step_at(station, step)),
  })

  if report.passages != expected { panic("the passages are wrong") }
  if exec.stop(server, :term, 10s) is not :exited(0) { panic("the server didn't stop cleanly") }
}
