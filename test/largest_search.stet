// Has the built server choose among the most steps that it allows, in the shape that takes longest:
// 200 stations of 50 steps, where each step can follow all those at nearer stations. That has to
// take under ten seconds.
import time
import ./built_server { Passage, Run, upload }

const station_count = 200
const steps_per_station = 50

// The pig takes 1,000 s over each kilometre. Each station's steps are 2 s apart, and all but the
// pig's are a little later at every other station.
const pigs_step = 20

fn step_at(station: Int, step: Int) -> Moment {
  lateness = if step == pigs_step { 0ms } else { 100ms * (station % 2) }
  Moment.from_seconds(1000 * station + 2 * step) + lateness
}

fn log_of(station: Int) -> Text {
  var log = "time,upstream_mbar,downstream_mbar\n"
  for step in 0..steps_per_station {
    at = step_at(station, step)
    log.add("{time.format(at - 1s)},42000,42000\n{time.format(at)},42300,42000\n")
  }

  log
}

fn plan() -> Text {
  members = `"title":"busiest","speed_m_per_s":{"min":0,"max":3},"expected_speed_m_per_s":1,`
    + `"launch":{"earliest":"1970-01-01T00:00:00Z","latest":"1970-01-01T01:00:00Z"},`
    + `"window_samples":1,"hold_samples":1`
  built_server.plan_of(members, station_count, 1000)
}

fn main() {
  server = built_server.start()
  api = built_server.join("ann")
  run = api.post_json<Run>("/runs", plan())
  for station in 0..station_count { upload(api, run.id, station, log_of(station)) }

  deadline = Clock.monotonic() + 10s
  _ = api.post("/runs/{run.id}/start", :empty)
  report = built_server.report_by(deadline, api, run.id)
    else panic("the run has no report after ten seconds")
  expected = List.filled_by(station_count, station => Passage {
    at: step_at(station, pigs_step),
    doubtful: true,
    other_times: List.filled_by(5, step => step_at(station, step)),
  })

  if report.passages != expected { panic("the passages are wrong") }
  built_server.stop(server)
}
