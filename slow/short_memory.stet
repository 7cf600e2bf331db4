// Starts eight runs that are too large for the built server's 64 MB, while another operator keeps
// writing. The runtime then stops tasks of every kind, and each run still has to end within five
// minutes. README.md says how to run this.
import exec
import json { Json }
import tasks
import time
import web
import ../test/built_server { join, Run, upload }

fn large_log() -> Text {
  first = time.parse("2027-01-07T06:00:00Z") else panic("that's a time")
  var log = "time,upstream_mbar,downstream_mbar\n"
  for i in 0..1_243_125 {
    log.add("{time.Timestamp.of(first + 1s * i)},{if i < 5000 { 0 } else { 300 }},0\n")
  }

  log
}

fn plan(station_count: Size) -> Text {
  members = `"title":"large","speed_m_per_s":{"min":1,"max":4},"window_samples":4,"hold_samples":1`
  built_server.plan_of(members, station_count, 1200)
}

data Results is Json { runs: List<Run> }

fn main() {
  server = built_server.start([exec.EnvVar { name: "STET_MEMORY", value: "64M" }])
  (ann, bob, log) = (join("ann"), join("bob"), large_log())
  ids = List.filled_by(8, _ => ann.post_json<Run>("/runs", plan(2)).id)
  for id in ids {
    for station in 0..2 { upload(ann, id, station, log) }
  }

  // Any request may be refused while memory is short.
  began = Clock.monotonic()
  for id in ids {
    while ann.send("/runs/{id}/start", web.Request { method: "POST" }).status()
        is not some(202 | 409) {
      if Clock.monotonic() > began + 1m { panic("a run couldn't be started") }
    }
  }

  while Clock.monotonic() < began + 100s and tasks.sleep(50ms) is :woke {
    _ = bob.post_json<Run>("/runs", plan(1)) catch _ {}
  }

  var ended = List<Run>()
  while ended.size < ids.size and Clock.monotonic() < began + 5m {
    _ = tasks.sleep(1s)
    ended = ann.get_json<Results>("/results").runs catch _ { continue }
  }

  if ended.map(run => run.id).sorted() != ids { panic("a run is still queued after five minutes") }
  if not ended.all(run => run.status == "finished" or run.problem.contains("memory")) {
    panic("a run failed without saying that memory was short")
  }

  built_server.stop(server)
}
