// Puts the largest run through the built server: 200 stations and almost 1 GiB of logs, one of them
// of the largest size. A log of one byte more is refused. The server is killed during the replay,
// and has to finish it anyway.
import exec
import streams
import tasks
import time
import web
import ./built_server { Run, try_upload, upload }

const station_count = 200
const largest_log = 32 << 20
const other_logs = 5_200_000

// The pig takes 500 s over each kilometre, and sets out after the quiet part of every log.
fn passage_second(station: Int) -> Int { 2_000_000 + 500 * station }

// Every other logger's clock is off, from nearly a day behind to nearly a day ahead.
fn clock_ahead_s(station: Int) -> Int? {
  if station % 2 == 1 { 864 * (station - 100) } else { none }
}

fn add_sample(edit log: Text, second: Int, upstream: Int) {
  log.add("{time.format(Moment.from_seconds(second))},{upstream},42000\n")
}

fn quiet_log(size: Int) -> Text {
  var log = "time,upstream_mbar,downstream_mbar\n", second = 0
  while log.size < size - 100_000 {
    add_sample(edit log, second, 42_050 + second % 7)
    second += 1
  }

  log
}

// Adds a step, and then blank lines up to exactly that size.
fn with_step(take log: Text, station: Int, size: Int) -> Text {
  logged_second = passage_second(station) + (clock_ahead_s(station) else 0)
  for i in -1000..1000 {
    add_sample(edit log, logged_second + i, if i < 0 { 42_050 } else { 42_350 })
  }

  log + "\n".repeat(size - log.size)
}

fn plan() -> Text {
  members = `"title":"largest","speed_m_per_s":{"min":1,"max":3},`
    + `"window_samples":1000,"hold_samples":1000`
  built_server.plan_of(members, station_count, 1000, List.filled_by(station_count, clock_ahead_s))
}

// Sends no content-length, so the server only finds out the size as it reads.
fn upload_chunked(api: web.Client, id: Str, station: Int, log: Str) -> Int? {
  request = web.Request { method: "PUT" }
  api
    .upload(
      "/runs/{id}/logs/s{station}",
      request,
      none,
      source: (edit at) => streams.next_from(log, edit at),
    )
    .status()
}

fn main() {
  var server = built_server.start()
  api = built_server.join("ann")
  run = api.post_json<Run>("/runs", plan())

  (largest, quiet) = (with_step(quiet_log(largest_log), 0, largest_log), quiet_log(other_logs))
  upload(api, run.id, 0, largest)
  if upload_chunked(api, run.id, 0, largest) != 204 {
    panic("the largest log was refused in chunks")
  }

  // This has a bad last row, so the replay would fail if it took the other log's place.
  too_large = largest + "x"
  if try_upload(api, run.id, 0, too_large) != 413 { panic("a log went over 32 MiB") }
  if upload_chunked(api, run.id, 0, too_large) != 413 { panic("a log went over 32 MiB in chunks") }

  for station in 1..station_count {
    upload(api, run.id, station, with_step(quiet, station, other_logs))
  }

  if try_upload(api, run.id, 1, largest) != 409 { panic("the run went over 1 GiB") }

  _ = api.post("/runs/{run.id}/start", :empty)
  _ = tasks.sleep(200ms)
  _ = exec.stop(server, :kill, 0s)
  server = built_server.start()

  report =
    built_server.report_by(Clock.monotonic() + 3m, api, run.id) else panic("the run has no report")
  if report.passages.map(passage => passage.at.seconds())
      != List.filled_by(station_count, passage_second) {
    panic("the passages are wrong")
  }

  built_server.stop(server)
}
