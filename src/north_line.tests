// A line of three stations for scenes to replay, and short forms of its reports.
import json { Json }
import time
import server/scenarios { Reply, TestClient }
import ./clients { replay_run }

// Minutes after 06:00.
pub type Minute = Size

const distances: Map<Text, Int> =
  Map.of_pairs([("launcher", 0), ("valve", 1200), ("receiver", 2400)])

// A sample every ten seconds from 06:00, for at least an hour, with a step at each of these times.
pub fn log_of(steps: [Minute]) -> Text {
  first = time.parse("2027-01-07T06:00:00Z") else panic("that's a time")
  var raised = List.filled(6 * max(60, (steps.last() else 0) + 2), false)
  for minute in steps {
    for i in 0..3 { raised[6 * minute + i] = true }
  }

  var log = "time,upstream_mbar,downstream_mbar\n"
  for i, is_raised in raised {
    log.add("{time.format(first + 10s * i)},{if is_raised { 300 } else { 0 }},0\n")
  }

  log
}

pub fn launch(earliest: Str, latest: Str) -> Text {
  "\"launch\":\{\"earliest\":\"2027-01-07T{earliest}Z\",\"latest\":\"2027-01-07T{latest}Z\"}"
}

pub fn expected_speed(speed: Str) -> Text { "\"expected_speed_m_per_s\":{speed}" }

// The steps are by the logger's own clock, and `clock_ahead_s` is any JSON.
pub data Logged { station: Text, steps: List<Minute>, clock_ahead_s: Text? = none }

fn station_of(log: Logged) -> Text {
  clock = log.clock_ahead_s.map(value => ",\"clock_ahead_s\":{value}") else ""
  place = "\"name\":\"{log.station}\",\"distance_m\":{distances[log.station]}"
  "\{{place},\"threshold_mbar\":100{clock}}"
}

// Each of `fields` is a name and its value, in JSON.
pub fn plan_of(logs: [Logged], fields: [Text], min_speed: Int = 1) -> Text {
  usual: List<Text> = [
    `"title":"north line","window_samples":4,"hold_samples":1`,
    "\"speed_m_per_s\":\{\"min\":{min_speed},\"max\":4}",
    "\"stations\":[{logs.map(station_of).join(",")}]",
  ]

  "\{{(usual + fields).join(",")}}"
}

pub fn only(station: Str, steps: [Minute]) -> List<Logged> { [Logged { station, steps }] }

pub fn line(launcher: [Minute], valve: [Minute], receiver: [Minute]) -> List<Logged> {
  only("launcher", launcher) + only("valve", valve) + only("receiver", receiver)
}

pub fn replay(operator: TestClient, logs: [Logged], fields: [Text], min_speed: Int = 1) -> Reply {
  plan = plan_of(logs, fields, min_speed)
  run = "/runs/{operator.post("/runs", plan).text_at("id")}"
  for log in logs {
    expect operator.put("{run}/logs/{log.station}", log_of(log.steps), :text).status() == 204
  }

  replay_run(operator, run)
}

fn hour_and_minute(at: Str) -> Text {
  expect at.starts_with("2027-01-07T") and at.ends_with(":00.000Z")
  at[11..16]
}

data SentPassage is Json { station: Text, at: Text, doubtful: Bool?, other_times: List<Text>? }

// The passages, as in "launcher 06:10, valve 06:21" or "valve 06:21 doubtful [06:16]".
pub fn passages(run: Reply) -> Text {
  var seen = List<Text>()
  for passage in json.decode<List<SentPassage>>(run.json_at("report.passages")) {
    var text = "{passage.station} {hour_and_minute(passage.at)}"
    if passage.doubtful is some(is_doubtful) {
      text.add(if is_doubtful { " doubtful" } else { " sure" })
    }

    if passage.other_times is some(others) {
      text.add(" [{others.map(at => hour_and_minute(at)).join(" ")}]")
    }

    seen.push(text)
  }

  seen.join(", ")
}

pub fn speeds(run: Reply) -> Text {
  count = run.int_at("report.segments.size")
  List.filled_by(count, i => run.json_at("report.segments.{i}.speed_m_per_s")).join(" ")
}

// The unseen stations, each with its `steps_rejected`.
pub fn unseen(run: Reply) -> Text {
  List
    .filled_by(run.int_at("report.unseen.size"), i => {
      "{run.text_at("report.unseen.{i}.station")} {run.int_at("report.unseen.{i}.steps_rejected")}"
    })
    .join(", ")
}
