// A line of three stations for scenes to replay, and short forms of its reports.
import json { Json }
import server/scenarios { Reply, TestClient }
import ./clients { create_run_with, replay_run }
import ./fixtures { log_of_levels, six_oclock }

// Minutes after 06:00.
pub type Minute = Size

const distances: Map<Text, Int> =
  Map.of_pairs([("launcher", 0), ("valve", 1200), ("receiver", 2400)])

// Steps may be just a minute, or six samples, apart, and each has to rise above more than half of
// the plan's window of four. A longer pulse would leave too few low samples, and hide the next
// step.
const samples_per_pulse = 3

// A log from 06:00, for at least an hour, with a pulse that makes a step at each of these times.
pub fn log_with_pulses(steps: [Minute]) -> Text {
  var levels = List.filled(6 * max(60, (steps.last() else 0) + 2), 0)
  for minute in steps {
    for i in 0..samples_per_pulse { levels[6 * minute + i] = 300 }
  }

  log_of_levels(six_oclock(), levels, downstream_mbar: 0)
}

pub fn launch(earliest: Str, latest: Str) -> Text {
  "\"launch\":\{\"earliest\":\"2027-01-07T{earliest}Z\",\"latest\":\"2027-01-07T{latest}Z\"}"
}

pub fn expected_speed(speed: Str) -> Text { "\"expected_speed_m_per_s\":{speed}" }

// The steps are by the logger's own clock, and `clock_ahead_s` is any JSON.
pub data Logged { station: Text, steps: List<Minute>, clock_ahead_s: Text? = none }

fn station_of(log: Logged) -> Text {
  clock = log.clock_ahead_s.map(value => ",\"clock_ahead_s\":{value}") else ""
  place = "\"name\":\"{log.station}\",\"distance_m\":{distances[log.station]}"
  "\{{place},\"threshold_mbar\":100{clock}}"
}

// Each of `fields` is a name and its value, in JSON.
pub fn plan_of(logs: [Logged], fields: [Text], min_speed: Int = 1) -> Text {
  usual: List<Text> = [
    `"title":"north line","window_samples":4,"hold_samples":1`,
    "\"speed_m_per_s\":\{\"min\":{min_speed},\"max\":4}",
    "\"stations\":[{logs.map(station_of).join(",")}]",
  ]

  "\{{(usual + fields).join(",")}}"
}

pub fn only(station: Str, steps: [Minute]) -> List<Logged> { [Logged { station, steps }] }

pub fn line(launcher: [Minute], valve: [Minute], receiver: [Minute]) -> List<Logged> {
  only("launcher", launcher) + only("valve", valve) + only("receiver", receiver)
}

pub fn replay(operator: TestClient, logs: [Logged], fields: [Text], min_speed: Int = 1) -> Reply {
  uploads = logs.map(log => (log.station, log_with_pulses(log.steps)))
  replay_run(operator, create_run_with(operator, plan_of(logs, fields, min_speed), uploads))
}

fn hour_and_minute(at: Str) -> Text {
  expect at.starts_with("2027-01-07T") and at.ends_with(":00.000Z")
  at[11..16]
}

data SentPassage is Json { station: Text, at: Text, doubtful: Bool?, other_times: List<Text>? }

// The passages, as in "launcher 06:10, valve 06:21" or "valve 06:21 doubtful [06:16]".
pub fn passages(run: Reply) -> Text {
  var seen = List<Text>()
  for passage in json.decode<List<SentPassage>>(run.json_at("report.passages")) {
    var text = "{passage.station} {hour_and_minute(passage.at)}"
    if passage.doubtful is some(is_doubtful) {
      text.add(if is_doubtful { " doubtful" } else { " sure" })
    }

    if passage.other_times is some(others) {
      text.add(" [{others.map(at => hour_and_minute(at)).join(" ")}]")
    }

    seen.push(text)
  }

  seen.join(", ")
}

pub fn speeds(run: Reply) -> Text {
  count = run.int_at("report.segments.size")
  List.filled_by(count, i => run.json_at("report.segments.{i}.speed_m_per_s")).join(" ")
}

// The unseen stations, each with its `steps_rejected`.
pub fn unseen(run: Reply) -> Text {
  List
    .filled_by(run.int_at("report.unseen.size"), i => {
      "{run.text_at("report.unseen.{i}.station")} {run.int_at("report.unseen.{i}.steps_rejected")}"
    })
    .join(", ")
}
