// What a report has, and what it says of awkward logs: a rise that's noisy, slow or close behind
// another, a gap, a dip, a leap second and an unusual header.
import json
import server/scenarios { Reply }
import ./clients { create_run_with, prepare_run, replay_run, sign_up, with_server }
import ./fixtures { log_of_levels, log_of_rows, six_oclock, three_stations }
import ./plan { Metres, Plan, SampleCount, SecondsAhead, SpeedBounds, Station, StationName }

with scenarios

test "a report lists the passages, each segment's speed and the stations where the pig went unseen" {
  with_server(() => {
    ann = sign_up("ann")
    run = replay_run(ann, prepare_run(ann, [100, 110, 3100]))
    expect run.text_at("status") == "finished"
    expect run.json_at("report.passages")
      == `[{"station":"a","distance_m":0,"at":"1970-01-01T00:01:40.000Z"},`
        + `{"station":"c","distance_m":2000,"at":"1970-01-01T00:51:40.000Z"}]`
    expect run.json_at("report.segments") == `[{"from":"a","to":"c","speed_m_per_s":0.667}]`
    expect run.json_at("report.unseen") == `[{"station":"b","distance_m":1000,"steps_rejected":1}]`
  })
}

test "a passage is sent to the microsecond, and windows count samples, however far apart" {
  log = """
    time,upstream_mbar,downstream_mbar
    1969-01-01T00:00:00Z,0,0
    1969-12-01T00:00:00Z,0,0
    1970-01-01T00:10:00.000001Z,0,0
    1970-01-01T00:10:00.000002Z,0,-100
    1970-01-01T00:10:00.000003Z,0,-100
    1980-01-01T00:00:00Z,0,-100
    """

  with_server(() => {
    ann = sign_up("ann")
    run = prepare_run(ann)
    _ = ann.put("{run}/logs/b", log, :text)
    expect replay_run(ann, run).text_at("report.passages.1.at") == "1970-01-01T00:10:00.000002Z"
  })
}

// Each log's rise is 300 mbar, and has five samples on each side.
test "a replay uses the run's window and hold, and each station's own threshold" {
  (window_samples, hold_samples, threshold_at_b, seen) =
    each((5, 5, 300, 3), (5, 5, 301, 2), (6, 1, 300, 0), (1, 6, 300, 0))

  var plan = Plan { ..three_stations(), window_samples, hold_samples }
  plan.stations[1].threshold_mbar = threshold_at_b
  with_server(() => {
    ann = sign_up("ann")
    run = prepare_run(ann, [0, 500, 1000], plan)
    expect replay_run(ann, run).int_at("report.passages.size") == seen
  })
}

// A log from 06:00. Each stretch is a differential and its count of samples.
fn log_of_stretches(stretches: [(Int, Size)]) -> Text {
  log_of_levels(six_oclock(), stretches.flat_map(((level, count)) => List.filled(count, level)))
}

// Replays these stations' logs for a pig that goes at 1 to 4 m/s.
fn replay_logs(
  logs: [(StationName, Metres, Text)],
  window_samples: SampleCount = 4,
  hold_samples: SampleCount = 1,
  clock_ahead_s: SecondsAhead? = none,
) -> Reply {
  plan = Plan {
    title: "north line",
    speed_m_per_s: SpeedBounds { min: 1, max: 4 },
    window_samples,
    hold_samples,
    stations: logs.map(((name, distance_m, _)) => Station {
      name,
      distance_m,
      threshold_mbar: 100,
      clock_ahead_s,
    }),
  }

  ann = sign_up("ann")
  uploads = logs.map(((name, _, log)) => (Text(name), log))
  replay_run(ann, create_run_with(ann, json.encode(plan), uploads))
}

// The pig is launched at 06:00:40.
fn replay_valve(distance_m: Metres, stretches: [(Int, Size)]) -> Reply {
  run = replay_logs([
    ("launcher", 0, log_of_stretches([(0, 4), (300, 20)])),
    ("valve", distance_m, log_of_stretches(stretches)),
  ])

  expect run.text_at("report.passages.0.at") == "2027-01-07T06:00:40.000Z"
  run
}

fn expect_valve_unseen(run: Reply) {
  expect run.int_at("report.passages.size") == 1 and run.json_at("report.segments") == "[]"
  expect run.text_at("report.unseen.0.station") == "valve"
  expect run.int_at("report.unseen.0.steps_rejected") == 1
}

const noisy_rise: List<(Int, Size)> = [(0, 8), (300, 1), (170, 1), (300, 14)]

test "a noisy rise that's too soon for the pig is rejected once, and isn't accepted later" {
  distance_m: Metres = each(200, 2000)
  with_server(() => expect_valve_unseen(replay_valve(distance_m, noisy_rise)))
}

test "a noisy rise that fits is the passage, at its first sample" {
  with_server(() => {
    run = replay_valve(120, noisy_rise)
    expect run.text_at("report.passages.1.at") == "2027-01-07T06:01:20.000Z"
    expect run.json_at("report.segments.0.speed_m_per_s") == "3.000"
  })
}

test "a second rise is no step if less than a window lies between it and a raised sample" {
  with_server(() => expect_valve_unseen(replay_valve(200, [(0, 8), (300, 5), (600, 11)])))
}

test "a second rise is a step if a whole window lies between it and the last raised sample" {
  with_server(() => {
    run = replay_valve(200, [(0, 8), (300, 6), (600, 10)])
    expect run.text_at("report.passages.1.at") == "2027-01-07T06:02:20.000Z"
    expect run.json_at("report.segments.0.speed_m_per_s") == "2.000"
  })
}

const early_rise: List<(Int, Size)> = [(0, 3), (300, 1), (150, 1), (300, 7)]

test "a noisy rise that began in the first window has no step" {
  with_server(() => {
    run = replay_logs([("launcher", 0, log_of_stretches(early_rise))])
    expect run.json_at("report.passages") == "[]"
    expect run.int_at("report.unseen.0.steps_rejected") == 0
  })
}

test "a rise in the first window doesn't hide one that comes well after it" {
  with_server(() => {
    run = replay_logs([("launcher", 0, log_of_stretches(early_rise + [(600, 4)]))])
    expect run.text_at("report.passages.0.at") == "2027-01-07T06:02:00.000Z"
  })
}

test "a noisy rise in the first window can be reported late" {
  with_server(() => {
    run = replay_logs([("launcher", 0, log_of_stretches([(0, 2), (300, 1), (200, 1), (300, 10)]))])
    expect run.text_at("report.passages.0.at") == "2027-01-07T06:00:40.000Z"
  })
}

test "a slow rise is no step, unless the window is long enough for it" {
  window_samples: SampleCount = each(4, 60)
  levels = List.filled(60, 0) + List.filled_by(10, i => 30 * (i + 1)) + List.filled(60, 300)
  log = log_of_levels(six_oclock(), levels, downstream_mbar: 0)
  with_server(() => {
    run = replay_logs([("launcher", 0, log)], window_samples)
    if window_samples == 4 {
      expect run.int_at("report.unseen.0.steps_rejected") == 0
    } else {
      expect run.text_at("report.passages.0.at") == "2027-01-07T06:10:30.000Z"
    }
  })
}

test "a step across a gap in a log has the time when logging resumed" {
  log = log_of_rows(["2027-01-07T06:01:10Z,0,0", "2027-01-07T09:01:20Z,300,0"])
  with_server(() => {
    run = replay_logs([("launcher", 0, log)], window_samples: 1)
    expect run.text_at("report.passages.0.at") == "2027-01-07T09:01:20.000Z"
  })
}

// Returns the time of a lone station's passage with a hold of 3, or none if it has no step at all.
fn passage_in(stretches: [(Int, Size)]) -> Text? {
  run = replay_logs([("launcher", 0, log_of_stretches(stretches))], hold_samples: 3)
  if run.int_at("report.passages.size") == 1 { return run.text_at("report.passages.0.at") }
  expect run.int_at("report.unseen.0.steps_rejected") == 0
  none
}

test "the end of a dip of up to half a window isn't the pig" {
  length: Size = each(1, 2)
  with_server(() => expect passage_in([(1000, 10), (0, length), (1000, 20)]) is none)
}

test "the end of a longer dip is taken for a rise" {
  with_server(
    () => expect passage_in([(1000, 10), (0, 3), (1000, 20)]) == "2027-01-07T06:02:10.000Z"
  )
}

test "a low reading doesn't hide the rise after it, even in the first window" {
  (before, between, after, at) = each((10, 4, 20, "06:02:30"), (1, 3, 10, "06:00:50"))
  with_server(() => {
    expect passage_in([(1000, before), (0, 1), (1000, between), (1300, after)])
      == "2027-01-07T{at}.000Z"
  })
}

test "a rise has to be the threshold above more than half of the window before it" {
  (high_count, level, is_seen) = each((1, 110, true), (2, 110, false), (2, 120, true))
  with_server(() => {
    found = passage_in([(0, 10 - high_count), (20, high_count), (level, 10)])
    expect if is_seen { found == "2027-01-07T06:01:40.000Z" } else { found is none }
  })
}

fn replay_leap(
  levels: Str,
  leap: Str = "2016-12-31T23:59:60Z",
  clock_ahead_s: SecondsAhead? = none,
) -> Reply {
  times = ["2016-12-31T23:59:58Z", "2016-12-31T23:59:59Z", leap, "2017-01-01T00:00:00Z"]
  upstream = levels.words().list()
  log = log_of_rows(List.filled_by(times.size, i => "{times[i]},{upstream[i]},0"))
  replay_logs([("launcher", 0, log)], window_samples: 1, clock_ahead_s: clock_ahead_s)
}

test "a rise next to a leap second is reported at an ordinary one" {
  (levels, at) =
    each(("0 300 300 300", "2016-12-31T23:59:59.000Z"), ("0 0 300 300", "2017-01-01T00:00:00.000Z"))
  with_server(() => expect replay_leap(levels).text_at("report.passages.0.at") == at)
}

test "a rise that's only in a leap second is unseen" {
  leap = each("2016-12-31T23:59:60Z", "2017-01-01T00:59:60.5+01:00")
  with_server(() => expect replay_leap("0 0 300 0", leap).int_at("report.unseen.size") == 1)
}

test "a leap second's row has to be valid, and counts as a line" {
  (levels, line) = each(("0 0 x 0", 4), ("0 0 0 x", 5))
  with_server(
    () => expect replay_leap(levels).text_at("problem").ends_with("whole number, on line {line}.")
  )
}

test "a leap second's row is left out by its logged time, before the clock is corrected" {
  with_server(() => {
    run = replay_leap("0 0 300 300", clock_ahead_s: 120)
    expect run.text_at("report.passages.0.at") == "2016-12-31T23:58:00.000Z"
  })
}

test "a rise that's only in a leap second is unseen, even if the clock is off" {
  with_server(() => {
    expect replay_leap("0 0 300 0", clock_ahead_s: 120).int_at("report.unseen.size") == 1
  })
}

// Replays a log that's just a header, with these columns after the usual three.
fn replay_header(more_columns: Str) -> Reply {
  replay_logs([("launcher", 0, "time,upstream_mbar,downstream_mbar{more_columns}\n")])
}

fn named_columns(count: Size) -> Text { List.filled_by(count, i => ",c{i}").join("") }

test "a log may have 1,000 columns, and several with no name" {
  more_columns = each(named_columns(997), ",,")
  with_server(() => {
    expect replay_header(more_columns).text_at("report.unseen.0.station") == "launcher"
  })
}

test "a log with 1,001 columns, or two of the same name, fails on its first line" {
  (more_columns, trouble) =
    each((named_columns(998), "too many cells, on line 1 ("), (",note,note", ", on line 1."))
  with_server(() => expect replay_header(more_columns).text_at("problem").contains(trouble))
}
