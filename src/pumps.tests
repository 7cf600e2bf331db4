// Telling the pig from a pump that starts, through the whole server.
import server/scenarios { TestClient, kill, start }
import ./clients { log_in, replay_run, sign_up, with_server }
import ./north_line {
  Logged, Minute, expected_speed, launch, line, log_with_pulses, only, passages, plan_of, replay,
  speeds, unseen,
}

with scenarios

// A pump starts at the launcher, long before the pig leaves.
fn early_pump() -> List<Logged> { line([2, 30], [40], [50]) }

test "with no launch or expected speed, a pump takes the pig's place, and the reply shows no doubt" {
  with_server(() => {
    run = replay(sign_up("ann"), early_pump(), [])
    expect run.json_at("report.passages")
      == `[{"station":"launcher","distance_m":0,"at":"2027-01-07T06:02:00.000Z"}]`
    expect unseen(run) == "valve 1, receiver 1"
    expect not run.contains("\"launch\"") and not run.contains("expected_speed")
  })
}

test "a launch rules out a pump that started before it" {
  with_server(() => {
    ann = sign_up("ann")
    run = replay(ann, early_pump(), [launch("06:25:00", "06:30:00")])
    expect passages(run) == "launcher 06:30, valve 06:40, receiver 06:50"
    expect run.json_at("plan.launch")
      == `{"earliest":"2027-01-07T06:25:00Z","latest":"2027-01-07T06:30:00Z"}`

    too_early = replay(ann, early_pump(), [launch("06:25:00", "06:29:59")])
    expect passages(too_early) == "valve 06:40, receiver 06:50"
    expect unseen(too_early) == "launcher 2"
  })
}

test "a launch needs no station at 0 m" {
  with_server(() => {
    (ann, fields) = (sign_up("ann"), [launch("06:10:00", "06:10:00")])
    expect passages(replay(ann, only("valve", [14, 15]), fields)) == "valve 06:15"
    expect passages(replay(ann, only("valve", [30]), fields)) == "valve 06:30"
    expect unseen(replay(ann, only("valve", [31]), fields)) == "valve 1"
    expect passages(replay(ann, only("valve", [31]), fields, min_speed: 0)) == "valve 06:31"
  })
}

// Returns the message that a plan with this field is refused with.
fn refusal(operator: TestClient, field: Text, min_speed: Int = 1) -> Text {
  reply = operator.post("/runs", plan_of(only("valve", []), [field], min_speed))
  expect reply.status() == 400
  reply.text_at("message")
}

test "a launch needs both of its times, in order, and as a log would have them" {
  with_server(() => {
    ann = sign_up("ann")
    for field in [
      `"launch":{"earliest":"2027-01-07T06:25:00Z"}`,
      `"launch":{"latest":"2027-01-07T06:25:00Z"}`,
      `"launch":{"earliest":"2027-01-07T06:25:00","latest":"2027-01-07T06:30:00Z"}`,
      `"launch":{"earliest":"2027-01-07T06:25:00Z","latest":"9999-12-31T23:00:00-01:00"}`,
      `"launch":{"earliest":1799303100,"latest":1799303400}`,
      `"launch":"2027-01-07T06:25:00Z"`,
      launch("06:30:00", "06:25:00"),
      launch("06:30:00.000001", "06:30:00"),
    ] {
      expect refusal(ann, field).contains("launch")
    }
  })
}

test "a launch's times may have any zone, and count to the microsecond" {
  field =
    `"launch":{"earliest":"2027-01-07T07:30:00.0000009+01:00","latest":"2027-01-07T06:30:00Z"}`
  with_server(() => {
    expect passages(replay(sign_up("ann"), only("launcher", [2, 30]), [field])) == "launcher 06:30"
  })
}

test "with an expected speed, the track with the most passages is reported" {
  with_server(() => {
    run = replay(sign_up("ann"), early_pump(), [expected_speed("2")])
    expect passages(run) == "launcher 06:30 sure [], valve 06:40 sure [], receiver 06:50 sure []"
    expect speeds(run) == "2.000 2.000" and unseen(run) == ""
    expect run.json_at("plan.expected_speed_m_per_s") == "2.000"
  })
}

test "of two longest tracks, the one that misses less is reported, or else the earlier" {
  with_server(() => {
    ann = sign_up("ann")
    run = replay(ann, line([10], [16, 21], [30]), [expected_speed("2")])
    expect passages(run)
      == "launcher 06:10 sure [], valve 06:21 doubtful [06:16], receiver 06:30 sure []"
    expect speeds(run) == "1.818 2.222"

    tied = replay(ann, line([10], [18, 22], [30]), [expected_speed("2")])
    expect passages(tied)
      == "launcher 06:10 sure [], valve 06:18 doubtful [06:22], receiver 06:30 sure []"
  })
}

test "a station is skipped for a smaller miss, but not if that costs a passage" {
  with_server(() => {
    ann = sign_up("ann")
    run = replay(ann, line([10], [28], [30]), [expected_speed("2")])
    expect passages(run) == "launcher 06:10 sure [], receiver 06:30 doubtful []"
    expect unseen(run) == "valve 1"

    longer = replay(ann, line([10], [28], [30, 33]), [expected_speed("2")])
    expect passages(longer) == "launcher 06:10 sure [], valve 06:28 sure [], receiver 06:33 sure []"
    expect speeds(longer) == "1.111 4.000"
  })
}

test "with both fields, a step that's out of reach is in no track, but counts as rejected" {
  with_server(() => {
    fields = [expected_speed("2"), launch("06:25:00", "06:29:59")]
    run = replay(sign_up("ann"), early_pump().reversed(), fields)
    expect passages(run) == "valve 06:40 sure [], receiver 06:50 sure []"
    expect unseen(run) == "launcher 2"
  })
}

test "with an expected speed and no steps in reach, every station is unseen" {
  with_server(() => {
    fields = [expected_speed("2"), launch("06:55:00", "06:55:00")]
    run = replay(sign_up("ann"), line([2, 30], [], [50]), fields)
    expect passages(run) == "" and speeds(run) == ""
    expect unseen(run) == "launcher 2, valve 0, receiver 1"
  })
}

test "a passage has up to five other times, all of them in reach" {
  with_server(() => {
    (ann, logs) = (sign_up("ann"), only("launcher", [2, 4, 6, 8, 10, 12, 14]))
    expect passages(replay(ann, logs, [expected_speed("2")]))
      == "launcher 06:02 doubtful [06:04 06:06 06:08 06:10 06:12]"
    expect passages(replay(ann, logs, [expected_speed("2"), launch("06:11:00", "06:14:00")]))
      == "launcher 06:12 doubtful [06:14]"
  })
}

test "the control room's results show the same doubts, even after a restart" {
  with_server(() => {
    fields = [expected_speed("2"), launch("06:00:00", "06:10:00")]
    run = replay(sign_up("ann"), line([10], [16, 21], [30]), fields)
    expect run.json_at("report.passages.1.doubtful") == "true"
    expect run.json_at("report.passages.1.other_times") == `["2027-01-07T06:16:00.000Z"]`

    kill()
    start([])
    expect log_in("control").get("/results").json_at("runs") == "[{run.body}]"
  })
}

fn every_two_minutes(count: Size) -> List<Minute> { List.filled_by(count, i => 2 + 2 * i) }

test "with an expected speed, a run fails with 10,001 steps in reach, and finishes with 10,000" {
  set_time_limit(5m)
  with_server(() => {
    ann = sign_up("ann")
    failed = replay(ann, only("launcher", every_two_minutes(10_001)), [expected_speed("2")])
    expect failed.text_at("status") == "failed"
    expect failed.text_at("problem")
      == "With an expected speed, a run may have 10,000 steps in reach. "
        + "This one has more, and launcher has the most, with 10,001."

    run = "/runs/{failed.text_at("id")}"
    expect ann.put("{run}/logs/launcher", log_with_pulses(every_two_minutes(10_000)), :text)
        .status()
      == 204
    expect passages(replay_run(ann, run))
      == "launcher 06:02 doubtful [06:04 06:06 06:08 06:10 06:12]"
  })
}

test "there's no limit on steps without an expected speed, or on those that are out of reach" {
  set_time_limit(5m)
  with_server(() => {
    (ann, logs) = (sign_up("ann"), only("launcher", every_two_minutes(10_001)))
    expect passages(replay(ann, logs, [])) == "launcher 06:02"
    expect passages(replay(ann, logs, [expected_speed("2"), launch("06:00:00", "06:03:00")]))
      == "launcher 06:02 sure []"
  })
}

test "an expected speed is above 0, within the bounds, and has up to three decimals" {
  with_server(() => {
    ann = sign_up("ann")
    for speed in ["0.999", "4.001", "2.0005", "-2", "1001", "true"] {
      expect refusal(ann, expected_speed(speed)).contains("expected_speed_m_per_s")
    }

    expect refusal(ann, expected_speed("0"), min_speed: 0).contains("expected_speed_m_per_s")
    for speed in ["1", "4"] {
      expect ann.post("/runs", plan_of(only("valve", []), [expected_speed(speed)])).status() == 201
    }
  })
}

test "a field that's null counts as left out" {
  with_server(() => {
    ann = sign_up("ann")
    run = replay(ann, early_pump(), [`"launch":null`, expected_speed("null")])
    plain = replay(ann, early_pump(), [])
    for part in ["plan", "report"] { expect run.json_at(part) == plain.json_at(part) }
  })
}
