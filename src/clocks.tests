// Allowing for a logger whose clock is off, through the whole server.
import server/scenarios { Reply, TestClient, kill, start }
import ./clients { create_run_with, log_in, replay_run, sign_up, with_server }
import ./fixtures { log_of_rows }
import ./north_line {
  Logged, expected_speed, launch, line, log_with_pulses, only, passages, plan_of, replay, speeds,
  unseen,
}

with scenarios

// Gives the valve this `clock_ahead_s`, which is any JSON.
fn with_valve_clock(logs: [Logged], ahead: Str) -> List<Logged> {
  logs.map(log => if log.station == "valve" { Logged { ..log, clock_ahead_s: ahead } } else { log })
}

// The pig went at a steady 2 m/s, but the valve's clock is two minutes fast.
fn fast_valve() -> List<Logged> { line([10], [22], [30]) }

test "a plan shows clock_ahead_s for a station that was given a number, even 0, and for no other" {
  with_server(() => {
    ann = sign_up("ann")
    for ahead in ["120", "0", "86400", "-86400", "null"] {
      run = ann.post("/runs", plan_of(with_valve_clock(fast_valve(), ahead), []))
      shown = if ahead == "null" { "" } else { ",\"clock_ahead_s\":{ahead}" }
      expect run.json_at("plan.stations")
        == `[{"name":"launcher","distance_m":0,"threshold_mbar":100},`
          + `{"name":"valve","distance_m":1200,"threshold_mbar":100`
          + shown
          + "},"
          + `{"name":"receiver","distance_m":2400,"threshold_mbar":100}]`
    }
  })
}

test "a clock_ahead_s that isn't a whole number from -86400 to 86400 is refused by name" {
  with_server(() => {
    ann = sign_up("ann")
    for ahead in [
      "86401",
      "-86401",
      "1.5",
      `"120"`,
      `""`,
      "true",
      "[]",
      "\{}",
      "1e30",
      "9".repeat(30),
    ] {
      reply = ann.post("/runs", plan_of(with_valve_clock(fast_valve(), ahead), []))
      expect reply.status() == 400 and reply.text_at("message").contains("clock_ahead_s")
    }
  })
}

test "a clock that's left out, null or 0 is right" {
  with_server(() => {
    ann = sign_up("ann")
    plain = replay(ann, fast_valve(), [])
    expect passages(plain) == "launcher 06:10, valve 06:22, receiver 06:30"
    expect speeds(plain) == "1.667 2.500" and not plain.contains("clock")
    for ahead in ["null", "0"] {
      run = replay(ann, with_valve_clock(fast_valve(), ahead), [])
      expect run.json_at("report") == plain.json_at("report")
    }
  })
}

test "a fast clock is corrected in the report and the results, even after a restart, but not in the log" {
  with_server(() => {
    ann = sign_up("ann")
    run = replay(ann, with_valve_clock(fast_valve(), "120"), [])
    expect run.json_at("report.passages.1")
      == `{"station":"valve","distance_m":1200,"at":"2027-01-07T06:20:00.000Z"}`
    expect speeds(run) == "2.000 2.000"
    expect run.int_at("plan.stations.1.clock_ahead_s") == 120
    expect log_in("control").get("/results").json_at("runs") == "[{run.body}]"

    kill()
    start([])
    path = "/runs/{run.text_at("id")}"
    expect ann.get(path).body == run.body
    expect ann.get("{path}/logs/valve").body == log_with_pulses([22])
  })
}

test "a clock that's behind has a negative clock_ahead_s" {
  with_server(() => {
    run = replay(sign_up("ann"), with_valve_clock(line([10], [18], [30]), "-120"), [])
    expect passages(run) == "launcher 06:10, valve 06:20, receiver 06:30"
    expect speeds(run) == "2.000 2.000"
  })
}

test "every clock may be off, by up to a day either way" {
  (ahead, hour) =
    each(("3600", "2027-01-07T05"), ("86400", "2027-01-06T06"), ("-86400", "2027-01-08T06"))

  with_server(() => {
    logs = line([10], [20], [30]).map(log => Logged { ..log, clock_ahead_s: ahead })
    run = replay(sign_up("ann"), logs, [])
    for i, minute in [10, 20, 30] {
      expect run.text_at("report.passages.{i}.at") == "{hour}:{minute}:00.000Z"
    }

    expect speeds(run) == "2.000 2.000"
  })
}

test "a passage's other times are corrected too" {
  with_server(() => {
    logs = with_valve_clock(line([10], [17, 22], [30]), "60")
    run = replay(sign_up("ann"), logs, [expected_speed("2")])
    expect passages(run)
      == "launcher 06:10 sure [], valve 06:21 doubtful [06:16], receiver 06:30 sure []"
    expect speeds(run) == "1.818 2.222"
  })
}

test "the speed bounds and a track's miss go by true times" {
  with_server(() => {
    ann = sign_up("ann")

    // By the valve's clock, only the first of its steps fits. In truth, only the second does.
    summer_time = replay(ann, with_valve_clock(line([10], [20, 80], [30]), "3600"), [])
    expect passages(summer_time) == "launcher 06:10, valve 06:20, receiver 06:30"

    too_soon = replay(ann, with_valve_clock(line([10], [15], [30]), "1"), [])
    expect unseen(too_soon) == "valve 1"

    logs = with_valve_clock(line([10], [20, 24], [30]), "240")
    expect passages(replay(ann, logs, [expected_speed("2")]))
      == "launcher 06:10 sure [], valve 06:20 doubtful [06:16], receiver 06:30 sure []"
  })
}

test "a launch is in true time, and so are the steps that are in its reach" {
  with_server(() => {
    (ann, fields) = (sign_up("ann"), [launch("06:10:00", "06:10:00")])
    logs = [Logged { station: "launcher", steps: [10, 12], clock_ahead_s: "120" }]
    run = replay(ann, logs, fields)
    expect passages(run) == "launcher 06:10"
    expect run.text_at("plan.launch.earliest") == "2027-01-07T06:10:00Z"
    expect passages(replay(ann, logs, fields + [expected_speed("2")])) == "launcher 06:10 sure []"

    // The valve is in reach from 06:15 to 06:30.
    expect passages(replay(ann, with_valve_clock(only("valve", [16, 32]), "120"), fields))
      == "valve 06:30"
  })
}

// Replays a launcher whose log has no step, and a sample at each of these times.
fn replay_times(operator: TestClient, ahead: Str, times: [Str]) -> Reply {
  plan = plan_of([Logged { station: "launcher", steps: [], clock_ahead_s: ahead }], [])
  log = log_of_rows(times.map(at => "{at},0,0"))
  replay_run(operator, create_run_with(operator, plan, [("launcher", log)]))
}

test "a run fails, and names the station, if a time would be corrected past the year 9999" {
  with_server(() => {
    ann = sign_up("ann")
    failed = replay_times(ann, "-1", ["9999-12-31T23:59:59Z"])
    expect failed.text_at("status") == "failed"
    expect failed.text_at("problem")
      == "The log of launcher has the time 9999-12-31T23:59:59.000Z, "
        + "which its clock_ahead_s puts outside the years 0 to 9999."

    expect unseen(replay_times(ann, "1", ["9999-12-31T23:59:59Z"])) == "launcher 0"
  })
}

test "every time in a log has to be correctable, to the microsecond, at both ends of the years" {
  with_server(() => {
    (ann, today) = (sign_up("ann"), "2027-01-07T06:00:00Z")
    for (ahead, inside, outside) in [
      ("86400", ["0000-01-02T00:00:00Z", today], ["0000-01-01T23:59:59.999999Z", today]),
      ("-86400", [today, "9999-12-30T23:59:59.999999Z"], [today, "9999-12-31T00:00:00Z"]),
    ] {
      expect unseen(replay_times(ann, ahead, inside)) == "launcher 0"
      expect replay_times(ann, ahead, outside)
        .text_at("problem")
        .starts_with("The log of launcher has")
    }

    widest = ["0000-01-01T00:00:00Z", "9999-12-31T23:59:59.999999999Z"]
    for ahead in ["null", "0"] {
      expect unseen(replay_times(ann, ahead, widest)) == "launcher 0"
    }

    expect unseen(replay_times(ann, "86400", [])) == "launcher 0"
  })
}

test "a time that's written outside the years isn't saved by its correction" {
  with_server(() => {
    run = replay_times(sign_up("ann"), "3600", ["9999-12-31T23:00:00-01:00"])
    expect run.text_at("problem").starts_with("The log of launcher can't be read")
  })
}
