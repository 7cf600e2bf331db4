// Allowing for a logger whose clock is off, through the whole server.
import server/scenarios
import ./clients { sign_up, with_server }
import ./north_line { Logged, line, plan_of }

with scenarios

// Gives the valve this `clock_ahead_s`, which is any JSON.
fn with_valve_clock(logs: [Logged], ahead: Str) -> List<Logged> {
  logs.map(log => if log.station == "valve" { Logged { ..log, clock_ahead_s: ahead } } else { log })
}

// The pig went at a steady 2 m/s, but the valve's clock is two minutes fast.
fn fast_valve() -> List<Logged> { line([10], [22], [30]) }

test "a plan shows clock_ahead_s for a station that was given a number, even 0, and for no other" {
  with_server(() => {
    ann = sign_up("ann")
    for ahead in ["120", "0", "86400", "-86400", "null"] {
      run = ann.post("/runs", plan_of(with_valve_clock(fast_valve(), ahead), []))
      shown = if ahead == "null" { "" } else { ",\"clock_ahead_s\":{ahead}" }
      expect run.json_at("plan.stations")
        == `[{"name":"launcher","distance_m":0,"threshold_mbar":100},`
          + `{"name":"valve","distance_m":1200,"threshold_mbar":100`
          + shown
          + "},"
          + `{"name":"receiver","distance_m":2400,"threshold_mbar":100}]`
    }
  })
}

test "a clock_ahead_s that isn't a whole number from -86400 to 86400 is refused by name" {
  with_server(() => {
    ann = sign_up("ann")
    for ahead in [
      "86401",
      "-86401",
      "1.5",
      `"120"`,
      `""`,
      "true",
      "[]",
      "\{}",
      "1e30",
      "9".repeat(30),
    ] {
      reply = ann.post("/runs", plan_of(with_valve_clock(fast_valve(), ahead), []))
      expect reply.status() == 400 and reply.text_at("message").contains("clock_ahead_s")
    }
  })
}
