import ./fixtures { three_stations }

// Follows a pig past the stations a, b and c, which have steps at these numbers of seconds.
fn track_of(a: [Int], b: [Int], c: [Int], plan: Plan = three_stations()) -> Track {
  follow(plan, station => {
    seconds = match station.name {
      "a" => a
      "b" => b
      else => c
    }

    seconds.map(second => Moment.from_seconds(second))
  })
}

fn Track.seen(self) -> Text {
  @passages.map(passage => "{passage.station}@{passage.at.seconds()}").join(" ")
}

fn Track.speeds(self) -> Text {
  @segments().map(segment => "{segment.from}-{segment.to} {segment.speed}").join(", ")
}

test "a pig is followed down the line, however the stations were listed" {
  plan = three_stations()
  stations = each(plan.stations, plan.stations.reversed())
  track = track_of([100], [600], [900], Plan { ..plan, stations })
  expect track.seen() == "a@100 b@600 c@900" and track.unseen == []
  expect track.speeds() == "a-b 2.000, b-c 3.333"
}

test "a step is rejected if it's before the last passage, at the same time, too soon or too late" {
  track = track_of([100], [each(50, 100, 299, 2101)], [])
  expect track.seen() == "a@100"
  expect track.unseen.map(each => (each.station, each.steps_rejected)) == [("b", 1), ("c", 0)]
}

test "a speed that's exactly on a bound is plausible" {
  expect track_of([100], [300], [2300]).speeds() == "a-b 5.000, b-c 0.500"
}

// A kilometre in 640 s is 1.5625 m/s. Rounding down, or to the even digit, would show 1.562.
test "a speed that ends in exactly half of 0.001 m/s is rounded up, and one just under isn't" {
  expect track_of([0], [640], []).speeds() == "a-b 1.563"

  later = Moment.from_seconds(640) + 1us
  track =
    follow(three_stations(), station => [if station.name == "a" { Moment.epoch() } else { later }])
  expect track.speeds() == "a-b 1.562"
}

test "a speed that's just outside a bound is rejected, though it would round to the bound" {
  at = each(Moment.from_seconds(200) - 1us, Moment.from_seconds(2000) + 1us)
  track = follow(three_stations(), station => match station.name {
    "a" => [Moment.epoch()]
    "b" => [at]
    else => []
  })

  expect track.seen() == "a@0"
}

test "of several steps, the earliest that fits is the passage" {
  expect track_of([100, 150], [20, 120, 600, 700], [650, 1200]).seen() == "a@100 b@600 c@1200"
}

test "a segment spans an unseen station, and the first station may be unseen too" {
  expect track_of([100], [], [3100]).speeds() == "a-c 0.667"
  expect track_of([], [600], [900]).seen() == "b@600 c@900"
  expect track_of([], [], []).unseen.size == 3
}

test "with no lower bound, a pig may take thousands of years" {
  plan = Plan { ..three_stations(), speed_m_per_s: SpeedBounds { min: 0, max: 1000 } }
  expect track_of([-62_000_000_000], [253_000_000_000], [], plan).speeds() == "a-b 0.000"
}

// A saved run's claim rests on this, and would still be proved if it allowed too much.
test "a track is for its own plan, and for none with other stations or bounds" {
  track = track_of([100], [], [3100])
  var plan = three_stations()
  claim track.is_for(plan)

  match each(0..6) {
    0 => plan.stations[0].name = "z"
    1 => plan.stations[1].name = "z"
    2 => plan.stations[0].distance_m = 1
    3 => plan.stations[1].distance_m = 1
    4 => plan.stations.truncate(2)
    else => plan.speed_m_per_s.max = 6
  }

  claim not track.is_for(plan)
}
