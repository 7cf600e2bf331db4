import ../fixtures { three_stations }
import ../plan { SpeedBounds }
import ../segments { segments_of }

// Follows a pig past the stations a, b and c, which have steps at these numbers of seconds.
fn track_of(a: [Int], b: [Int], c: [Int], plan: Plan = three_stations()) -> Track {
  choose(plan, station => {
    seconds = match station.name {
      "a" => a
      "b" => b
      else => c
    }

    seconds.map(second => Moment.from_seconds(second))
  })
}

fn Track.seen(self) -> Text {
  @passages.map(passage => "{passage.station}@{passage.at.seconds()}").join(" ")
}

fn Track.speeds(self) -> Text {
  segments_of(self).map(segment => "{segment.from}-{segment.to} {segment.speed}").join(", ")
}

test "a pig is followed down the line, however the stations were listed" {
  plan = three_stations()
  stations = each(plan.stations, plan.stations.reversed())
  track = track_of([100], [600], [900], Plan { ..plan, stations })
  expect track.seen() == "a@100 b@600 c@900" and track.unseen == []
  expect track.speeds() == "a-b 2.000, b-c 3.333"
}

test "a step is rejected if it's before the last passage, at the same time, too soon or too late" {
  track = track_of([100], [each(50, 100, 299, 2101)], [])
  expect track.seen() == "a@100"
  expect track.unseen.map(each => (each.station, each.steps_rejected)) == [("b", 1), ("c", 0)]
}

test "a speed that's exactly on a bound is plausible" {
  expect track_of([100], [300], [2300]).speeds() == "a-b 5.000, b-c 0.500"
}

test "a speed that's just outside a bound is rejected, though it would round to the bound" {
  at = each(Moment.from_seconds(200) - 1us, Moment.from_seconds(2000) + 1us)
  track = choose(three_stations(), station => match station.name {
    "a" => [Moment.epoch()]
    "b" => [at]
    else => []
  })

  expect track.seen() == "a@0"
}

test "of several steps, the earliest that fits is the passage" {
  expect track_of([100, 150], [20, 120, 600, 700], [650, 1200]).seen() == "a@100 b@600 c@1200"
}

test "a segment spans an unseen station, and the first station may be unseen too" {
  expect track_of([100], [], [3100]).speeds() == "a-c 0.667"
  expect track_of([], [600], [900]).seen() == "b@600 c@900"
  expect track_of([], [], []).unseen.size == 3
}

test "with no lower bound, a pig may take thousands of years" {
  plan = Plan { ..three_stations(), speed_m_per_s: SpeedBounds { min: 0, max: 1000 } }
  expect track_of([-62_000_000_000], [253_000_000_000], [], plan).speeds() == "a-b 0.000"
}
