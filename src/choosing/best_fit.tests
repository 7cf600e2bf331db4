import time { Timestamp }
import ../fixtures { three_stations }
import ../plan { Launch }
import ../pressure_log { BadLog }

// Gathers this many steps at the stations a, b and c, which are listed farthest first. A station
// with no count has a log that can't be read.
fn gather_counts(a: Size?, b: Size?, c: Size?) -> List<Findings> {
  plan = Plan { ..three_stations(), stations: three_stations().stations.reversed() }
  gather(plan, station => {
    count = [a, b, c][station.distance_m / 1000] else fail BadLog { problem: station.name }
    List.filled_by(count, second => Moment.from_seconds(second))
  })
}

test "the limit on steps is over all the stations" {
  expect gather_counts(3000, 4000, 3000).map(found => found.in_reach.size) == [3000, 4000, 3000]
  expect gather_counts(3000, 4000, 3001) fails TooManySteps { station: "b", count: 4000 }
}

test "the station with the most steps is named, even past the limit, and the nearest in a tie" {
  expect gather_counts(10_001, 0, 10_002) fails TooManySteps { station: "c", .. }
  expect gather_counts(1, 5000, 5000) fails TooManySteps { station: "b", .. }
}

test "only steps in reach count toward the station with the most" {
  launch = Launch { earliest: Timestamp.of(Moment.epoch()), latest: Timestamp.of(Moment.epoch()) }

  // Of a step every 100 ms, a has one in reach, b has those from 200 s, and c those from 400 s.
  expect gather(Plan { ..three_stations(), launch }, station => {
    List.filled_by(if station.name == "b" { 9000 } else { 10_000 }, i => Moment.from_ms(100 * i))
  }) fails TooManySteps { station: "b", count: 7000 }
}

test "an unreadable log is reported ahead of too many steps" {
  expect gather_counts(10_001, 0, none) fails BadLog { problem: "c" }
}
