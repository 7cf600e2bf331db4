import time { Timestamp }
import ./plan { MetresPerSecond }

fn second(n: Int) -> Moment { Moment.from_seconds(n) }

fn launch_between(earliest: Moment, latest: Moment) -> Launch {
  Launch { earliest: Timestamp.of(earliest), latest: Timestamp.of(latest) }
}

// The launch is from 100 s to 200 s.
fn reaches(
  distance_m: Metres,
  at: Moment,
  min: MetresPerSecond = 1,
  max: MetresPerSecond = 4,
) -> Bool {
  can_reach(launch_between(second(100), second(200)), SpeedBounds { min, max }, distance_m, at)
}

test "without a launch, every step is in reach" (
  bounds: SpeedBounds,
  distance_m: Metres,
  at: Moment,
) {
  expect can_reach(none, bounds, distance_m, at)
}

test "a step at 0 m is in reach between the launch's times, whatever the bounds" {
  (min, max): (MetresPerSecond, MetresPerSecond) = each((1, 4), (0, 4), (0, 0))
  expect reaches(0, second(each(100, 150, 200)), min, max)
  expect not reaches(0, each(second(100) - 1us, second(200) + 1us), min, max)
}

test "a step farther on is in reach from the first and fastest pig to the last and slowest" {
  expect reaches(1200, second(each(400, 900, 1400)))
  expect not reaches(1200, each(second(0), second(150), second(400) - 1us, second(1400) + 1us))
}

test "with no lower bound no step is too late, and a pig that can't move reaches none" {
  expect reaches(20_000_000, second(253_000_000_000), 0, 1000)
  expect not reaches(1, second(each(-62_000_000_000, 100)), 0, 1000)
  expect not reaches(1, second(each(0, 100, 150, 253_000_000_000)), 0, 0)
}

// A metre at 3 m/s takes 333,333.3 us.
test "the pig may have left between two microseconds" {
  launch = launch_between(second(0), second(0) + 1us)
  micros = each(333_333, 333_334, 333_335)
  expect can_reach(launch, SpeedBounds { min: 3, max: 3 }, 1, second(0) + 1us * micros)
    == (micros == 333_334)
}
