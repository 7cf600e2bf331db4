// Which steps the pig could have made, given when it was launched.
import ./plan { Launch, Metres, SpeedBounds }

// Whether a pig that left 0 m during the launch could be at this distance at this time. Farther on,
// the first and fastest such pig has got there, and the last and slowest hasn't gone by.
pub spec fn is_in_reach(launch: Launch?, bounds: SpeedBounds, distance_m: Int, at: Moment) -> Bool {
  times = launch else return true
  since_earliest = at.micros() - times.earliest.moment().micros()
  since_latest = at.micros() - times.latest.moment().micros()
  if distance_m == 0 { return since_latest <= 0 <= since_earliest }
  bounds.min.units * since_latest
    <= distance_m * 1000 * 1_000_000
    <= bounds.max.units * since_earliest
}

pub fn can_reach(launch: Launch?, bounds: SpeedBounds, distance_m: Metres, at: Moment) -> Bool {
  claim result == is_in_reach(launch, bounds, distance_m, at)

  times = launch else return true
  (earliest, latest) = (times.earliest.moment(), times.latest.moment())
  if distance_m == 0 { return earliest <= at <= latest }

  // Microseconds times millimetres a second are nanometres.
  nearest = i128(at.micros() - latest.micros()) * bounds.min.units
  farthest = i128(at.micros() - earliest.micros()) * bounds.max.units
  nearest <= distance_m * 1_000_000_000 <= farthest
}

// Whether a pig that left 0 m at `left` / `parts` microseconds, which is during the launch, gets to
// this distance at this time at a speed within the bounds.
spec fn could_have_left(
  launch: Launch,
  bounds: SpeedBounds,
  distance_m: Int,
  at: Moment,
  left: Int,
  parts: Int,
) -> Bool {
  taken = at.micros() * parts - left
  parts > 0
    and launch.earliest.moment().micros() * parts <= left <= launch.latest.moment().micros() * parts
    and taken > 0
    and bounds.min.units * taken <= distance_m * 1_000_000_000 * parts <= bounds.max.units * taken
}

// The harm: a step that the pig could have made is never ruled out.
pub proof fn pig_is_in_reach(
  launch: Launch,
  bounds: SpeedBounds,
  distance_m: Metres,
  at: Moment,
  left: Int,
  parts: Int,
) {
  require distance_m > 0, could_have_left(launch, bounds, distance_m, at, left, parts)
  claim is_in_reach(launch, bounds, distance_m, at)
}

// The harm: a step in reach could have been the pig's. It left as early as it could, or if that
// would make it too slow, just in time to get there at the lowest speed.
pub proof fn in_reach_could_be_pig(
  launch: Launch,
  bounds: SpeedBounds,
  distance_m: Metres,
  at: Moment,
) {
  require distance_m > 0, is_in_reach(launch, bounds, distance_m, at)
  claim could_have_left(launch, bounds, distance_m, at, launch.earliest.moment().micros(), 1)
    or could_have_left(
      launch,
      bounds,
      distance_m,
      at,
      at.micros() * bounds.min.units - distance_m * 1_000_000_000,
      bounds.min.units,
    )
}
