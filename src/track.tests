import ./choosing/first_fit
import ./fixtures { three_stations }

// A saved run's claim rests on this, and would still be proved if it allowed too much.
test "a track is for its own plan, and for none with other stations or bounds" {
  var plan = three_stations()
  track = first_fit.choose(plan, station => match station.name {
    "a" => [Moment.from_seconds(100)]
    "b" => []
    else => [Moment.from_seconds(3100)]
  })

  claim track.is_for(plan)

  match each(0..6) {
    0 => plan.stations[0].name = "z"
    1 => plan.stations[1].name = "z"
    2 => plan.stations[0].distance_m = 1
    3 => plan.stations[1].distance_m = 1
    4 => plan.stations.truncate(2)
    else => plan.speed_m_per_s.max = 6
  }

  claim not track.is_for(plan)
}
