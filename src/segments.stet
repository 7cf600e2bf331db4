// The speeds that a report shows between its passages.
import ./plan { MetresPerSecond, SpeedBounds, StationName }
import ./track { is_plausible, micros_between, nanometres_between, Passage, Track }

// The stretch from one passage to the next, which spans any unseen stations between them.
pub data Segment { from: StationName, to: StationName, speed: MetresPerSecond }

// Whether `speed` is the distance over the time, to the nearest millimetre a second, with halves
// rounded up. So the exact speed is from half a unit under it to just less than half a unit over.
pub spec fn is_speed_between(speed: MetresPerSecond, from: Passage, to: Passage) -> Bool {
  half_millimetres = (to.distance_m - from.distance_m) * 2000
  micros = to.at.micros() - from.at.micros()
  (2 * speed.units - 1) * micros <= half_millimetres * 1_000_000 < (2 * speed.units + 1) * micros
}

pub fn segments_of(track: Track) -> List<Segment> {
  claim result.size == max(track.passages.size - 1, 0)
  claim every i, segment in result {
    segment.from == track.passages[i].station
      and segment.to == track.passages[i + 1].station
      and is_speed_between(segment.speed, track.passages[i], track.passages[i + 1])
  }

  // The harm: rounding never shows a speed that the operator ruled out.
  claim every segment in result { track.bounds.min <= segment.speed <= track.bounds.max }

  var segments = List<Segment>()
  for i in 1..track.passages.size {
    (from, to) = (track.passages[i - 1], track.passages[i])
    segments.push(Segment {
      from: from.station,
      to: to.station,
      speed: speed_between(from, to, track.bounds),
    })
  }

  segments
}

fn speed_between(from: Passage, to: Passage, bounds: SpeedBounds) -> MetresPerSecond {
  proved require is_plausible(from, to, bounds)
  claim is_speed_between(result, from, to)
  claim bounds.min <= result <= bounds.max

  micros = micros_between(from, to)
  MetresPerSecond.units((2 * nanometres_between(from, to) + micros) / (2 * micros))
}
