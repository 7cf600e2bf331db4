// Follows the pig down the line, accepting at most one of each station's steps as its passage.
import server/store
import ./plan { Metres, MetresPerSecond, Plan, SpeedBounds, Station, StationName }

pub data Passage { station: StationName, distance_m: Metres, at: Moment }

// A station with no passage. If it had any steps, none of them fitted the passage before.
pub data Unseen { station: StationName, distance_m: Metres, steps_rejected: Size }

// Only this module can make a Track, so every one that's stored or sent keeps this claim.
pub type Track {
  pub readonly bounds: SpeedBounds,
  pub readonly passages: List<Passage> = [],
  pub readonly unseen: List<Unseen> = [],
}
  claim every i in 1..@passages.size { can_follow(@passages[i - 1], @passages[i], @bounds) }

pub Track is store.Row

// The rule, as the spec has it. A speed's units are millimetres a second, and nothing is rounded.
spec fn is_plausible(from: Passage, to: Passage, bounds: SpeedBounds) -> Bool {
  millimetres = (to.distance_m - from.distance_m) * 1000
  micros = to.at.micros() - from.at.micros()
  from.distance_m < to.distance_m
    and from.at < to.at
    and bounds.min.units * micros <= millimetres * 1_000_000 <= bounds.max.units * micros
}

fn can_follow(from: Passage, to: Passage, bounds: SpeedBounds) -> Bool {
  claim result == is_plausible(from, to, bounds)

  (distance, time) = (nanometres_between(from, to), i128(micros_between(from, to)))
  distance > 0 and time > 0 and time * bounds.min.units <= distance <= time * bounds.max.units
}

// Nanometres over microseconds are millimetres a second.
fn nanometres_between(from: Passage, to: Passage) -> Int {
  (to.distance_m - from.distance_m) * 1_000_000_000
}

fn micros_between(from: Passage, to: Passage) -> Int { to.at.micros() - from.at.micros() }

fn passage_at(station: Station, at: Moment) -> Passage {
  Passage { station: station.name, distance_m: station.distance_m, at }
}

// The first passage has nothing to follow, so any step will do for it.
spec fn Track.allows(self, station: Station, at: Moment) -> Bool {
  last = @passages.last() else return true
  is_plausible(last, Passage { station: station.name, distance_m: station.distance_m, at }, @bounds)
}

// Adds the next station down the line, given the times of its steps.
fn Track.visit(edit self, station: Station, steps: [Moment]) {
  // The first step that fits is the passage, and the station is unseen only if none does.
  claim if steps.first_where(at => (old self).allows(station, at)) is some(at) {
    @passages
        == old @passages + [Passage { station: station.name, distance_m: station.distance_m, at }]
      and @unseen == old @unseen
  } else {
    @passages == old @passages
      and @unseen
        == old @unseen + [
          Unseen {
            station: station.name,
            distance_m: station.distance_m,
            steps_rejected: steps.size,
          },
        ]
  }

  claim @bounds == old @bounds

  fitting = steps.first_where(at => {
    last = @passages.last() else return true
    can_follow(last, passage_at(station, at), @bounds)
  })

  if fitting is some(at) {
    @passages.push(passage_at(station, at))
  } else {
    @unseen.push(Unseen {
      station: station.name,
      distance_m: station.distance_m,
      steps_rejected: steps.size,
    })
  }
}

// How many times the report names a station, with a passage or as unseen.
spec fn Track.mentions(self, name: Str) -> Int {
  @passages.count(passage => passage.station == name) + @unseen.count(each => each.station == name)
}

// Visits the plan's stations in order of distance. `steps_at` returns the times of one station's
// steps, earliest first, so only one log needs to be in memory at a time.
pub fn follow<E>(plan: Plan, steps_at: fn(Station) -> List<Moment> fails E) -> Track fails E {
  claim if succeeds { result.bounds == plan.speed_m_per_s }
  claim if succeeds {
    every station in plan.stations { result.mentions(station.name) == 1 }
  }

  var track = Track { bounds: plan.speed_m_per_s }
  stations = plan.stations.sorted_by(station => station.distance_m)
  for done, station in stations {
    invariant track.bounds == plan.speed_m_per_s
    invariant every name: Text {
      track.mentions(name) == stations[..done].count(each => each.name == name)
    }

    track.visit(station, steps_at(station))
  }

  track
}

// The stretch from one passage to the next, which spans any unseen stations between them.
pub data Segment { from: StationName, to: StationName, speed: MetresPerSecond }

// Whether `speed` is the distance over the time, to the nearest millimetre a second, with halves
// rounded up. So the exact speed is from half a unit under it to just less than half a unit over.
pub spec fn is_speed_between(speed: MetresPerSecond, from: Passage, to: Passage) -> Bool {
  half_millimetres = (to.distance_m - from.distance_m) * 2000
  micros = to.at.micros() - from.at.micros()
  (2 * speed.units - 1) * micros <= half_millimetres * 1_000_000 < (2 * speed.units + 1) * micros
}

pub fn Track.segments(self) -> List<Segment> {
  claim result.size == max(@passages.size - 1, 0)
  claim every i, segment in result {
    segment.from == @passages[i].station
      and segment.to == @passages[i + 1].station
      and is_speed_between(segment.speed, @passages[i], @passages[i + 1])
  }

  // The harm: rounding never shows a speed that the operator ruled out.
  claim every segment in result { @bounds.min <= segment.speed <= @bounds.max }

  var segments = List<Segment>()
  for i in 1..@passages.size {
    (from, to) = (@passages[i - 1], @passages[i])
    segments.push(Segment {
      from: from.station,
      to: to.station,
      speed: speed_between(from, to, @bounds),
    })
  }

  segments
}

fn speed_between(from: Passage, to: Passage, bounds: SpeedBounds) -> MetresPerSecond {
  proved require is_plausible(from, to, bounds)
  claim is_speed_between(result, from, to)
  claim bounds.min <= result <= bounds.max

  micros = micros_between(from, to)
  MetresPerSecond.units((2 * nanometres_between(from, to) + micros) / (2 * micros))
}

// The harm: the pig is never reported going backward, or in two places at once, between any two of
// its passages.
pub proof fn never_goes_backward(track: Track, earlier: Int, later: Int) {
  require 0 <= earlier < later < track.passages.size
  claim track.passages[earlier].distance_m < track.passages[later].distance_m
  claim track.passages[earlier].at < track.passages[later].at

  if earlier < later - 1 { never_goes_backward(track, earlier, later - 1) }
}
