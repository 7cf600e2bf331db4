// Follows the pig down the line, accepting at most one of each station's steps as its passage.
import server/store
import ./plan { Launch, Metres, MetresPerSecond, Plan, SpeedBounds, Station, StationName }
import ./reach { can_reach, is_in_reach }

pub data Passage {
  station: StationName,
  distance_m: Metres,
  at: Moment,
  doubt: Doubt? = none,  // if the plan has an expected speed
}

// A passage is doubtful if some longest track lacks it. `other_times` are the first few of its
// station's other steps that are in a longest track.
pub data Doubt { is_doubtful: Bool, other_times: List<Moment> }

// A station with no passage. All of its steps count as rejected, in reach or not.
pub data Unseen { station: StationName, distance_m: Metres, steps_rejected: Size }

// Only this module can make a Track, so every one that's stored or sent keeps this claim.
pub type Track {
  pub readonly bounds: SpeedBounds,
  pub readonly passages: List<Passage> = [],
  pub readonly unseen: List<Unseen> = [],
}
  claim every i in 1..@passages.size { can_follow(@passages[i - 1], @passages[i], @bounds) }

pub Track is store.Row

pub fn Track.new(
  bounds: SpeedBounds,
  take passages: List<Passage>,
  take unseen: List<Unseen>,
) -> Track {
  proved require every i in 1..passages.size { is_plausible(passages[i - 1], passages[i], bounds) }

  Track { bounds, passages, unseen }
}

// The rule, as the spec has it. A speed's units are millimetres a second, and nothing is rounded.
pub spec fn is_plausible(from: Passage, to: Passage, bounds: SpeedBounds) -> Bool {
  millimetres = (to.distance_m - from.distance_m) * 1000
  micros = to.at.micros() - from.at.micros()
  from.distance_m < to.distance_m
    and from.at < to.at
    and bounds.min.units * micros <= millimetres * 1_000_000 <= bounds.max.units * micros
}

pub fn can_follow(from: Passage, to: Passage, bounds: SpeedBounds) -> Bool {
  claim result == is_plausible(from, to, bounds)

  (distance, time) = (nanometres_between(from, to), i128(micros_between(from, to)))
  distance > 0 and time > 0 and time * bounds.min.units <= distance <= time * bounds.max.units
}

// Nanometres over microseconds are millimetres a second.
pub fn nanometres_between(from: Passage, to: Passage) -> Int {
  (to.distance_m - from.distance_m) * 1_000_000_000
}

pub fn micros_between(from: Passage, to: Passage) -> Int { to.at.micros() - from.at.micros() }

pub fn passage_at(station: Station, at: Moment) -> Passage {
  Passage { station: station.name, distance_m: station.distance_m, at }
}

// The first passage has nothing to follow, so any step in reach will do for it.
spec fn Track.allows(self, launch: Launch?, station: Station, at: Moment) -> Bool {
  if not is_in_reach(launch, @bounds, station.distance_m, at) { return false }
  last = @passages.last() else return true
  is_plausible(last, Passage { station: station.name, distance_m: station.distance_m, at }, @bounds)
}

spec fn Track.stops_before(self, station: Station) -> Bool {
  @passages.all(passage => passage.distance_m < station.distance_m)
    and @unseen.all(each => each.distance_m < station.distance_m)
}

// Adds the next station down the line, given the times of its steps.
fn Track.visit(edit self, launch: Launch?, station: Station, steps: [Moment]) {
  // The first step that fits is the passage, and the station is unseen only if none does.
  claim if steps.first_where(at => (old self).allows(launch, station, at)) is some(at) {
    @passages
        == old @passages + [Passage { station: station.name, distance_m: station.distance_m, at }]
      and @unseen == old @unseen
  } else {
    @passages == old @passages
      and @unseen
        == old @unseen + [
          Unseen {
            station: station.name,
            distance_m: station.distance_m,
            steps_rejected: steps.size,
          },
        ]
  }

  claim @bounds == old @bounds

  // Going down the line, that's right for this station, and stays right for the ones before it.
  claim if (old self).stops_before(station) { @accounts_for(launch, station, steps) }

  claim every nearer: Station {
    every its_steps: List<Moment> {
      if nearer.distance_m < station.distance_m
          and (old self).accounts_for(launch, nearer, its_steps) {
        @accounts_for(launch, nearer, its_steps)
      }
    }
  }

  fitting = steps.first_where(at => {
    if not can_reach(launch, @bounds, station.distance_m, at) { return false }
    last = @passages.last() else return true
    can_follow(last, passage_at(station, at), @bounds)
  })

  if fitting is some(at) {
    @passages.push(passage_at(station, at))
  } else {
    @unseen.push(Unseen {
      station: station.name,
      distance_m: station.distance_m,
      steps_rejected: steps.size,
    })
  }
}

// How many times the report names a station, with a passage or as unseen.
spec fn Track.mentions(self, name: Str) -> Int {
  @passages.count(passage => passage.station == name) + @unseen.count(each => each.station == name)
}

pub spec fn Passage.is_at(self, station: Station) -> Bool {
  @station == station.name and @distance_m == station.distance_m
}

pub spec fn Passage.is_same_step(self, other: Passage) -> Bool {
  @station == other.station and @distance_m == other.distance_m and @at == other.at
}

// Whether it has the plan's speed bounds, and each of the plan's stations at its own distance. With
// no more entries than that, it can't name a station twice, or one from another plan.
pub spec fn Track.is_for(self, plan: Plan) -> Bool {
  @bounds == plan.speed_m_per_s
    and @passages.size + @unseen.size == plan.stations.size
    and every station in plan.stations {
      @passages.any(passage => passage.is_at(station))
        or @unseen.any(
          each => each.station == station.name and each.distance_m == station.distance_m
        )
    }
}

// Whether a step at this station is in reach, and would follow the nearest passage that's closer to
// the launcher. If there's no such passage, any step in reach will do.
spec fn Track.fits(self, launch: Launch?, station: Station, at: Moment) -> Bool {
  if not is_in_reach(launch, @bounds, station.distance_m, at) { return false }
  previous = @passages.last_where(each => each.distance_m < station.distance_m) else return true
  is_plausible(
    previous,
    Passage { station: station.name, distance_m: station.distance_m, at },
    @bounds,
  )
}

// Whether the track says what it should about a station that has these steps. The first that fits
// is its passage, and it's unseen if none does. This goes by distance alone, and so doesn't depend
// on the order in which the stations were listed or visited.
pub spec fn Track.accounts_for(self, launch: Launch?, station: Station, steps: [Moment]) -> Bool {
  if steps.first_where(at => @fits(launch, station, at)) is some(at) {
    @passages.has(Passage { station: station.name, distance_m: station.distance_m, at })
  } else {
    @unseen.any(each => {
      each.station == station.name
        and each.distance_m == station.distance_m
        and each.steps_rejected == steps.size
    })
  }
}

// Whether the station has a passage, or else is unseen with all of its steps rejected.
pub spec fn Track.has_entry_for(self, station: Station, step_count: Int) -> Bool {
  @passages.any(passage => passage.is_at(station)) or @unseen.any(each => {
    each.station == station.name
      and each.distance_m == station.distance_m
      and each.steps_rejected == step_count
  })
}

pub spec fn Track.is_in_reach_of(self, launch: Launch?) -> Bool {
  every passage in @passages { is_in_reach(launch, @bounds, passage.distance_m, passage.at) }
}

// Visits the plan's stations in order of distance. `steps_at` returns the times of one station's
// steps, earliest first, so only one log needs to be in memory at a time.
pub fn follow<E>(plan: Plan, steps_at: fn(Station) -> List<Moment> fails E) -> Track fails E {
  claim if succeeds { result.is_for(plan) }
  claim if succeeds {
    every station in plan.stations { result.mentions(station.name) == 1 }
  }

  claim if succeeds {
    every i in 1..result.unseen.size {
      result.unseen[i - 1].distance_m < result.unseen[i].distance_m
    }
  }

  claim if succeeds {
    every station in plan.stations {
      any ask(asked, _) returned steps {
        asked == station and result.accounts_for(plan.launch, station, steps)
      }
    }
  }

  // The harm: a passage is never made up. Its time is one of the steps of the station that it
  // names.
  claim if succeeds {
    every passage in result.passages {
      any ask(asked, _) returned steps {
        plan.stations.has(asked) and passage.is_at(asked) and steps.has(passage.at)
      }
    }
  }

  claim if succeeds { result.is_in_reach_of(plan.launch) }
  claim if succeeds {
    every passage in result.passages { passage.doubt is none }
  }

  claim fails == ask failed _

  var track = Track { bounds: plan.speed_m_per_s }
  stations = plan.stations_by_distance()
  for done, station in stations {
    invariant track.bounds == plan.speed_m_per_s
    invariant track.is_in_reach_of(plan.launch)
    invariant every passage in track.passages { passage.doubt is none }
    invariant every name: Text {
      track.mentions(name) == stations[..done].count(each => each.name == name)
    }

    invariant every i in 0..done {
      any ask(asked, _) returned steps {
        asked == stations[i] and track.accounts_for(plan.launch, asked, steps)
      }
    }

    invariant if stations.get(done) is some(next) { track.stops_before(next) }

    invariant every passage in track.passages {
      any ask(asked, _) returned steps {
        plan.stations.has(asked) and passage.is_at(asked) and steps.has(passage.at)
      }
    }

    invariant track.passages.size + track.unseen.size == done
    invariant every i in 1..track.unseen.size {
      track.unseen[i - 1].distance_m < track.unseen[i].distance_m
    }

    track.visit(plan.launch, station, ask(station, steps_at))
  }

  track
}

// A claim can't name the calls of a parameter, so they're made through this.
pub fn ask<E>(station: Station, steps_at: fn(Station) -> List<Moment> fails E) -> List<Moment>
    fails E {
  steps_at(station)
}

// The stretch from one passage to the next, which spans any unseen stations between them.
pub data Segment { from: StationName, to: StationName, speed: MetresPerSecond }

// Whether `speed` is the distance over the time, to the nearest millimetre a second, with halves
// rounded up. So the exact speed is from half a unit under it to just less than half a unit over.
pub spec fn is_speed_between(speed: MetresPerSecond, from: Passage, to: Passage) -> Bool {
  half_millimetres = (to.distance_m - from.distance_m) * 2000
  micros = to.at.micros() - from.at.micros()
  (2 * speed.units - 1) * micros <= half_millimetres * 1_000_000 < (2 * speed.units + 1) * micros
}

pub fn Track.segments(self) -> List<Segment> {
  claim result.size == max(@passages.size - 1, 0)
  claim every i, segment in result {
    segment.from == @passages[i].station
      and segment.to == @passages[i + 1].station
      and is_speed_between(segment.speed, @passages[i], @passages[i + 1])
  }

  // The harm: rounding never shows a speed that the operator ruled out.
  claim every segment in result { @bounds.min <= segment.speed <= @bounds.max }

  var segments = List<Segment>()
  for i in 1..@passages.size {
    (from, to) = (@passages[i - 1], @passages[i])
    segments.push(Segment {
      from: from.station,
      to: to.station,
      speed: speed_between(from, to, @bounds),
    })
  }

  segments
}

fn speed_between(from: Passage, to: Passage, bounds: SpeedBounds) -> MetresPerSecond {
  proved require is_plausible(from, to, bounds)
  claim is_speed_between(result, from, to)
  claim bounds.min <= result <= bounds.max

  micros = micros_between(from, to)
  MetresPerSecond.units((2 * nanometres_between(from, to) + micros) / (2 * micros))
}

// The harm: the pig is never reported going backward, or in two places at once, between any two of
// its passages.
pub proof fn never_goes_backward(track: Track, earlier: Int, later: Int) {
  require 0 <= earlier < later < track.passages.size
  claim track.passages[earlier].distance_m < track.passages[later].distance_m
  claim track.passages[earlier].at < track.passages[later].at

  if earlier < later - 1 { never_goes_backward(track, earlier, later - 1) }
}
