// A run's report, and the rules that it keeps however its passages were chosen. There are two ways
// to choose them, in choosing/.
import server/store
import ./plan { Launch, Metres, Plan, SpeedBounds, Station, StationName }
import ./reach { is_in_reach }

pub data Passage {
  station: StationName,
  distance_m: Metres,
  at: Moment,
  doubt: Doubt? = none,  // if the plan has an expected speed
}

// A passage is doubtful if some longest track lacks it. `other_times` are the first few of its
// station's other steps that are in a longest track.
pub data Doubt { is_doubtful: Bool, other_times: List<Moment> }

// A station with no passage. All of its steps count as rejected, in reach or not.
pub data Unseen { station: StationName, distance_m: Metres, steps_rejected: Size }

// Only this module can make a Track, so every one that's stored or sent keeps this claim.
pub type Track {
  pub readonly bounds: SpeedBounds,
  pub readonly passages: List<Passage> = [],
  pub readonly unseen: List<Unseen> = [],
}
  claim every i in 1..@passages.size { can_follow(@passages[i - 1], @passages[i], @bounds) }

pub Track is store.Row

pub fn Track.new(
  bounds: SpeedBounds,
  take passages: List<Passage>,
  take unseen: List<Unseen>,
) -> Track {
  proved require every i in 1..passages.size { is_plausible(passages[i - 1], passages[i], bounds) }

  Track { bounds, passages, unseen }
}

pub fn Track.add_passage(edit self, take passage: Passage) {
  proved require if @passages.last() is some(last) { is_plausible(last, passage, @bounds) }

  @passages.push(passage)
}

pub fn Track.add_unseen(edit self, take unseen: Unseen) { @unseen.push(unseen) }

// The rule, as the spec has it. A speed's units are millimetres a second, and nothing is rounded.
pub spec fn is_plausible(from: Passage, to: Passage, bounds: SpeedBounds) -> Bool {
  millimetres = (to.distance_m - from.distance_m) * 1000
  micros = to.at.micros() - from.at.micros()
  from.distance_m < to.distance_m
    and from.at < to.at
    and bounds.min.units * micros <= millimetres * 1_000_000 <= bounds.max.units * micros
}

pub fn can_follow(from: Passage, to: Passage, bounds: SpeedBounds) -> Bool {
  claim result == is_plausible(from, to, bounds)

  (distance, time) = (nanometres_between(from, to), i128(micros_between(from, to)))
  distance > 0 and time > 0 and time * bounds.min.units <= distance <= time * bounds.max.units
}

// Nanometres over microseconds are millimetres a second.
pub fn nanometres_between(from: Passage, to: Passage) -> Int {
  (to.distance_m - from.distance_m) * 1_000_000_000
}

pub fn micros_between(from: Passage, to: Passage) -> Int { to.at.micros() - from.at.micros() }

pub fn passage_at(station: Station, at: Moment) -> Passage {
  Passage { station: station.name, distance_m: station.distance_m, at }
}

pub spec fn Passage.is_at(self, station: Station) -> Bool {
  @station == station.name and @distance_m == station.distance_m
}

pub spec fn Passage.is_same_step(self, other: Passage) -> Bool {
  @station == other.station and @distance_m == other.distance_m and @at == other.at
}

// Whether it has the plan's speed bounds, and each of the plan's stations at its own distance. With
// no more entries than that, it can't name a station twice, or one from another plan.
pub spec fn Track.is_for(self, plan: Plan) -> Bool {
  @bounds == plan.speed_m_per_s
    and @passages.size + @unseen.size == plan.stations.size
    and every station in plan.stations {
      @passages.any(passage => passage.is_at(station))
        or @unseen.any(
          each => each.station == station.name and each.distance_m == station.distance_m
        )
    }
}

// Whether the station has a passage, or else is unseen with all of its steps rejected.
pub spec fn Track.has_entry_for(self, station: Station, step_count: Int) -> Bool {
  @passages.any(passage => passage.is_at(station)) or @unseen.any(each => {
    each.station == station.name
      and each.distance_m == station.distance_m
      and each.steps_rejected == step_count
  })
}

pub spec fn Track.is_in_reach_of(self, launch: Launch?) -> Bool {
  every passage in @passages { is_in_reach(launch, @bounds, passage.distance_m, passage.at) }
}

// The harm: the pig is never reported going backward, or in two places at once, between any two of
// its passages.
pub proof fn never_goes_backward(track: Track, earlier: Int, later: Int) {
  require 0 <= earlier < later < track.passages.size
  claim track.passages[earlier].distance_m < track.passages[later].distance_m
  claim track.passages[earlier].at < track.passages[later].at

  if earlier < later - 1 { never_goes_backward(track, earlier, later - 1) }
}
