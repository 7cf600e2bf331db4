// One of the two ways of choosing passages, which is for a run that has an expected speed. It takes
// the best of all the tracks, so every station's steps are first gathered into a survey.
// first_fit.stet has the other way.
part proofs/best_fit

import ../plan { MetresPerSecond, Plan, SpeedBounds, Station }
import ../reach { can_reach, is_in_reach }
import ../track { Passage, passage_at, Track, Unseen }
import ./search
import ./steps { ask }

// What one station's log has. `step_count` includes the steps that are out of reach.
pub data Findings { station: Station, step_count: Size, in_reach: List<Moment> }

// Whether these are the findings of a station that has these steps.
pub spec fn Findings.are_from(self, steps: [Moment], plan: Plan) -> Bool {
  @step_count == steps.size
    and @in_reach
      == steps.filter(at => is_in_reach(plan.launch, plan.speed_m_per_s, @station.distance_m, at))
}

pub spec fn Findings.has(self, passage: Passage) -> Bool {
  passage.is_at(@station) and @in_reach.has(passage.at)
}

pub spec fn are_in_order(survey: [Findings]) -> Bool {
  every j in 0..survey.size {
    every i in 0..j { survey[i].station.distance_m < survey[j].station.distance_m }
  }
}

// Whether the survey has just the plan's stations, in order of distance.
pub spec fn covers(survey: [Findings], plan: Plan) -> Bool {
  opaque

  are_in_order(survey)
    and survey.size == plan.stations.size
    and (every station in plan.stations { survey.any(found => found.station == station) })
    and every found in survey { plan.stations.has(found.station) }
}

// The search tries each pair of steps, so this is what limits its time.
const max_in_reach = 10_000

// `station` is the nearest of those that have the most steps in reach, and `count` is how many.
pub data TooManySteps { station: Text, count: Size }

pub fn TooManySteps.problem(self) -> Text {
  "With an expected speed, a run may have {max_in_reach.with_commas()} steps in reach. "
    + "This one has more, and {@station} has the most, with {@count.with_commas()}."
}

// Returns each station's findings, in order of distance. It asks `steps_at` for each one's steps,
// and any failure of that comes ahead of TooManySteps.
pub fn gather<E>(plan: Plan, steps_at: fn(Station) -> List<Moment> fails E) -> List<Findings>
    fails E | TooManySteps {
  claim if succeeds { covers(result, plan) }
  claim if succeeds {
    every found in result {
      any ask(asked, _) returned steps { asked == found.station and found.are_from(steps, plan) }
    }
  }

  var survey = List<Findings>(), total = 0, busiest = TooManySteps { station: "", count: 0 }
  stations = plan.stations_by_distance()
  for done, station in stations {
    invariant survey.size <= done and (total > max_in_reach or survey.size == done)
    invariant every i, found in survey { found.station == stations[i] }
    invariant every found in survey {
      any ask(asked, _) returned steps { asked == found.station and found.are_from(steps, plan) }
    }

    steps = ask(station, steps_at)
    in_reach =
      steps.filter(at => can_reach(plan.launch, plan.speed_m_per_s, station.distance_m, at))
    total += in_reach.size
    if in_reach.size > busiest.count {
      busiest = TooManySteps { station: station.name, count: in_reach.size }
    }

    // Past the limit, steps are only counted, since a run's logs can hold millions.
    if total <= max_in_reach {
      survey.push(Findings { station, step_count: steps.size, in_reach })
    }
  }

  if total > max_in_reach { fail busiest }
  survey
}

// Each step in reach, as the passage that it would be.
fn steps_in(survey: [Findings]) -> List<Passage> {
  proved require are_in_order(survey)
  claim search.are_nearest_first(result)
  claim every step in result { survey.any(found => found.has(step)) }
  claim every found in survey {
    every at in found.in_reach {
      result.any(step => step.is_at(found.station) and step.at == at)
    }
  }

  survey.flat_map(found => found.in_reach.map(at => passage_at(found.station, at)))
}

fn Findings.is_seen_in(self, passages: [Passage]) -> Bool {
  passages.any(passage => passage.distance_m == @station.distance_m)
}

// Whether these are some of the survey's steps in reach, and each follows the one before it.
pub spec fn is_track_through(track: [Passage], survey: [Findings], bounds: SpeedBounds) -> Bool {
  search.each_follows(track, bounds)
    and every passage in track { survey.any(found => found.has(passage)) }
}

// Whether the report's passages are a track through the survey, and no other has more passages, or
// as many and a smaller miss. Each that has as many has all of the passages that aren't doubtful.
// A station with no passage has all of its steps rejected.
pub spec fn is_best_choice(report: Track, survey: [Findings], speed: MetresPerSecond) -> Bool {
  opaque

  is_track_through(report.passages, survey, report.bounds)
    and (every other: List<Passage> {
      if is_track_through(other, survey, report.bounds) {
        search.holds_against(report.passages, other, speed)
      }
    })
    and every found in survey { report.has_entry_for(found.station, found.step_count) }
}

pub fn choose(survey: [Findings], plan: Plan, speed: MetresPerSecond) -> Track {
  proved require covers(survey, plan)
  claim result.is_for(plan)
  claim is_best_choice(result, survey, speed)
  claim every passage in result.passages {
    passage.doubt is not none and survey.any(found => found.has(passage))
  }

  bounds = plan.speed_m_per_s
  steps = steps_in(survey)
  passages = search.best_track(steps, bounds, speed)
  prove every other: List<Passage> {
    if is_track_through(other, survey, bounds) { search.is_track(other, steps, bounds) }
  }

  unseen = survey.filter(found => not found.is_seen_in(passages)).map(found => Unseen {
    station: found.station.name,
    distance_m: found.station.distance_m,
    steps_rejected: found.step_count,
  })

  proof one_station_for_each_passage(survey, passages, bounds)
  Track(bounds, passages, unseen)
}
