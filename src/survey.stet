// Makes the report of a run that has an expected speed. No passage can be chosen until every
// station's steps are known, so they're gathered first.
import ./plan { MetresPerSecond, Plan, SpeedBounds, Station }
import ./reach { can_reach }
import ./search
import ./track { ask, Passage, passage_at, Track, Unseen }

// What one station's log has. `step_count` includes the steps that are out of reach.
pub data Findings { station: Station, step_count: Size, in_reach: List<Moment> }

// Returns each station's findings, in order of distance. `steps_at` returns the times of one
// station's steps, earliest first.
pub fn gather<E>(plan: Plan, steps_at: fn(Station) -> List<Moment> fails E) -> List<Findings>
    fails E {
  var survey = List<Findings>()
  for station in plan.stations_by_distance() {
    steps = ask(station, steps_at)
    in_reach =
      steps.filter(at => can_reach(plan.launch, plan.speed_m_per_s, station.distance_m, at))
    survey.push(Findings { station, step_count: steps.size, in_reach })
  }

  survey
}

pub fn choose(survey: [Findings], bounds: SpeedBounds, speed: MetresPerSecond) -> Track {
  steps = survey.flat_map(found => found.in_reach.map(at => passage_at(found.station, at)))
  passages = search.best_track(steps, bounds, speed)
  unseen = survey
    .filter(found => not passages.any(passage => passage.distance_m == found.station.distance_m))
    .map(found => Unseen {
      station: found.station.name,
      distance_m: found.station.distance_m,
      steps_rejected: found.step_count,
    })

  Track(bounds, passages, unseen)
}
