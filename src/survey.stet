// Makes the report of a run that has an expected speed. No passage can be chosen until every
// station's steps are known, so they're gathered first.
import ./plan { MetresPerSecond, Plan, SpeedBounds, Station }
import ./reach { can_reach }
import ./search
import ./track { ask, Passage, passage_at, Track, Unseen }

// What one station's log has. `step_count` includes the steps that are out of reach.
pub data Findings { station: Station, step_count: Size, in_reach: List<Moment> }

// The search tries each pair of steps, so this is what limits its time.
const max_in_reach = 10_000

// `station` is the nearest of those that have the most steps in reach, and `count` is how many.
pub data TooManySteps { station: Text, count: Size }

pub fn TooManySteps.problem(self) -> Text {
  "With an expected speed, a run may have {max_in_reach.with_commas()} steps in reach. "
    + "This one has more, and {@station} has the most, with {@count.with_commas()}."
}

// Returns each station's findings, in order of distance. `steps_at` returns the times of one
// station's steps, earliest first, and any failure of its comes ahead of TooManySteps.
pub fn gather<E>(plan: Plan, steps_at: fn(Station) -> List<Moment> fails E) -> List<Findings>
    fails E | TooManySteps {
  var survey = List<Findings>(), total = 0, busiest = TooManySteps { station: "", count: 0 }
  for station in plan.stations_by_distance() {
    steps = ask(station, steps_at)
    in_reach =
      steps.filter(at => can_reach(plan.launch, plan.speed_m_per_s, station.distance_m, at))
    total += in_reach.size
    if in_reach.size > busiest.count {
      busiest = TooManySteps { station: station.name, count: in_reach.size }
    }

    // Past the limit, steps are only counted, since a run's logs can hold millions.
    if total <= max_in_reach {
      survey.push(Findings { station, step_count: steps.size, in_reach })
    }
  }

  if total > max_in_reach { fail busiest }
  survey
}

pub fn choose(survey: [Findings], bounds: SpeedBounds, speed: MetresPerSecond) -> Track {
  steps = survey.flat_map(found => found.in_reach.map(at => passage_at(found.station, at)))
  passages = search.best_track(steps, bounds, speed)
  unseen = survey
    .filter(found => not passages.any(passage => passage.distance_m == found.station.distance_m))
    .map(found => Unseen {
      station: found.station.name,
      distance_m: found.station.distance_m,
      steps_rejected: found.step_count,
    })

  Track(bounds, passages, unseen)
}
