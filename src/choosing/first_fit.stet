// One of the two ways of choosing passages, which is for a run that has no expected speed. Going
// down the line, a station's passage is the first of its steps that fits the passage before.
// best_fit.stet has the other way.
import ../plan { Launch, Plan, Station }
import ../reach { can_reach, is_in_reach }
import ../track { can_follow, is_plausible, Passage, passage_at, Track, Unseen }
import ./steps { ask }

// Whether a step at this station is in reach, and would follow the nearest passage that's closer to
// the launcher. If there's no such passage, any step in reach will do.
spec fn fits(track: Track, launch: Launch?, station: Station, at: Moment) -> Bool {
  if not is_in_reach(launch, track.bounds, station.distance_m, at) { return false }
  previous =
    track.passages.last_where(each => each.distance_m < station.distance_m) else return true
  is_plausible(
    previous,
    Passage { station: station.name, distance_m: station.distance_m, at },
    track.bounds,
  )
}

// Whether the track says what it should about a station that has these steps. The first that fits
// is its passage, and it's unseen if none does. This goes by distance alone, and so doesn't depend
// on the order in which the stations were listed or visited.
pub spec fn accounts_for(track: Track, launch: Launch?, station: Station, steps: [Moment]) -> Bool {
  if steps.first_where(at => fits(track, launch, station, at)) is some(at) {
    track.passages.has(Passage { station: station.name, distance_m: station.distance_m, at })
  } else {
    track.unseen.any(each => {
      each.station == station.name
        and each.distance_m == station.distance_m
        and each.steps_rejected == steps.size
    })
  }
}

// Visits the plan's stations in order of distance, and asks `steps_at` for each one's steps.
pub fn choose<E>(plan: Plan, steps_at: fn(Station) -> List<Moment> fails E) -> Track fails E {
  claim if succeeds { result.is_for(plan) }
  claim if succeeds {
    every i in 1..result.unseen.size {
      result.unseen[i - 1].distance_m < result.unseen[i].distance_m
    }
  }

  claim if succeeds {
    every station in plan.stations {
      any ask(asked, _) returned steps {
        asked == station and accounts_for(result, plan.launch, station, steps)
      }
    }
  }

  // The harm: a passage is never made up. Its time is one of the steps of the station that it
  // names.
  claim if succeeds {
    every passage in result.passages {
      any ask(asked, _) returned steps {
        plan.stations.has(asked) and passage.is_at(asked) and steps.has(passage.at)
      }
    }
  }

  claim if succeeds { result.is_in_reach_of(plan.launch) }
  claim if succeeds {
    every passage in result.passages { passage.doubt is none }
  }

  claim fails == ask failed _

  var track = Track(plan.speed_m_per_s, [], [])
  stations = plan.stations_by_distance()
  for done, station in stations {
    invariant track.bounds == plan.speed_m_per_s
    invariant track.is_in_reach_of(plan.launch)
    invariant every passage in track.passages { passage.doubt is none }
    invariant every i in 0..done {
      any ask(asked, _) returned steps {
        asked == stations[i] and accounts_for(track, plan.launch, asked, steps)
      }
    }

    invariant if stations.get(done) is some(next) { stops_before(track, next) }

    invariant every passage in track.passages {
      any ask(asked, _) returned steps {
        plan.stations.has(asked) and passage.is_at(asked) and steps.has(passage.at)
      }
    }

    invariant track.passages.size + track.unseen.size == done
    invariant every i in 1..track.unseen.size {
      track.unseen[i - 1].distance_m < track.unseen[i].distance_m
    }

    visit(edit track, plan.launch, station, ask(station, steps_at))
  }

  track
}

// The first passage has nothing to follow, so any step in reach will do for it.
spec fn allows(track: Track, launch: Launch?, station: Station, at: Moment) -> Bool {
  if not is_in_reach(launch, track.bounds, station.distance_m, at) { return false }
  last = track.passages.last() else return true
  is_plausible(
    last,
    Passage { station: station.name, distance_m: station.distance_m, at },
    track.bounds,
  )
}

spec fn stops_before(track: Track, station: Station) -> Bool {
  track.passages.all(passage => passage.distance_m < station.distance_m)
    and track.unseen.all(each => each.distance_m < station.distance_m)
}

// Adds the next station down the line, given the times of its steps.
fn visit(edit track: Track, launch: Launch?, station: Station, steps: [Moment]) {
  // The first step that fits is the passage, and the station is unseen only if none does.
  claim if steps.first_where(at => allows(old track, launch, station, at)) is some(at) {
    track.passages
        == old track.passages
          + [Passage { station: station.name, distance_m: station.distance_m, at }]
      and track.unseen == old track.unseen
  } else {
    track.passages == old track.passages
      and track.unseen
        == old track.unseen + [
          Unseen {
            station: station.name,
            distance_m: station.distance_m,
            steps_rejected: steps.size,
          },
        ]
  }

  claim track.bounds == old track.bounds

  // Going down the line, that's right for this station, and stays right for the ones before it.
  claim if stops_before(old track, station) { accounts_for(track, launch, station, steps) }

  claim every nearer: Station {
    every its_steps: List<Moment> {
      if nearer.distance_m < station.distance_m
          and accounts_for(old track, launch, nearer, its_steps) {
        accounts_for(track, launch, nearer, its_steps)
      }
    }
  }

  fitting = steps.first_where(at => {
    if not can_reach(launch, track.bounds, station.distance_m, at) { return false }
    last = track.passages.last() else return true
    can_follow(last, passage_at(station, at), track.bounds)
  })

  if fitting is some(at) {
    track.add_passage(passage_at(station, at))
  } else {
    track.add_unseen(Unseen {
      station: station.name,
      distance_m: station.distance_m,
      steps_rejected: steps.size,
    })
  }
}
