// Replays one run's logs. This is the work that a background job does.
import cores
import error
import ./choosing/best_fit { Findings }
import ./choosing/first_fit
import ./choosing/steps { ask }
import ./clock
import ./plan { MetresPerSecond, Plan, Station }
import ./pressure_log { BadLog }
import ./reach { is_in_reach }
import ./state { Run }
import ./station_log { has_step_at, has_steps, read_steps }
import ./track { Track }

// Fails with a BadLog or TooManySteps for the operator to mend, or with an UnreadLog or an Error if
// the server couldn't do the work.
pub fn replay(run: Run) -> Track {
  proved require run.has_every_log()
  claim before read_steps(from, station) { from.logs.has(station.name) }
  claim if succeeds { is_sound(result, run) }
  claim if succeeds {
    if run.plan.expected_speed_m_per_s is some(speed) {
      is_best_fit(result, run, speed)
    } else {
      is_first_fit(result, run)
    }
  }

  // The operator is never blamed for a log that can be read and corrected.
  claim if fails BadLog(_) { has_bad_log(run) }

  speed = run.plan.expected_speed_m_per_s else return by_first_fit(run)
  by_best_fit(run, speed)
}

fn by_first_fit(run: Run) -> Track {
  claim was_given_only_logs(run)
  claim if succeeds { is_sound(result, run) and is_first_fit(result, run) }
  claim if fails BadLog(_) { has_bad_log(run) }

  first_fit.choose(run.plan, station => read_steps(run, station))
}

fn by_best_fit(run: Run, speed: MetresPerSecond) -> Track {
  claim if succeeds { is_sound(result, run) and is_best_fit(result, run, speed) }
  claim if fails BadLog(_) { has_bad_log(run) }

  choose_from(gather(run), run.plan, speed)
}

// The search can take a while, so it goes to a helper thread, as the parsing of a log does.
fn choose_from(survey: List<Findings>, plan: Plan, speed: MetresPerSecond) -> Track {
  proved require best_fit.covers(survey, plan)
  claim if succeeds {
    result.is_for(plan) and best_fit.is_best_choice(result, survey, speed)
  }

  claim if succeeds {
    every passage in result.passages {
      passage.doubt is not none and survey.any(found => found.has(passage))
    }
  }

  cores.compute(() => best_fit.choose(survey, plan, speed)) else fail error.new(503, "canceled")
}

fn gather(run: Run) -> List<Findings> {
  claim was_given_only_logs(run)
  claim if succeeds { is_survey_of(result, run) }
  claim if succeeds {
    every found in result {
      every time in found.in_reach { could_be_pig(run, found.station, time) }
    }
  }

  claim if fails BadLog(_) { has_bad_log(run) }

  best_fit.gather(run.plan, station => read_steps(run, station))
}

// What's true of a report, however its passages were chosen. Every station's log could be read and
// corrected, and no passage is made up.
spec fn is_sound(track: Track, run: Run) -> Bool {
  track.is_for(run.plan)
    and (every station in run.plan.stations {
      any steps: List<Moment> { has_steps(run, station, steps) }
    })
    and every passage in track.passages {
      any station in run.plan.stations {
        passage.is_at(station) and could_be_pig(run, station, passage.at)
      }
    }
}

// The harm: a passage is never reported where its station's log has no step, out of reach of the
// operator's launch, or at a time that a report can't write.
spec fn could_be_pig(run: Run, station: Station, time: Moment) -> Bool {
  has_step_at(run, station, time)
    and is_in_reach(run.plan.launch, run.plan.speed_m_per_s, station.distance_m, time)
    and clock.is_in_years(time)
}

// Whether each station's passage is the first step in its own log that's in reach and fits, and
// it's unseen if none does. No passage says anything of doubt.
spec fn is_first_fit(track: Track, run: Run) -> Bool {
  (every passage in track.passages { passage.doubt is none })
    and every station in run.plan.stations {
      any steps: List<Moment> {
        has_steps(run, station, steps)
          and first_fit.accounts_for(track, run.plan.launch, station, steps)
      }
    }
}

// Whether it's the best choice among the steps in reach in all the stations' logs. Each passage
// says what doubt there is about it.
spec fn is_best_fit(track: Track, run: Run, speed: MetresPerSecond) -> Bool {
  (every passage in track.passages { passage.doubt is not none })
    and any gather(_) returned survey {
      is_survey_of(survey, run) and best_fit.is_best_choice(track, survey, speed)
    }
}

// Whether it has the findings of all the steps in each station's own log.
spec fn is_survey_of(survey: [Findings], run: Run) -> Bool {
  best_fit.covers(survey, run.plan) and every found in survey {
    any steps: List<Moment> {
      has_steps(run, found.station, steps) and found.are_from(steps, run.plan)
    }
  }
}

spec fn has_bad_log(run: Run) -> Bool {
  any station in run.plan.stations { station_log.is_bad(run, station) }
}

// Whether a way of choosing has been given nothing but the steps in each station's own log. The
// other claims of a function that asks for steps rest on this.
spec fn was_given_only_logs(run: Run) -> Bool {
  not any ask(station, _) returned steps { not has_steps(run, station, steps) }
}
