// Replays one run's logs. This is the work that a background job does.
import cores
import error
import server/attachments
import server/blobs
import ./choosing/best_fit { Findings }
import ./choosing/first_fit
import ./choosing/steps { ask }
import ./clock
import ./detector { Detector, Sample }
import ./plan { MetresPerSecond, Plan, Station, StationName }
import ./pressure_log { BadLog }
import ./reach { is_in_reach }
import ./state { database, Run }
import ./track { Track }

// The server couldn't read its copy of a log. The cause doesn't say whether that will pass, since a
// lost or damaged file gets the same status as a busy disk.
pub data UnreadLog { station: StationName, cause: error.Error }

// A station's detector has its own threshold, and the run's window and hold.
spec fn detector_for(plan: Plan, station: Station) -> Detector {
  Detector {
    window: plan.window_samples,
    hold: plan.hold_samples,
    threshold: station.threshold_mbar,
  }
}

// The steps are found in the log as it's written, and then their times are corrected.
spec fn true_steps(plan: Plan, station: Station, samples: [Sample]) -> [Moment] {
  opaque

  claim if stays_in_years(station, samples) {
    every time in result {
      clock.is_in_years(time) and any at in 0..samples.size {
        clock.shows(station, samples[at].at, time)
          and detector_for(plan, station).is_step(samples, at)
      }
    }
  }

  detector_for(plan, station).step_times(samples).map(at => clock.corrected(station, at))
}

spec fn stays_in_years(station: Station, samples: [Sample]) -> Bool {
  opaque

  every sample in samples { clock.is_in_years(clock.corrected(station, sample.at)) }
}

// Whether a station's own log has been read, and either can't be parsed or has a time that its
// correction puts outside the years 0 to 9999.
spec fn has_bad_log(run: Run) -> Bool {
  any station in run.plan.stations {
    any read_file(file) returned log {
      run.logs.get(station.name) == file and is_bad_log(station, log)
    }
  }
}

spec fn is_bad_log(station: Station, log: [u8]) -> Bool {
  opaque

  pressure_log.parse(log) fails _
    or (pressure_log.parse(log) returns samples and not stays_in_years(station, samples))
}

// Whether the station's own log has been read, and these are the true times of all the steps in it.
spec fn are_steps_in_log(steps: [Moment], run: Run, station: Station) -> Bool {
  any read_file(file) returned log {
    run.logs.get(station.name) == file
      and pressure_log.parse(log) returns samples
      and stays_in_years(station, samples)
      and steps == true_steps(run.plan, station, samples)
  }
}

// Whether these findings are of all the steps in the station's own log.
spec fn are_findings_in_log(found: Findings, run: Run) -> Bool {
  any read_file(file) returned log {
    run.logs.get(found.station.name) == file
      and pressure_log.parse(log) returns samples
      and stays_in_years(found.station, samples)
      and found.are_from(true_steps(run.plan, found.station, samples), run.plan)
  }
}

// Fails with a BadLog or TooManySteps for the operator to mend, or with an UnreadLog or an Error if
// the server couldn't do the work.
pub fn replay(run: Run) -> Track {
  proved require run.has_every_log()
  claim before read_steps(from, station) { from.logs.has(station.name) }
  claim if succeeds { result.is_for(run.plan) }

  // `first_fit.choose` and `gather` are given nothing else. The claims below rest on this one.
  claim not any ask(station, _) returned steps { not are_steps_in_log(steps, run, station) }

  // With no expected speed, each station's passage is the first step in its own log that's in reach
  // and fits, and it's unseen if none does.
  claim if succeeds and run.plan.expected_speed_m_per_s is none {
    every station in run.plan.stations {
      any read_file(file) returned log {
        run.logs.get(station.name) == file
          and pressure_log.parse(log) returns samples
          and first_fit.accounts_for(
            result,
            run.plan.launch,
            station,
            true_steps(run.plan, station, samples),
          )
      }
    }
  }

  // With one, it's the best choice among the steps in reach in all the stations' logs.
  claim if succeeds and run.plan.expected_speed_m_per_s is some(speed) {
    any gather(_) returned findings {
      best_fit.covers(findings, run.plan)
        and (every found in findings { are_findings_in_log(found, run) })
        and best_fit.is_best_choice(result, findings, speed)
    }
  }

  claim if succeeds {
    every passage in result.passages {
      (passage.doubt is none) == (run.plan.expected_speed_m_per_s is none)
    }
  }

  // The harm: a passage is never reported unless that station's log has a step at that very time,
  // by its logger's clock.
  claim if succeeds {
    every passage in result.passages {
      any station in run.plan.stations {
        passage.is_at(station) and any read_file(file) returned log {
          run.logs.get(station.name) == file
            and pressure_log.parse(log) returns samples
            and any at in 0..samples.size {
              clock.shows(station, samples[at].at, passage.at)
                and detector_for(run.plan, station).is_step(samples, at)
            }
        }
      }
    }
  }

  // The harm: no passage is out of reach of the operator's launch.
  claim if succeeds { result.is_in_reach_of(run.plan.launch) }

  // The harm: a passage never has a time that a report can't write.
  claim if succeeds {
    every passage in result.passages { clock.is_in_years(passage.at) }
  }

  // There's no report if any time in any log would be outside the years once it's corrected.
  claim if succeeds {
    every station in run.plan.stations {
      any read_file(file) returned log {
        run.logs.get(station.name) == file
          and pressure_log.parse(log) returns samples
          and stays_in_years(station, samples)
      }
    }
  }

  // The operator is never blamed for a log that can be read and corrected.
  claim if fails BadLog(_) { has_bad_log(run) }

  speed = run.plan.expected_speed_m_per_s else {
    followed = first_fit.choose(run.plan, station => read_steps(run, station))

    // Each passage is one of the steps that were asked for, and all of those are in the years.
    prove not any ask(_, _) returned steps { not steps.all(time => clock.is_in_years(time)) }

    // Without this step, the claim about the years needs the longer search.
    prove every passage in followed.passages { clock.is_in_years(passage.at) }
    return followed
  }

  chosen = choose(gather(run), run.plan, speed)

  // Only steps in reach were gathered, by the plan's bounds.
  prove every passage in chosen.passages {
    is_in_reach(run.plan.launch, run.plan.speed_m_per_s, passage.distance_m, passage.at)
  }

  // The track has those same bounds. Saying so saves a long search.
  prove chosen.bounds == run.plan.speed_m_per_s and chosen.is_in_reach_of(run.plan.launch)
  chosen
}

// The search can take a while, so it goes to a helper thread, as the reading of a log does.
fn choose(findings: List<Findings>, plan: Plan, speed: MetresPerSecond) -> Track {
  proved require best_fit.covers(findings, plan)
  claim if succeeds {
    result.is_for(plan) and best_fit.is_best_choice(result, findings, speed)
  }

  claim if succeeds {
    every passage in result.passages {
      passage.doubt is not none and findings.any(found => found.has(passage))
    }
  }

  cores.compute(() => best_fit.choose(findings, plan, speed)) else fail error.new(503, "canceled")
}

fn gather(run: Run) -> List<Findings> {
  claim not any ask(station, _) returned steps { not are_steps_in_log(steps, run, station) }
  claim if succeeds { best_fit.covers(result, run.plan) }
  claim if succeeds {
    every found in result { are_findings_in_log(found, run) }
  }

  claim if succeeds {
    every found in result {
      every time in found.in_reach {
        run.plan.stations.has(found.station)
          and clock.is_in_years(time)
          and is_in_reach(run.plan.launch, run.plan.speed_m_per_s, found.station.distance_m, time)
          and any read_file(file) returned log {
            run.logs.get(found.station.name) == file
              and pressure_log.parse(log) returns samples
              and any at in 0..samples.size {
                clock.shows(found.station, samples[at].at, time)
                  and detector_for(run.plan, found.station).is_step(samples, at)
              }
          }
      }
    }
  }

  claim if fails BadLog(_) { has_bad_log(run) }

  best_fit.gather(run.plan, station => read_steps(run, station))
}

fn read_steps(run: Run, station: Station) -> List<Moment> {
  claim if succeeds { are_steps_in_log(result, run, station) }
  claim if succeeds {
    every time in result { clock.is_in_years(time) }
  }

  claim if fails BadLog(_) {
    any read_file(file) returned log {
      run.logs.get(station.name) == file and is_bad_log(station, log)
    }
  }

  file = run.logs.get(station.name) else panic("a run starts with all of its logs")
  log = read_file(file) catch cause { fail UnreadLog { station: station.name, cause } }

  // This goes to a helper thread, so requests are served meanwhile.
  cores.compute(() => step_times(run.plan, station, log)) else fail error.new(503, "canceled")
}

fn read_file(file: attachments.File) -> List<u8> {
  var bytes = List<u8>()
  bytes.reserve(file.blob.size)
  blobs.read(database.upload_folder(), file.blob, 0, file.blob.size, chunk => bytes.extend(chunk))
  bytes
}

// Returns true times, so nothing that chooses or shows a passage has to know about clocks.
fn step_times(plan: Plan, station: Station, log: [u8]) -> List<Moment> {
  claim if succeeds {
    pressure_log.parse(log) returns samples
      and stays_in_years(station, samples)
      and result == true_steps(plan, station, samples)
  }

  // They're in order, so the first that fits is also the earliest.
  claim if succeeds {
    every j in 0..result.size {
      every i in 0..j { result[i] < result[j] }
    }
  }

  claim fails == is_bad_log(station, log)

  // A log whose clock is right fails only if it can't be read, and its steps keep their times.
  claim if (station.clock_ahead_s else 0) == 0 {
    fails == pressure_log.parse(log) fails _
      and if succeeds {
        pressure_log.parse(log) returns samples
          and result == detector_for(plan, station).step_times(samples)
      }
  }

  samples = pressure_log.parse(log) catch BadLog { problem } {
    fail BadLog { problem: "The log of {station.name} can't be read: {problem}." }
  }

  // A log's times rise, so the rest lie between these two.
  if samples.first() is some(first) { check_correctable(station, first.at) }
  if samples.last() is some(last) { check_correctable(station, last.at) }

  detector = Detector {
    window: plan.window_samples,
    hold: plan.hold_samples,
    threshold: station.threshold_mbar,
  }

  prove every j in 0..samples.size {
    every i in 0..j { samples[i].at < samples[j].at }
  }

  detector.find_steps(samples).map(position => clock.true_time(station, samples[position].at))
}

fn check_correctable(station: Station, logged: Moment) {
  if not clock.can_correct(station, logged) {
    fail BadLog {
      problem: "The log of {station.name} has the time {logged}, "
        + "which its clock_ahead_s puts outside the years 0 to 9999.",
    }
  }
}
