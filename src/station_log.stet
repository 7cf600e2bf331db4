// Finds the steps in one station's stored log, and gives their true times.
import cores
import error
import server/attachments
import server/blobs
import ./clock
import ./detector { Detector, Sample }
import ./plan { Plan, Station, StationName }
import ./pressure_log { BadLog }
import ./state { database, Run }

// The server couldn't read its copy of a log. The cause doesn't say whether that will pass, since a
// lost or damaged file gets the same status as a busy disk.
pub data UnreadLog { station: StationName, cause: error.Error }

// A station's detector has its own threshold, and the run's window and hold.
spec fn detector_for(plan: Plan, station: Station) -> Detector {
  Detector {
    window: plan.window_samples,
    hold: plan.hold_samples,
    threshold: station.threshold_mbar,
  }
}

// The steps are found in the log as it's written, and then their times are corrected.
spec fn true_steps(plan: Plan, station: Station, samples: [Sample]) -> [Moment] {
  opaque

  claim if stays_in_years(station, samples) {
    every time in result {
      clock.is_in_years(time) and any at in 0..samples.size {
        clock.shows(station, samples[at].at, time)
          and detector_for(plan, station).is_step(samples, at)
      }
    }
  }

  detector_for(plan, station).step_times(samples).map(at => clock.corrected(station, at))
}

spec fn stays_in_years(station: Station, samples: [Sample]) -> Bool {
  opaque

  every sample in samples { clock.is_in_years(clock.corrected(station, sample.at)) }
}

spec fn is_bad_log(station: Station, log: [u8]) -> Bool {
  opaque

  pressure_log.parse(log) fails _
    or (pressure_log.parse(log) returns samples and not stays_in_years(station, samples))
}

// Whether the station's own log has been read, and either can't be parsed or has a time that its
// correction puts outside the years 0 to 9999.
pub spec fn is_bad(run: Run, station: Station) -> Bool {
  any read_file(file) returned log {
    run.logs.get(station.name) == file and is_bad_log(station, log)
  }
}

// Whether the station's own log has been read, and these are the true times of all the steps in it.
pub spec fn has_steps(run: Run, station: Station, steps: [Moment]) -> Bool {
  any read_file(file) returned log {
    run.logs.get(station.name) == file
      and pressure_log.parse(log) returns samples
      and stays_in_years(station, samples)
      and steps == true_steps(run.plan, station, samples)
  }
}

// Whether that log has a step at this very time, by its logger's clock. This is for claims of harm,
// so it goes by the samples, and doesn't rely on `true_steps`.
pub spec fn has_step_at(run: Run, station: Station, time: Moment) -> Bool {
  any read_file(file) returned log {
    run.logs.get(station.name) == file
      and pressure_log.parse(log) returns samples
      and any at in 0..samples.size {
        clock.shows(station, samples[at].at, time)
          and detector_for(run.plan, station).is_step(samples, at)
      }
  }
}

pub fn read_steps(run: Run, station: Station) -> List<Moment> {
  claim if succeeds { has_steps(run, station, result) }
  claim if succeeds {
    every time in result { clock.is_in_years(time) and has_step_at(run, station, time) }
  }

  claim if fails BadLog(_) { is_bad(run, station) }

  file = run.logs.get(station.name) else panic("a run starts with all of its logs")
  log = read_file(file) catch cause { fail UnreadLog { station: station.name, cause } }

  // This goes to a helper thread, so requests are served meanwhile.
  cores.compute(() => true_step_times(run.plan, station, log)) else fail error.new(503, "canceled")
}

fn read_file(file: attachments.File) -> List<u8> {
  var bytes = List<u8>()
  bytes.reserve(file.blob.size)
  blobs.read(database.upload_folder(), file.blob, 0, file.blob.size, chunk => bytes.extend(chunk))
  bytes
}

// The times are corrected here, so nothing that chooses or shows a passage has to know about
// clocks.
fn true_step_times(plan: Plan, station: Station, log: [u8]) -> List<Moment> {
  claim if succeeds {
    pressure_log.parse(log) returns samples
      and stays_in_years(station, samples)
      and result == true_steps(plan, station, samples)
  }

  // They're in order, so the first that fits is also the earliest.
  claim if succeeds {
    every j in 0..result.size {
      every i in 0..j { result[i] < result[j] }
    }
  }

  claim fails == is_bad_log(station, log)

  // A log whose clock is right fails only if it can't be read, and its steps keep their times.
  claim if (station.clock_ahead_s else 0) == 0 {
    fails == pressure_log.parse(log) fails _
      and if succeeds {
        pressure_log.parse(log) returns samples
          and result == detector_for(plan, station).step_times(samples)
      }
  }

  samples = pressure_log.parse(log) catch BadLog { problem } {
    fail BadLog { problem: "The log of {station.name} can't be read: {problem}." }
  }

  // A log's times rise, so the rest lie between these two.
  if samples.first() is some(first) { check_correctable(station, first.at) }
  if samples.last() is some(last) { check_correctable(station, last.at) }

  detector = Detector {
    window: plan.window_samples,
    hold: plan.hold_samples,
    threshold: station.threshold_mbar,
  }

  prove every j in 0..samples.size {
    every i in 0..j { samples[i].at < samples[j].at }
  }

  detector.find_steps(samples).map(position => clock.true_time(station, samples[position].at))
}

fn check_correctable(station: Station, logged: Moment) {
  if not clock.can_correct(station, logged) {
    fail BadLog {
      problem: "The log of {station.name} has the time {logged}, "
        + "which its clock_ahead_s puts outside the years 0 to 9999.",
    }
  }
}
