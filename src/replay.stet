// Replays one run's logs. This is the work that a background job does.
import cores
import error
import server/attachments
import server/blobs
import ./detector { Detector }
import ./plan { Plan, Station }
import ./pressure_log { BadLog }
import ./state { database, Run }
import ./track { Track }

// Fails with a BadLog for the operator to mend, or with an Error if the server couldn't do the
// work.
pub fn replay(run: Run) -> Track {
  track.follow(run.plan, station => {
    log = read_file(run.logs.get(station.name) else panic("a run starts with all of its logs"))

    // This goes to a helper thread, so requests are served meanwhile.
    cores.compute(() => step_times(run.plan, station, log)) else fail error.new(503, "canceled")
  })
}

fn read_file(file: attachments.File) -> List<u8> {
  var bytes = List<u8>()
  bytes.reserve(file.blob.size)
  blobs.read(database.upload_folder(), file.blob, 0, file.blob.size, chunk => bytes.extend(chunk))
  bytes
}

fn step_times(plan: Plan, station: Station, log: [u8]) -> List<Moment> {
  samples = pressure_log.parse(log) catch BadLog { problem } {
    fail BadLog { problem: "The log of {station.name} can't be read: {problem}." }
  }

  detector = Detector {
    window: plan.window_samples,
    hold: plan.hold_samples,
    threshold: station.threshold_mbar,
  }

  detector.find_steps(samples).map(position => samples[position].at)
}
