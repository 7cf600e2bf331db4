// Decides whether a try at replaying a run counts against it, and when the run gives up.
//
//     How the try ends                                         What becomes of the run
//     with a report, or with trouble that won't pass           it ends
//     a log can't be read, memory is short, or it's stopped    it's tried again, and this try counts
//     the disk won't take the result                           it's tried again, and this try doesn't
import error
import tasks
import server/saved_state { Operator }
import ./choosing/best_fit { TooManySteps }
import ./job { Job }
import ./pressure_log { BadLog }
import ./replay
import ./state { database, Run, Status }
import ./station_log { UnreadLog }

// Trouble that comes back this many times, a second or more apart, isn't going to pass.
const max_retries = 30

const short_of_memory =
  "The server didn't have enough memory to replay this run. Start it again once it has more."

const unexplained = "The server couldn't replay this run. Start it again."

// Makes one try, and fails if the job needs another.
pub fn make_one(server: Operator, job: Job) {
  if job.waiting_run(database.state(), server) is some(run) { try_to_end(server, job, run) }
  Tries.forget(job.status_id)
}

fn try_to_end(server: Operator, job: Job, run: Run) {
  proved require run.has_every_log()

  earlier = Tries.get(job.status_id)
  if earlier.count > max_retries {
    return job.save(server, run.with_status(:failed(earlier.latest_problem)))
  }

  // When memory is short, the runtime may stop this task anywhere, and skips its `catch`. So the
  // try counts as one that ran out of memory, until it's known to have ended in some other way.
  Tries.set(job.status_id, earlier.and_one_more(short_of_memory))
  status = status_after_replay(job, run) catch Setback { problem } {
    Tries.set(job.status_id, earlier.and_one_more(problem))
    fail error.new(503, "its replay was interrupted")
  }

  job.save(server, run.with_status(status)) catch e {
    // The try doesn't count, so the run waits for as long as the disk is full or failing.
    if e.cause is not :no_memory { Tries.set(job.status_id, earlier) }
    fail e
  }
}

// Trouble that may pass. The run fails with this `problem` if it has no tries left.
data Setback { problem: Text }

// Any trouble but a Setback, even a panic, fails the run, so that it doesn't stay queued for good.
fn status_after_replay(job: Job, run: Run) -> Status fails Setback {
  proved require run.has_every_log()
  claim if succeeds { result is :finished(_) | :failed(_) }
  claim if succeeds and result is :finished(track) { track.is_for(run.plan) }

  :finished(tasks.isolated(() => replay.replay(run))) catch e {
    if e is BadLog { problem } { return :failed(problem) }
    if e is TooManySteps(too_many) { return :failed(too_many.problem()) }
    Log.line("couldn't replay run {job.run_id}: {e}")
    match e {
      tasks.StopReport { reason: :memory, .. } => fail Setback { problem: short_of_memory }
      UnreadLog { cause, .. } if cause.cause is :no_memory => fail Setback {
        problem: short_of_memory,
      }
      UnreadLog { station, .. } => fail Setback {
        problem: "The server couldn't read its copy of the log of {station}. Upload it again.",
      }
      error.Error { status: 503, .. } => fail Setback { problem: unexplained }
      _ if tasks.is_canceled() => fail Setback { problem: unexplained }
      else => :failed(unexplained)
    }
  }
}

// The tries that have counted against one start of a run.
data Tried { count: Int = 0, latest_problem: Text = "" }

fn Tried.and_one_more(self, problem: Str) -> Tried {
  Tried { count: @count + 1, latest_problem: problem }
}

// The counts belong to no task, so they outlast one that's stopped. A job has one try at a time.
pub locked port Tries = Tally { get, set, forget }

pub type Tally { by_status_id: Map<Text, Tried> = Map() }

pub fn Tally.new() -> Tally { Tally {} }

fn Tally.get(self, status_id: Str) -> Tried { @by_status_id.get(status_id) else Tried {} }

fn Tally.set(edit self, status_id: Str, take tried: Tried) { @by_status_id[status_id] = tried }

fn Tally.forget(edit self, status_id: Str) { _ = @by_status_id.swap_remove(status_id) }
