// Shares the workers between operators.
//
// The store says which runs are queued, and the work queue only decides whose turn it is. One task
// feeds the one to the other. It begins from the oldest queued run, so a restart loses none.
import error
import runtime
import system
import tasks
import server/http
import server/rules
import server/saved_state { Operator }
import server/work_queue
import ./access
import ./pressure_log { BadLog }
import ./replay { UnreadLog }
import ./state { database, Run, State, Status }
import ./survey { TooManySteps }

// One start of a run. If the run's status has changed since, the job has nothing to do.
pub data Job { run_id: Text, owner: Text, status_id: Text, interruptions: Int = 0 }

// A replay ran into trouble that may pass, as when memory is short or the disk can't be read.
data Interrupted {}

// Trouble that comes back this many times, a second or more apart, isn't going to pass.
const max_interruptions = 30

pub locked port Replays = work_queue.Queue<Job, ()>

// A job is far smaller than its run's row, which the operator's quota already limits. A limit here
// would let one backlog keep other operators' runs out of the queue.
pub fn new_queue() -> work_queue.Queue<Job, ()> { work_queue.new(system.no_limit) }

const worker_count = 4

pub fn add_tasks(edit router: http.Router<Text>) {
  router.background(feed_queue)
  database.background(edit router, server => {
    tasks.each_index(worker_count, _ => work_queue.worker(Replays, job => work(server, job)))
  })
}

fn feed_queue() {
  var last_fed = "", tenants = Map<Text, Int>()
  while not tasks.is_canceled() {
    news = database.watch(state => not jobs_after(state, last_fed).is_empty())
    _ = news.key.wait_until(() => news.is_due())
    for job in jobs_after(database.state(), last_fed) {
      // The queue takes turns between tenants, which are numbers from 1 up.
      next_tenant = tenants.size + 1
      runtime.set_tenant(tenants.get_or_insert(job.owner, next_tenant))
      work_queue.add(Replays, job)
      last_fed = job.status_id
    }
  }
}

fn jobs_after(state: State, status_id: Str) -> List<Job> {
  state.runs.all_by(it => it.queued).after(status_id).limit(100).map(row => {
    Job {
      run_id: row.key(),
      owner: row.read(stored => copy stored.owner),
      status_id: row.walk_key(),
    }
  })
}

fn work(server: Operator, job: Job) {
  tasks.isolated(() => {
    run = waiting_run(database.state(), server, job) else return
    save(server, job, run.with_status(status_after_replay(job, run)))
  }) catch e {
    // The run is still queued in the store. If the server is stopping, its next start will find it.
    if tasks.is_canceled() { return }
    Log.line("run {job.run_id} will be replayed again: {e}")
    _ = tasks.sleep(1s)

    // A save that fails doesn't count, since the run's failure couldn't be saved either.
    interruptions = job.interruptions + (if e is Interrupted {} { 1 } else { 0 })
    work_queue.add(Replays, Job { ..job, interruptions })
  }
}

// Returns none if the run has been deleted, or this start of it has already been dealt with.
fn waiting_run(state: State, server: Operator, job: Job) -> Run? {
  stored = try state.runs.get(job.run_id)
  run = try access.run_for_worker(server, stored)
  is_waiting =
    stored.owner == job.owner and run.status is :queued and run.status_id == job.status_id
  if is_waiting { run } else { none }
}

// Fails with Interrupted if the job should be tried again. Any other trouble, even a panic, fails
// the run, so that it doesn't stay queued for good.
fn status_after_replay(job: Job, run: Run) -> Status {
  proved require run.has_every_log()
  claim if succeeds { result is :finished(_) | :failed(_) }
  claim if succeeds and result is :finished(track) { track.is_for(run.plan) }

  :finished(tasks.isolated(() => replay.replay(run))) catch e {
    if e is BadLog { problem } { return :failed(problem) }
    if e is TooManySteps(too_many) { return :failed(too_many.problem()) }
    Log.line("couldn't replay run {job.run_id}: {e}")
    may_pass = e is UnreadLog(_)
      | tasks.StopReport { reason: :memory, .. }
      | error.Error { status: 503, .. }
    if tasks.is_canceled() or (may_pass and job.interruptions < max_interruptions) {
      fail Interrupted {}
    }

    if e is UnreadLog { station, .. } {
      return :failed("The server couldn't read its copy of the log of {station}. Upload it again.")
    }

    :failed("The server couldn't replay this run. Start it again.")
  }
}

fn save(server: Operator, job: Job, replayed: Run) {
  database.change(rules.no_caller(), (state, tx) => {
    run = waiting_run(state, server, job) else return
    if run.plan != replayed.plan or run.logs != replayed.logs {
      panic("a queued run keeps its plan and its logs")
    }

    if replayed.status is :draft | :queued { panic("a replay ends its run") }
    tx.act_for(server, job.owner)
    state.save_status(edit tx, job.run_id, replayed)
  })
}
