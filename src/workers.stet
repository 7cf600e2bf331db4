// Shares the workers between operators.
//
// The store says which runs are queued, and the work queue only decides whose turn it is. Each
// operator's oldest queued runs have a task apiece, which hands its run to the queue until it has
// ended. If that task is stopped, or the server is, the run is found in the store again.
import error
import runtime
import system
import tasks
import server/http
import server/rules
import server/saved_state { Operator }
import server/work_queue
import ./access
import ./pressure_log { BadLog }
import ./replay { UnreadLog }
import ./state { database, Run, State, Status }
import ./survey { TooManySteps }
import ./tries { Tries }

// One start of a run. If the run's status has changed since, the job has nothing to do.
pub data Job { run_id: Text, owner: Text, status_id: Text }

pub locked port Replays = work_queue.Queue<Job, ()>

// Each operator only has a few jobs here. A limit would keep some operators' runs out of the queue.
pub fn new_queue() -> work_queue.Queue<Job, ()> { work_queue.new(system.no_limit) }

const worker_count = 4

pub fn add_tasks(edit router: http.Router<Text>) {
  router.background(() => with Duties = Roster {} {
    tasks.workers(max_tasks: tasks.unlimited, () => next_duty(), duty => see_through(duty))
  })

  // In a pool, a worker that's stopped is replaced at once, and the others go on.
  database.background(edit router, server => {
    tasks.workers(
      max_tasks: worker_count,
      () => tasks.Next.ok(()),
      _ => { work_queue.worker(Replays, job => work(server, job)) },
    )
  })
}

// A task's charge of one job, which is given up however that task ends.
unique type Duty { job: Job, tenant: Int } cleanup Duties.release(job)

shared port Duties = Roster { assign, release }

type Roster { assigned: Set<Text> = Set(), tenants: Map<Text, Int> = Map() }

// Returns none if another task has this job.
fn Roster.assign(edit self, job: Job) -> Duty? {
  if not @assigned.add(job.status_id) { return none }

  // The queue takes turns between tenants, which are numbers from 1 up.
  next_tenant = @tenants.size + 1
  Duty { job, tenant: @tenants.get_or_insert(job.owner, next_tenant) }
}

fn Roster.release(edit self, job: Job) { @assigned.swap_remove(job.status_id) }

fn next_duty() -> tasks.Next<Duty> {
  while not tasks.is_canceled() {
    jobs = oldest_jobs(database.state())
    for job in jobs {
      if Duties.assign(job) is some(duty) { return :ok(duty) }
    }

    // A stopped task makes no news, so this looks again every second while any has a duty.
    news = database.watch(state => oldest_jobs(state) != jobs)
    _ = news.key.wait_until(if jobs.is_empty() { forever } else { 1s }, () => news.is_due())
  }

  :done
}

// Returns enough of each operator's jobs to keep every worker busy, oldest first.
fn oldest_jobs(state: State) -> List<Job> {
  var jobs = List<Job>(), last_owner = ""
  loop {
    following = state.runs.all_by(it => it.queued).after(last_owner).limit(1)
    [owner] = following.map(row => row.walk_key().0) else break
    for row in state.runs.all_by(it => it.queued).under(owner).limit(worker_count) {
      jobs.push(Job { run_id: row.key(), owner, status_id: row.walk_key().1 })
    }

    last_owner = owner
  }

  jobs.sorted_by(job => job.status_id)
}

fn see_through(duty: Duty) {
  runtime.set_tenant(duty.tenant)
  loop {
    // With the key, this waits for any try that a stopped task left running, and starts no second.
    work_queue.call(Replays, duty.job, key: duty.job.status_id) catch e {
      // If the server is stopping, its next start will find the run still queued.
      if tasks.is_canceled() { return }
      Log.line("run {duty.job.run_id} will be replayed again: {e}")
      _ = tasks.sleep(1s)
      continue
    }

    return Tries.forget(duty.job.status_id)
  }
}

// Makes one try, and fails unless the run has ended.
fn work(server: Operator, job: Job) {
  run = waiting_run(database.state(), server, job) else return
  if Tries.begin(job.status_id) is some(problem) {
    return save(server, job, run.with_status(:failed(problem)))
  }

  replayed = run.with_status(status_after_replay(job, run))
  save(server, job, replayed) catch e {
    // The run waits for as long as the disk is full or failing.
    if e.cause is not :no_memory { Tries.take_back(job.status_id) }
    fail e
  }
}

// Returns none if the run has been deleted, or this start of it has already been dealt with.
fn waiting_run(state: State, server: Operator, job: Job) -> Run? {
  stored = try state.runs.get(job.run_id)
  run = try access.run_for_worker(server, stored)
  is_waiting =
    stored.owner == job.owner and run.status is :queued and run.status_id == job.status_id
  if is_waiting { run } else { none }
}

// Fails if the job should be tried again. Any other trouble, even a panic, fails
// the run, so that it doesn't stay queued for good.
fn status_after_replay(job: Job, run: Run) -> Status {
  proved require run.has_every_log()
  claim if succeeds { result is :finished(_) | :failed(_) }
  claim if succeeds and result is :finished(track) { track.is_for(run.plan) }

  :finished(tasks.isolated(() => replay.replay(run))) catch e {
    if e is BadLog { problem } { return :failed(problem) }
    if e is TooManySteps(too_many) { return :failed(too_many.problem()) }
    Log.line("couldn't replay run {job.run_id}: {e}")
    problem: Text = match e {
      tasks.StopReport { reason: :memory, .. } => tries.short_of_memory
      UnreadLog { cause, .. } if cause.cause is :no_memory => tries.short_of_memory
      UnreadLog { station, .. } =>
        "The server couldn't read its copy of the log of {station}. Upload it again."
      else => "The server couldn't replay this run. Start it again."
    }

    may_pass = e is UnreadLog(_)
      | tasks.StopReport { reason: :memory, .. }
      | error.Error { status: 503, .. }
    if not (may_pass or tasks.is_canceled()) { return :failed(problem) }
    Tries.blame(job.status_id, problem)
    fail error.new(503, "its replay was interrupted")
  }
}

fn save(server: Operator, job: Job, replayed: Run) {
  database.change(rules.no_caller(), (state, tx) => {
    run = waiting_run(state, server, job) else return
    if run.plan != replayed.plan or run.logs != replayed.logs {
      panic("a queued run keeps its plan and its logs")
    }

    if replayed.status is :draft | :queued { panic("a replay ends its run") }

    // A run that an earlier version queued has no `room_to_fail`.
    if replayed.status is :failed(_) { tx.allow_when_full() }
    tx.act_for(server, job.owner)
    state.save_status(edit tx, job.run_id, replayed)
  })
}
