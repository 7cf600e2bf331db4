// Shares the workers between operators.
//
// The store says which runs are queued, and the work queue only decides whose turn it is. Each
// operator's oldest queued runs have a task apiece, which hands its run to the queue until it has
// ended. If that task is stopped, or the server is, the run is found in the store again.
import runtime
import system
import tasks
import server/http
import server/work_queue
import ./job { Job }
import ./state { database, State }
import ./tries

pub locked port Replays = work_queue.Queue<Job, ()>

// Each operator only has a few jobs here. A limit would keep some operators' runs out of the queue.
pub fn new_queue() -> work_queue.Queue<Job, ()> { work_queue.new(system.no_limit) }

const worker_count = 4

pub fn add_tasks(edit router: http.Router<Text>) {
  router.background(() => with Duties = Roster {} {
    tasks.workers(max_tasks: tasks.unlimited, () => next_duty(), duty => see_through(duty))
  })

  // In a pool, a worker that's stopped is replaced at once, and the others go on.
  database.background(edit router, server => {
    tasks.workers(
      max_tasks: worker_count,
      () => tasks.Next.ok(()),
      _ => {
        work_queue.worker(Replays, job => tries.make_one(server, job))
      },
    )
  })
}

// A task's charge of one job, which is given up however that task ends.
unique type Duty { job: Job, tenant: Int } cleanup Duties.release(job)

shared port Duties = Roster { assign, release }

type Roster { assigned: Set<Text> = Set(), tenants: Map<Text, Int> = Map() }

// Returns none if another task has this job.
fn Roster.assign(edit self, job: Job) -> Duty? {
  if not @assigned.add(job.status_id) { return none }

  // The queue takes turns between tenants, which are numbers from 1 up.
  next_tenant = @tenants.size + 1
  Duty { job, tenant: @tenants.get_or_insert(job.owner, next_tenant) }
}

fn Roster.release(edit self, job: Job) { @assigned.swap_remove(job.status_id) }

fn next_duty() -> tasks.Next<Duty> {
  while not tasks.is_canceled() {
    jobs = oldest_jobs(database.state())
    for job in jobs {
      if Duties.assign(job) is some(duty) { return :ok(duty) }
    }

    // A stopped task makes no news, so this looks again every second while any has a duty.
    news = database.watch(state => oldest_jobs(state) != jobs)
    _ = news.key.wait_until(if jobs.is_empty() { forever } else { 1s }, () => news.is_due())
  }

  :done
}

// Returns enough of each operator's jobs to keep every worker busy, oldest first.
fn oldest_jobs(state: State) -> List<Job> {
  var jobs = List<Job>(), last_owner = ""
  loop {
    following = state.runs.all_by(it => it.queued).after(last_owner).limit(1)
    [owner] = following.map(row => row.walk_key().0) else break
    for row in state.runs.all_by(it => it.queued).under(owner).limit(worker_count) {
      jobs.push(Job { run_id: row.key(), owner, status_id: row.walk_key().1 })
    }

    last_owner = owner
  }

  jobs.sorted_by(job => job.status_id)
}

// Hands the job to the queue until a try succeeds. tries.stet decides when its run gives up.
fn see_through(duty: Duty) {
  runtime.set_tenant(duty.tenant)
  loop {
    // With the key, this waits for any try that a stopped task left running, and starts no second.
    work_queue.call(Replays, duty.job, key: duty.job.status_id) catch e {
      // If the server is stopping, its next start will find the run still queued.
      if tasks.is_canceled() { return }
      Log.line("run {duty.job.run_id} will be replayed again: {e}")
      _ = tasks.sleep(1s)
      continue
    }

    return
  }
}
