// What a worker is asked to replay, and how it reads and saves that run.
import server/rules
import server/saved_state { Operator }
import ./access
import ./state { database, Run, State }

// One start of a run. If the run's status has changed since, the job has nothing to do.
pub data Job { run_id: Text, owner: Text, status_id: Text }

// Returns none if the run has been deleted, or this start of it has already been dealt with.
pub fn Job.waiting_run(self, state: State, server: Operator) -> Run? {
  stored = try state.runs.get(@run_id)
  run = try access.run_for_worker(server, stored)
  is_waiting = stored.owner == @owner and run.status is :queued and run.status_id == @status_id
  if is_waiting { run } else { none }
}

// Saves the run as finished or failed, if it's still waiting for this job.
pub fn Job.save(self, server: Operator, ended: Run) {
  database.change(rules.no_caller(), (state, tx) => {
    run = @waiting_run(state, server) else return
    if run.plan != ended.plan or run.logs != ended.logs {
      panic("a queued run keeps its plan and its logs")
    }

    if ended.status is :draft | :queued { panic("a replay ends its run") }

    // A run has to be able to fail when memory is full, and the store then refuses a change that
    // adds data. Most runs are queued with padding to give up, so that failing adds none. This is
    // for those that an earlier version queued without it.
    if ended.status is :failed(_) { tx.allow_when_full() }
    tx.act_for(server, @owner)
    state.save_status(edit tx, @run_id, ended)
  })
}
