// Proves that a request about one run tells an operator nothing of anyone else's. Nothing calls
// this code. The lists and the feed walk the table, which a proof can't compare, so they're only
// tested.
import error
import server/attachments
import server/saved_state { Tx }
import ./access { Viewer }
import ./logs
import ./plan { StationName }
import ./runs
import ./state { Run, State }
import ./views { RunView }

// Every route that takes a run's id. Add a case for each new one.
pub type Route = show | download(StationName) | upload(StationName) | start | delete

// What a read sends, or the run that a write is let through to change.
type Outcome = shown(RunView) | sent(attachments.File) | admitted(Run) | refused(error.Error)

fn outcome_of(route: Route, state: State, viewer: Viewer, tx: Tx, id: Str) -> Outcome {
  {
    match route {
      :show => Outcome.shown(runs.run_to_show(state, viewer, id))
      :download(station) => :sent(logs.log_to_send(state, viewer, id, station))
      :upload(station) => :admitted(logs.run_taking_log(state, tx, id, station))
      :start => :admitted(runs.run_to_start(state, tx, id))
      :delete => :admitted(access.own_run(state, tx, id))
    }
  } catch refusal {
    :refused(refusal)
  }
}

// Whatever another operator's run holds, each route answers just as it would if there were no such
// run. `fails nothing` makes sure that refusals are compared too.
pub fn hidden_run_changes_no_reply(
  edit state: State,
  route: Route,
  viewer: Viewer,
  tx: Tx,
  asked_id: Str,
  hidden_id: Str,
) -> ProofOnly<Bool> fails nothing {
  claim result

  operator = viewer.only_operator() else return proof_only(true)  // The control room may know.
  hidden = state.runs.get(hidden_id) else return proof_only(true)
  if hidden.owner == operator or hidden.owner == tx.user_id { return proof_only(true) }

  with_run = outcome_of(route, state, viewer, tx, asked_id)
  state.runs.remove(hidden_id)
  without_run = outcome_of(route, state, viewer, tx, asked_id)
  proof_only(identical(with_run, without_run))
}
