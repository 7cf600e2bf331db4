// The stored data, and the rules that every change to it follows.
import server/attachments
import server/private_rows { Private }
import server/saved_state { Tx }
import server/store
import ./plan { Plan, StationName }

pub data Run { plan: Plan, logs: Map<StationName, attachments.File> = Map() }

pub fn Run.missing_logs(self) -> List<StationName> {
  @plan.stations.map(station => station.name).filter(name => not @logs.has(name))
}

pub data RunIndexes { operator: store.Index<Text> }

pub RunIndexes is store.Indexes<Text, Private<Run>> {
  fn add_keys(edit self, _id: Text, stored: Private<Run>) { @operator.add(stored.owner) }
}

// A run's owner is the operator who made it.
pub type State {
  pub runs: store.Table<Text, Private<Run>, store.InMemory, RunIndexes> = store.Table(),
}

pub State is store.Tables

pub const database = saved_state.Database<State>.new()

const max_runs_per_operator = 10_000

// Deletes the runs of an operator who has left. The library calls it as that operator.
pub fn State.remove_member(edit self, edit tx: Tx, _member_id: Str) {
  State { runs: _ } = self  // A new table won't compile until it's listed here.
  for id in @runs.all_with_key(it => it.operator, tx.user_id).keys() { @runs.remove(id) }
}

pub State is saved_state.Stored {
  keeps_members = true
  keeps_files = true

  fn rules(before: State, after: State, edit tx: Tx) {
    State { runs } = after  // A new table won't compile until it's listed here.

    only_own_runs = runs.all_old_rows(before.runs, run => run.owner == tx.user_id)
      and runs.all_new_values(before.runs, run => run.owner, owner => owner == tx.user_id)
    tx.guard_rule("an operator can change only their own runs", only_own_runs)

    tx.guard_rule(
      "an operator has at most 10,000 runs",
      runs.count_by(it => it.operator, tx.user_id) <= max_runs_per_operator,
      message: "You have too many runs. Delete some first.",
    )
  }
}
