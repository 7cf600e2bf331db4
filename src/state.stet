// The stored data, and the rules that every change to it follows.
import server/attachments
import server/private_rows { Private }
import server/saved_state { Tx }
import server/store
import ./plan { Plan, StationName }
import ./track { Track }

// A run stays queued while it's being replayed, so a restart has nothing to undo.
pub type Status = draft | queued | finished(Track) | failed(problem: Text)

// Only this module can make or change a Run, so every one that's stored keeps these claims.
pub type Run {
  pub readonly plan: Plan,
  pub readonly logs: Map<StationName, attachments.File> = Map(),
  pub readonly status: Status = :draft,
  // A new id is made each time the status changes. Ids rise, so these put the changes in order.
  pub readonly status_id: Text = "",
  // Padding that a run has while it's queued. Once memory is full, the store only takes changes
  // that add no data, and with this to give up, failing the run is one of those.
  room_to_fail: Text = "",
} where if status is :finished(track) { track.bounds == plan.speed_m_per_s }
  claim if @status is :finished(track) { track.is_for(@plan) }
  claim if @status is :queued | :finished(_) {
    every station in @plan.stations { @logs.has(station.name) }
  }

pub Run is store.Row

pub fn Run.new(take plan: Plan) -> Run { Run { plan } }

// Saving the run frees any log that this replaces.
pub fn Run.set_log(edit self, station: StationName, take file: attachments.File) {
  @logs[station] = file
}

pub fn Run.with_status(take self, take status: Status) -> Run {
  proved require if status is :finished(track) { track.is_for(@plan) }
  proved require if status is :queued | :finished(_) { @has_every_log() }

  Run { ..self, status }
}

// Whether its logs may be changed, and it may be started.
pub fn Run.is_open(self) -> Bool { @status is :draft | :failed(_) }

pub spec fn Run.has_every_log(self) -> Bool {
  every station in @plan.stations { @logs.has(station.name) }
}

pub fn Run.missing_logs(self) -> List<StationName> {
  claim result.is_empty() == @has_every_log()

  @plan.stations.map(station => station.name).filter(name => not @logs.has(name))
}

pub data RunIndexes {
  operator: store.Index<Text>,
  queued: store.Index<(Text, Text)>,  // by operator, and then by status_id
  ended: store.Index<(Text, Text)>,   // by audience, and then by status_id
}

// A run that has ended is in two audiences' feeds. One is its operator's id, and this is the other.
pub const control_room_audience = ""

pub RunIndexes is store.Indexes<Text, Private<Run>> {
  fn add_keys(edit self, _id: Text, stored: Private<Run>) {
    @operator.add(stored.owner)
    run = stored.read_for_index(@queued)
    match run.status {
      :draft => {}
      :queued => @queued.add((stored.owner, run.status_id))
      :finished(_) | :failed(_) => {
        @ended.add((stored.owner, run.status_id))
        @ended.add((control_room_audience, run.status_id))
      }
    }
  }
}

// Whom the settings last made the control room. server/members keeps its own hash private, so this
// one shows whether the password has changed.
pub data Appointment { member_id: Text, password_hash: Text }

// A run's owner is the operator who made it.
pub type State {
  pub runs: store.Table<Text, Private<Run>, store.InMemory, RunIndexes> = store.Table(),
  pub control_room: Appointment? = none,
}

pub State is store.Tables

pub const database = saved_state.Database<State>.new()

const max_runs_per_operator = 10_000

// A job runs to its end, so this is what limits an operator's wait for a busy worker.
const max_log_bytes_per_run = 1 << 30

// A queued run can only end. If it went back to being a draft it would never get its report, and if
// it took another `status_id`, its job would pass it by.
fn may_become(was: Run, now: Run) -> Bool {
  now.plan == was.plan and match was.status {
    :draft | :failed(_) => now.status is not :finished(_)
    :queued => now == was or (now.status is :finished(_) | :failed(_) and now.logs == was.logs)
    :finished(_) => now == was
  }
}

// Enough for a problem about memory, and for the run's entries in the feeds.
const bytes_to_fail = 400

// Saves one of the runs of this change's operator, whose status has changed.
pub fn State.save_status(edit self, edit tx: Tx, id: Str, take run: Run) {
  status_id = tx.new_id()
  room_to_fail = " ".repeat(if run.status is :queued { bytes_to_fail } else { 0 })
  @runs.put(id, Private(tx.user_id, Run { ..run, status_id, room_to_fail }))
}

// Other writers wait for a change, and each of a run's 200 logs adds a few rows to it.
const runs_removed_at_once = 5

// Deletes a few of the runs of an operator who has left, and returns whether any remain. The
// library calls it as that operator, until none do.
pub fn State.remove_some_runs(edit self, edit tx: Tx, _member_id: Str) -> Bool {
  State { runs: _, control_room: _ } = self  // A new table won't compile until it's listed here.
  batch = @runs.all_with_key(it => it.operator, tx.user_id).limit(runs_removed_at_once).keys()
  for id in batch { @runs.remove(id) }
  @runs.count_by(it => it.operator, tx.user_id) > 0
}

pub State is saved_state.Stored {
  keeps_members = true
  keeps_files = true

  fn rules(before: State, after: State, edit tx: Tx) {
    State { runs, control_room } = after  // A new table won't compile until it's listed here.

    kept_control_room = tx.keeps_rule(
      "no account can appoint the control room",
      control_room == before.control_room or tx.user_id == "",
    )
    proved require kept_control_room

    only_own_runs = runs.all_old_rows(before.runs, run => run.owner == tx.user_id)
      and runs.all_new_values(before.runs, run => run.owner, owner => owner == tx.user_id)
    kept_only_own_runs = tx.keeps_rule("an operator can change only their own runs", only_own_runs)
    proved require kept_only_own_runs

    in_order = runs.all_changes(before.runs, (_, old_row, new_row) => {
      stored = new_row else return true
      reader = private_rows.read_as(stored.owner)
      now = stored.read(reader) else return false
      was = old_row else return now.status is :draft
      may_become(was.read(reader) else return false, now)
    })

    kept_in_order = tx.keeps_rule(
      "a run begins as a draft, keeps its inputs once started, and never changes once finished",
      in_order,
    )
    proved require kept_in_order

    small_enough = runs.all_changes(before.runs, (_, _, new_row) => {
      stored = new_row else return true
      run = stored.read(private_rows.read_as(stored.owner)) else return false
      run.logs.values().sum(file => file.blob.size) <= max_log_bytes_per_run
    })

    tx.guard_rule(
      "a run has at most 1 GiB of logs",
      small_enough,
      message: "A run's logs can't add up to more than 1 GiB.",
    )

    tx.guard_rule(
      "an operator has at most 10,000 runs",
      runs.count_by(it => it.operator, tx.user_id) <= max_runs_per_operator,
      message: "You have too many runs. Delete some first.",
    )
  }
}
