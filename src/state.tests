// These tests break each rule in `State.rules` on purpose. The routes never do, so nothing else
// would notice if a rule were weakened or removed.
import ./choosing/first_fit
import ./fixtures { three_stations }

fn new_run() -> Run { Run { plan: three_stations() } }

// Returns whether the rules let `user_id` make this edit, when Ann has one run, whose id is "0".
fn is_allowed(user_id: Str, make_edit: fn(edit State)) -> Bool {
  var before = State {}
  before.runs.put("0", Private("ann", new_run()))
  var after = copy before, tx = saved_state.fake_tx(user_id, Moment.epoch())
  make_edit(edit after)
  saved_state.run_rules(before, after, edit tx)
  tx.broken_rule is none
}

fn add_run(edit state: State, owner: Str, number: Int) {
  state.runs.put("{number}", Private(owner, new_run()))
}

test "an operator can change only their own runs" {
  expect is_allowed("ann", state => state.runs.remove("0"))
  expect not is_allowed("bo", state => state.runs.remove("0"))
  expect not is_allowed("bo", state => add_run(edit state, "bo", 0))
  expect not is_allowed("bo", state => add_run(edit state, "ann", 1))
}

test "no account can appoint the control room" {
  appointment = Appointment { member_id: "ann", password_hash: "a hash" }
  expect is_allowed("", state => state.control_room = appointment)
  expect not is_allowed("ann", state => state.control_room = appointment)
}

// Returns whether the rules let Ann turn one run into the other.
fn may_change(was: Run, now: Run) -> Bool {
  var before = State {}, after = State {}, tx = saved_state.fake_tx("ann", Moment.epoch())
  before.runs.put("0", Private("ann", was))
  after = copy before
  after.runs.put("0", Private("ann", now))
  saved_state.run_rules(before, after, edit tx)
  tx.broken_rule is none
}

fn run_that_is(status: Status, log: Str = "") -> Run {
  var run = new_run()
  for name in run.missing_logs() { run.set_log(name, attachments.fake_file(log)) }
  run.with_status(status)
}

fn finished_with(steps: [Moment]) -> Run {
  run_that_is(:finished(first_fit.choose(three_stations(), _ => steps)))
}

test "a queued run keeps its plan and its logs" {
  queued = run_that_is(:queued)
  expect may_change(new_run(), run_that_is(:queued, "another log"))
  expect not may_change(queued, run_that_is(:queued, "another log"))
  expect not may_change(queued, Run { ..queued, plan: three_stations("another line") })
}

test "a plan can't be edited" {
  run = run_that_is(each(:draft, :failed("why")))
  expect not may_change(run, Run { ..run, plan: three_stations("another line") })
}

test "a new run is a draft" {
  run = each(run_that_is(:queued), run_that_is(:failed("why")), finished_with([]))
  expect not is_allowed("ann", state => state.runs.put("1", Private("ann", run)))
}

test "a queued run stays in its place in the queue until it ends, with the logs that it had" {
  queued = run_that_is(:queued)
  expect may_change(queued, run_that_is(:failed("why")))
  expect not may_change(queued, run_that_is(:failed("why"), "another log"))
  expect not may_change(queued, run_that_is(:draft))
  expect not may_change(queued, Run { ..queued, status_id: "another" })
}

test "only a queued run gets a report, which then never changes" {
  finished = finished_with([])
  expect may_change(run_that_is(:queued), finished)
  expect not may_change(run_that_is(each(:draft, :failed("why"))), finished)
  expect not may_change(finished, each(finished_with([Moment.epoch()]), run_that_is(:queued)))
}

test "a run has at most 1 GiB of logs" {
  file = attachments.fake_file("x".repeat(1 << 20))
  var run = new_run()
  for i in 0..1024 { run.logs["s{i}"] = file }
  expect may_change(new_run(), run)

  run.logs["one_more"] = attachments.fake_file("x")
  expect not may_change(new_run(), run)
}

test "an operator has at most 10,000 runs" {
  expect is_allowed("ann", state => for i in 1..10_000 { add_run(edit state, "ann", i) })
  expect not is_allowed("ann", state => for i in 1..10_001 { add_run(edit state, "ann", i) })
}

test "a removed operator's runs are deleted, and nobody else's are" {
  var state = State {}, tx = saved_state.fake_tx("ann", Moment.epoch())
  add_run(edit state, "bo", 1)
  for i in 0..each(0, 1, runs_removed_at_once, runs_removed_at_once + 1, 23) {
    add_run(edit state, "ann", 2 + i)
  }

  while state.remove_some_runs(edit tx, "ann") {}
  expect state.runs.all().keys() == ["1"]
}
