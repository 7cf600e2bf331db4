// A started run ends with no restart, whatever a shortage of memory does to the server. A scene has
// no memory limit, so these imitate what one does. slow/short_memory.stet has a real one.
import runtime
import sim
import system { LogLevel, LogRecord }
import server/scenarios { TestClient, becomes_true, set_disk_fault, wait }
import ./clients { prepare_run, replay_run, sign_up, with_server }
import ./fixtures { three_stations }
import ./main
import ./plan { Plan, Station }
import ./stored_logs { make_readable, make_unreadable }

with scenarios

// Returns the `problem` of each run that failed.
fn problems_once_ended(operator: TestClient, runs: [Text]) -> List<Text> {
  expect becomes_true(10m, () => operator.get("/results").int_at("runs.size") == runs.size)
  runs
    .map(run => operator.get(run))
    .filter(run => run.text_at("status") != "finished")
    .map(run => run.text_at("problem"))
}

// Its report names so many stations that saving it adds to the stored data.
fn prepare_long_run(operator: TestClient) -> Text {
  stations = List.filled_by(10, i => {
    Station { name: i.zero_pad(64), distance_m: 1000 * i, threshold_mbar: 100 }
  })

  prepare_run(operator, List.filled_by(10, i => 500 * i), Plan { ..three_stations(), stations })
}

// Returns runs that have been started, and are being retried because their logs can't be read.
fn start_unreadable(operator: TestClient, count: Size) -> List<Text> {
  runs = List.filled_by(count, _ => prepare_long_run(operator))
  make_unreadable()
  for run in runs { expect operator.post("{run}/start", "").status() == 202 }
  runs
}

type RunCount = Int where 1 <= it <= 6
type Odds = Int where 1 <= it <= 4

// The runtime stops a task wherever it next asks for memory, and skips its `catch`. This log does
// that to tasks as they write about a replay.
type StoppingLog { one_in: Odds }

StoppingLog is Log {
  fn line(self, line: LogLine) {
    if "{line}".contains("replay") and Random.below(@one_in) == 0 {
      runtime.abort_task(:transient("stopped"))
    }
  }

  fn record(self, _record: LogRecord) {}
  fn is_enabled(self, _level: LogLevel) -> Bool { true }
}

test "however often the tasks that replay and retry are stopped, each started run ends" (
  count: RunCount,
  one_in: Odds,
) {
  set_time_limit(5m)
  sim.allow_panics(1000)
  scenarios.run(
    () => with Log = StoppingLog { one_in } { main.main() },
    () => {
      ann = sign_up("ann")
      runs = start_unreadable(ann, count)
      expect problems_once_ended(ann, runs).size == count

      make_readable()
      for run in runs {
        expect replay_run(ann, run).int_at("report.passages.size") == 10
      }
    },
  )
}

test "a run whose report there's no memory to keep fails and says so, unless the shortage passes" {
  is_brief = each(false, true)
  with_server(() => {
    ann = sign_up("ann")
    runs = start_unreadable(ann, 6)
    runtime.simulate_memory_shortage(true)
    make_readable()
    wait(20s)
    runtime.simulate_memory_shortage(not is_brief)

    problems = problems_once_ended(ann, runs)
    expect problems.size == if is_brief { 0 } else { runs.size }
    expect problems.all(problem => problem.contains("memory"))
  })
}

test "a full disk isn't taken for a lack of memory, however long it lasts" {
  with_server(() => {
    ann = sign_up("ann")
    runs = start_unreadable(ann, 2)
    set_disk_fault(:full)
    make_readable()
    expect not becomes_true(5m, () => runs.any(run => ann.get(run).text_at("status") != "queued"))

    set_disk_fault(:ok)
    expect problems_once_ended(ann, runs) == []
  })
}
