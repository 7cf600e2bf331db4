// Counts the tries at replaying each started run, by its `status_id`.
//
// When memory is short, the runtime may stop any task, and skips its `catch`. So the counts belong
// to no task, and a try is counted as it begins, as one that ran out of memory.

pub locked port Tries = Tally { begin, blame, take_back, forget }

pub const short_of_memory =
  "The server didn't have enough memory to replay this run. Start it again once it has more."

// Trouble that comes back this many times, a second or more apart, isn't going to pass.
const max_retries = 30

data Tried { count: Int = 0, latest_problem: Text = "" }

pub type Tally { by_start: Map<Text, Tried> = Map() }

pub fn Tally.new() -> Tally { Tally {} }

// Counts another try. If there are none left, it returns the problem to fail the run with.
fn Tally.begin(edit self, status_id: Str) -> Text? {
  edit tried = @by_start.get_or_insert(status_id, Tried {})
  if tried.count > max_retries { return tried.latest_problem }
  tried = Tried { count: tried.count + 1, latest_problem: short_of_memory }
  none
}

// Says what really went wrong with the latest try.
fn Tally.blame(edit self, status_id: Str, problem: Str) {
  if edit @by_start.get(status_id) is some(tried) { tried.latest_problem = problem }
}

fn Tally.take_back(edit self, status_id: Str) {
  if edit @by_start.get(status_id) is some(tried) { tried.count -= 1 }
}

fn Tally.forget(edit self, status_id: Str) { _ = @by_start.swap_remove(status_id) }
