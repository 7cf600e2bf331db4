// Chooses the best track through a run's steps, for a pig that's expected to go at a given speed.
//
// Each step is given as the passage that it would be. They come nearest station first, and then
// earliest first, which is also the order that breaks ties. So a step can only be followed by one
// that's later in the list.
import ./plan { MetresPerSecond, SpeedBounds }
import ./track { can_follow, Doubt, micros_between, nanometres_between, Passage }

// The best of the tracks that begin at some step. `next` is the position of its second step.
data Onward { passages: Size = 1, miss: i128 = 0, next: Size? = none }

fn Onward.beats(self, other: Onward) -> Bool {
  @passages > other.passages or (@passages == other.passages and @miss < other.miss)
}

// A segment's miss, times the expected speed so that nothing is rounded. That's how many nanometres
// short of `to`, or past it, a pig at the expected speed would be.
fn miss_between(from: Passage, to: Passage, speed: MetresPerSecond) -> i128 {
  past = i128(micros_between(from, to)) * speed.units - nanometres_between(from, to)
  max(past, -past)
}

// The rest of a best track is itself the best from there, so this works back from the last step. It
// tries each pair of steps once.
fn best_from_each(steps: [Passage], bounds: SpeedBounds, speed: MetresPerSecond) -> List<Onward> {
  var onward = List.filled(steps.size, Onward {})
  for from in reverse 0..steps.size { onward[from] = best_from(from, steps, onward, bounds, speed) }

  onward
}

// Needs `onward` to be right for the steps after `from`.
fn best_from(
  from: Size,
  steps: [Passage],
  onward: [Onward],
  bounds: SpeedBounds,
  speed: MetresPerSecond,
) -> Onward {
  var best = Onward {}
  for to in from + 1..steps.size {
    if not can_follow(steps[from], steps[to], bounds) { continue }
    via = Onward {
      passages: onward[to].passages + 1,
      miss: onward[to].miss + miss_between(steps[from], steps[to], speed),
      next: to,
    }

    if via.beats(best) { best = via }
  }

  best
}

// Returns the position of the best track's first step, or none if there are no steps.
fn best_start(onward: [Onward]) -> Size? {
  if onward.is_empty() { return none }
  var best: Size = 0
  for at in 1..onward.size {
    if onward[at].beats(onward[best]) { best = at }
  }

  best
}

// Returns whether each step is in some track of `most` passages, where none is longer. It is if it
// begins one, or if it follows a step that's in one, and leaves just one passage fewer to come.
fn mark_longest(steps: [Passage], onward: [Onward], bounds: SpeedBounds, most: Size) -> List<Bool> {
  var in_longest = List<Bool>()
  for to in 0..steps.size {
    goes_on = any from in 0..to {
      in_longest[from]
        and onward[from].passages == onward[to].passages + 1
        and can_follow(steps[from], steps[to], bounds)
    }

    in_longest.push(onward[to].passages == most or goes_on)
  }

  in_longest
}

const max_other_times = 5

// Every longest track has one step for each number of passages to come. So it lacks the chosen step
// only if it has another with the same number.
fn doubt_about(chosen: Size, steps: [Passage], onward: [Onward], in_longest: [Bool]) -> Doubt {
  var is_doubtful = false, other_times = List<Moment>()
  for at, step in steps {
    if at == chosen or not in_longest[at] { continue }
    if onward[at].passages == onward[chosen].passages { is_doubtful = true }
    if step.distance_m == steps[chosen].distance_m and other_times.size < max_other_times {
      other_times.push(step.at)
    }
  }

  Doubt { is_doubtful, other_times }
}

// Returns the track with the most passages, and of those, the one with the least total miss. Each
// of its passages says what doubt there is about it.
pub fn best_track(steps: [Passage], bounds: SpeedBounds, speed: MetresPerSecond) -> List<Passage> {
  onward = best_from_each(steps, bounds, speed)
  start = best_start(onward) else return []
  in_longest = mark_longest(steps, onward, bounds, onward[start].passages)

  var passages = List<Passage>(), next = some(start)
  while next is some(at) {
    passages.push(Passage { ..steps[at], doubt: doubt_about(at, steps, onward, in_longest) })
    next = onward[at].next
  }

  passages
}
