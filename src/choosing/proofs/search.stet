// Why the search finds the best track, and why a passage with no rival is in every longest one.
part of search

// Whether this goes on from the step at `from` as it says, and no step before `end` is a better way
// to go on.
spec fn Onward.is_best_from(
  self,
  from: Int,
  end: Int,
  steps: [Passage],
  onward: [Onward],
  bounds: SpeedBounds,
  speed: MetresPerSecond,
) -> Bool {
  if not (0 <= from < end <= steps.size and onward.size == steps.size) { return false }
  goes_on = if @next is some(to) {
    from < to < end
      and is_plausible(steps[from], steps[to], bounds)
      and @passages == onward[to].passages + 1
      and @miss == onward[to].miss + miss(steps[from], steps[to], speed)
  } else {
    @passages == 1 and @miss == 0
  }

  goes_on and @passages >= 1 and every to in from + 1..end {
    if is_plausible(steps[from], steps[to], bounds) {
      @is_as_good_as(onward[to].passages + 1, onward[to].miss + miss(steps[from], steps[to], speed))
    }
  }
}

spec fn Onward.is_as_good_as(self, passages: Int, total: Int) -> Bool {
  @passages > passages or (@passages == passages and @miss <= total)
}

spec fn are_best_from(
  first: Int,
  steps: [Passage],
  onward: [Onward],
  bounds: SpeedBounds,
  speed: MetresPerSecond,
) -> Bool {
  first >= 0 and onward.size == steps.size and every from in first..steps.size {
    onward[from].is_best_from(from, steps.size, steps, onward, bounds, speed)
  }
}

spec fn is_best_start(start: Int, onward: [Onward]) -> Bool {
  0 <= start < onward.size
    and every other in onward { onward[start].is_as_good_as(other.passages, other.miss) }
}

// Whether these passages, and then the best track from `next`, add up to `best`.
spec fn leads_on(
  passages: [Passage],
  next: Size?,
  steps: [Passage],
  onward: [Onward],
  best: Onward,
  bounds: SpeedBounds,
  speed: MetresPerSecond,
) -> Bool {
  at = next else return passages.size == best.passages and total_miss(passages, speed) == best.miss
  if at >= steps.size or at >= onward.size { return false }
  last = passages.last()
    else return onward[at].passages == best.passages and onward[at].miss == best.miss
  is_plausible(last, steps[at], bounds)
    and passages.size + onward[at].passages == best.passages
    and total_miss(passages, speed) + miss(last, steps[at], speed) + onward[at].miss == best.miss
}

// Whether each step is marked that begins a track of `most` passages, or goes on with one.
spec fn marks_longest(
  marks: [Bool],
  steps: [Passage],
  onward: [Onward],
  bounds: SpeedBounds,
  most: Int,
) -> Bool {
  marks.size <= steps.size and onward.size == steps.size and every to in 0..marks.size {
    marks[to]
      or (onward[to].passages != most and every from in 0..to {
        not (marks[from]
          and onward[from].passages == onward[to].passages + 1
          and is_plausible(steps[from], steps[to], bounds))
      })
  }
}

// Whether no other marked step before `end` has as many passages to come as the chosen one.
spec fn has_no_rival(chosen: Int, end: Int, onward: [Onward], marks: [Bool]) -> Bool {
  0 <= chosen < onward.size and end <= onward.size and end <= marks.size and every at in 0..end {
    at == chosen or not marks[at] or onward[at].passages != onward[chosen].passages
  }
}

// Take any track as far as its passage `k`, which is the step `at`, and go on from there in the
// best way. That's no better than the best from `start`.
proof fn detour_gains_nothing(
  track: [Passage],
  k: Int,
  at: Int,
  steps: [Passage],
  onward: [Onward],
  start: Int,
  bounds: SpeedBounds,
  speed: MetresPerSecond,
) {
  require are_nearest_first(steps), are_best_from(0, steps, onward, bounds, speed)
  require is_best_start(start, onward), is_track(track, steps, bounds)
  require 0 <= k < track.size, 0 <= at < steps.size, steps[at].is_same_step(track[k])
  claim onward[start].is_as_good_as(
    k + onward[at].passages,
    total_miss(track[..k + 1], speed) + onward[at].miss,
  )
  decreases k

  if k > 0 and steps.find_where(step => step.is_same_step(track[k - 1])) is some(from) {
    detour_gains_nothing(track, k - 1, from, steps, onward, start, bounds, speed)
    prove from < at and is_plausible(steps[from], steps[at], bounds)
    prove miss(steps[from], steps[at], speed) == miss(track[k - 1], track[k], speed)
    prove total_miss(track[..k + 1], speed)
      == total_miss(track[..k], speed) + miss(track[k - 1], track[k], speed)
  }
}

proof fn none_beats_start(
  track: [Passage],
  steps: [Passage],
  onward: [Onward],
  start: Int,
  bounds: SpeedBounds,
  speed: MetresPerSecond,
) {
  require are_nearest_first(steps), are_best_from(0, steps, onward, bounds, speed)
  require is_best_start(start, onward), is_track(track, steps, bounds)
  claim onward[start].is_as_good_as(track.size, total_miss(track, speed))

  if track.last() is some(last) and steps.find_where(step => step.is_same_step(last)) is some(at) {
    detour_gains_nothing(track, track.size - 1, at, steps, onward, start, bounds, speed)
  }
}

// The best track from a step is at least as long as the rest of any track through it.
proof fn rest_is_counted(
  track: [Passage],
  k: Int,
  at: Int,
  steps: [Passage],
  onward: [Onward],
  bounds: SpeedBounds,
  speed: MetresPerSecond,
) {
  require are_nearest_first(steps), are_best_from(0, steps, onward, bounds, speed)
  require is_track(track, steps, bounds)
  require 0 <= k < track.size, 0 <= at < steps.size, steps[at].is_same_step(track[k])
  claim onward[at].passages >= track.size - k
  decreases track.size - k

  if k + 1 < track.size and steps.find_where(step => step.is_same_step(track[k + 1])) is some(to) {
    rest_is_counted(track, k + 1, to, steps, onward, bounds, speed)
  }
}

// Each step of a longest track is marked, and has just the rest of that track to come.
proof fn longest_is_marked(
  track: [Passage],
  k: Int,
  at: Int,
  steps: [Passage],
  onward: [Onward],
  start: Int,
  marks: [Bool],
  bounds: SpeedBounds,
  speed: MetresPerSecond,
) {
  require are_nearest_first(steps), are_best_from(0, steps, onward, bounds, speed)
  require is_best_start(start, onward), is_track(track, steps, bounds)
  require track.size == onward[start].passages
  require marks.size == steps.size, marks_longest(marks, steps, onward, bounds, track.size)
  require 0 <= k < track.size, 0 <= at < steps.size, steps[at].is_same_step(track[k])
  claim marks[at] and onward[at].passages == track.size - k
  decreases k

  rest_is_counted(track, k, at, steps, onward, bounds, speed)
  if k > 0 and steps.find_where(step => step.is_same_step(track[k - 1])) is some(from) {
    longest_is_marked(track, k - 1, from, steps, onward, start, marks, bounds, speed)
  }
}

// So if the chosen step has no rival, it's that passage of every longest track.
proof fn longest_has_step(
  track: [Passage],
  k: Int,
  chosen: Int,
  steps: [Passage],
  onward: [Onward],
  start: Int,
  marks: [Bool],
  bounds: SpeedBounds,
  speed: MetresPerSecond,
) {
  require are_nearest_first(steps), are_best_from(0, steps, onward, bounds, speed)
  require is_best_start(start, onward), is_track(track, steps, bounds)
  require track.size == onward[start].passages
  require marks.size == steps.size, marks_longest(marks, steps, onward, bounds, track.size)
  require has_no_rival(chosen, steps.size, onward, marks)
  require 0 <= k < track.size, onward[chosen].passages == track.size - k
  claim track[k].is_same_step(steps[chosen])

  if steps.find_where(step => step.is_same_step(track[k])) is some(at) {
    longest_is_marked(track, k, at, steps, onward, start, marks, bounds, speed)
  }
}
