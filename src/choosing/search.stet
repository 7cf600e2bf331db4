// Chooses the best track through a run's steps, for a pig that's expected to go at a given speed.
//
// Each step is given as the passage that it would be. They come nearest station first, and then
// earliest first, which is also the order that breaks ties. So a step can only be followed by one
// that's later in the list.
part proofs/search

import ../plan { MetresPerSecond, SpeedBounds }
import ../track { can_follow, Doubt, is_plausible, micros_between, nanometres_between, Passage }

pub spec fn are_nearest_first(steps: [Passage]) -> Bool {
  every j in 0..steps.size {
    every i in 0..j { steps[i].distance_m <= steps[j].distance_m }
  }
}

pub spec fn each_follows(track: [Passage], bounds: SpeedBounds) -> Bool {
  every i in 1..track.size { is_plausible(track[i - 1], track[i], bounds) }
}

// A track is any choice of steps in which each follows the one before it.
pub spec fn is_track(track: [Passage], steps: [Passage], bounds: SpeedBounds) -> Bool {
  each_follows(track, bounds)
    and every passage in track { steps.any(step => step.is_same_step(passage)) }
}

// How far a segment's time is from its distance over the expected speed, early or late. It's in
// microseconds, times that speed in millimetres a second.
spec fn miss(from: Passage, to: Passage, speed: MetresPerSecond) -> Int {
  taken = (to.at.micros() - from.at.micros()) * speed.units
  expected = (to.distance_m - from.distance_m) * 1000 * 1_000_000
  if taken > expected { taken - expected } else { expected - taken }
}

pub spec fn total_miss(track: [Passage], speed: MetresPerSecond) -> Int {
  if track.size < 2 { return 0 }
  last = track.size - 1
  total_miss(track[..last], speed) + miss(track[last - 1], track[last], speed)
}

// Whether `other` has no more passages than `chosen`, and no smaller miss if it has as many.
pub spec fn is_no_better(other: [Passage], chosen: [Passage], speed: MetresPerSecond) -> Bool {
  other.size < chosen.size
    or (other.size == chosen.size and total_miss(other, speed) >= total_miss(chosen, speed))
}

// Whether `other` has each of the passages that `chosen` says aren't doubtful.
pub spec fn has_sure_passages(other: [Passage], chosen: [Passage]) -> Bool {
  every passage in chosen {
    if passage.doubt is some(doubt) and not doubt.is_doubtful {
      other.any(each => each.is_same_step(passage))
    }
  }
}

// Whether `chosen` keeps both of its promises about this other track.
pub spec fn holds_against(chosen: [Passage], other: [Passage], speed: MetresPerSecond) -> Bool {
  opaque

  is_no_better(other, chosen, speed)
    and (other.size < chosen.size or has_sure_passages(other, chosen))
}

// The best of the tracks that begin at some step. `next` is the position of its second step.
data Onward { passages: Size = 1, miss: i128 = 0, next: Size? = none }

fn Onward.beats(self, other: Onward) -> Bool {
  @passages > other.passages or (@passages == other.passages and @miss < other.miss)
}

// A segment's miss, times the expected speed so that nothing is rounded. That's how many nanometres
// short of `to`, or past it, a pig at the expected speed would be.
fn miss_between(from: Passage, to: Passage, speed: MetresPerSecond) -> i128 {
  claim result == miss(from, to, speed)

  past = i128(micros_between(from, to)) * speed.units - nanometres_between(from, to)
  max(past, -past)
}

// The rest of a best track is itself the best from there, so this works back from the last step. It
// tries each pair of steps once.
fn best_from_each(steps: [Passage], bounds: SpeedBounds, speed: MetresPerSecond) -> List<Onward> {
  claim are_best_from(0, steps, result, bounds, speed)

  var onward = List.filled(steps.size, Onward {})
  for from in reverse 0..steps.size { onward[from] = best_from(from, steps, onward, bounds, speed) }

  onward
}

// Needs `onward` to be right for the steps after `from`.
fn best_from(
  from: Size,
  steps: [Passage],
  onward: [Onward],
  bounds: SpeedBounds,
  speed: MetresPerSecond,
) -> Onward {
  proved require from < steps.size and onward.size == steps.size
  claim result.is_best_from(from, steps.size, steps, onward, bounds, speed)

  var best = Onward {}
  for to in from + 1..steps.size {
    if not can_follow(steps[from], steps[to], bounds) { continue }
    via = Onward {
      passages: onward[to].passages + 1,
      miss: onward[to].miss + miss_between(steps[from], steps[to], speed),
      next: to,
    }

    if via.beats(best) { best = via }
  }

  best
}

// Returns the position of the best track's first step, or none if there are no steps.
fn best_start(onward: [Onward]) -> Size? {
  claim if result is some(start) { is_best_start(start, onward) } else { onward.is_empty() }

  if onward.is_empty() { return none }
  var best: Size = 0
  for at in 1..onward.size {
    if onward[at].beats(onward[best]) { best = at }
  }

  best
}

// Returns whether each step is in some track of `most` passages, where none is longer. It is if it
// begins one, or if it follows a step that's in one, and leaves just one passage fewer to come.
fn mark_longest(steps: [Passage], onward: [Onward], bounds: SpeedBounds, most: Size) -> List<Bool> {
  proved require onward.size == steps.size
  claim result.size == steps.size and marks_longest(result, steps, onward, bounds, most)

  var in_longest = List<Bool>()
  for to in 0..steps.size {
    goes_on = any from in 0..to {
      in_longest[from]
        and onward[from].passages == onward[to].passages + 1
        and can_follow(steps[from], steps[to], bounds)
    }

    in_longest.push(onward[to].passages == most or goes_on)
  }

  in_longest
}

const max_other_times = 5

// Every longest track has one step for each number of passages to come. So it lacks the chosen step
// only if it has another with the same number.
fn doubt_about(chosen: Size, steps: [Passage], onward: [Onward], in_longest: [Bool]) -> Doubt {
  proved require chosen < steps.size and onward.size == steps.size and in_longest.size == steps.size
  claim result.is_doubtful or has_no_rival(chosen, steps.size, onward, in_longest)

  var is_doubtful = false, other_times = List<Moment>()
  for at, step in steps {
    if at == chosen or not in_longest[at] { continue }
    if onward[at].passages == onward[chosen].passages { is_doubtful = true }
    if step.distance_m == steps[chosen].distance_m and other_times.size < max_other_times {
      other_times.push(step.at)
    }
  }

  Doubt { is_doubtful, other_times }
}

// Returns the track with the most passages, and of those, the one with the least total miss. Each
// of its passages says what doubt there is about it.
pub fn best_track(steps: [Passage], bounds: SpeedBounds, speed: MetresPerSecond) -> List<Passage> {
  proved require are_nearest_first(steps)
  claim is_track(result, steps, bounds)
  claim every passage in result { passage.doubt is not none }
  claim every other: List<Passage> {
    if is_track(other, steps, bounds) { is_no_better(other, result, speed) }
  }

  // The harm: a guess is never passed off as sure.
  claim every other: List<Passage> {
    if is_track(other, steps, bounds) and other.size == result.size {
      has_sure_passages(other, result)
    }
  }

  onward = best_from_each(steps, bounds, speed)
  start = best_start(onward) else return []
  in_longest = mark_longest(steps, onward, bounds, onward[start].passages)

  var passages = List<Passage>(), next = some(start)
  while next is some(at) {
    invariant leads_on(passages, next, steps, onward, onward[start], bounds, speed)
    invariant every other: List<Passage> {
      if is_track(other, steps, bounds) and other.size == onward[start].passages {
        has_sure_passages(other, passages)
      }
    }

    doubt = doubt_about(at, steps, onward, in_longest)
    prove every other: List<Passage> {
      if is_track(other, steps, bounds)
          and other.size == onward[start].passages
          and not doubt.is_doubtful {
        other[passages.size].is_same_step(steps[at])
      }
    } by {
      longest_has_step(other, passages.size, at, steps, onward, start, in_longest, bounds, speed)
    }

    passages.push(Passage { ..steps[at], doubt })
    next = onward[at].next
  }

  prove every other: List<Passage> {
    if is_track(other, steps, bounds) { is_no_better(other, passages, speed) }
  } by {
    none_beats_start(other, steps, onward, start, bounds, speed)
  }

  passages
}
