import random

fn steps(levels: [Millibars], window: SampleCount = 3, hold: SampleCount = 2) -> List<Size> {
  samples = levels.map(differential => Sample { at: Moment.epoch(), differential })
  Detector { window, hold, threshold: 100 }.find_steps(samples)
}

test "a step is reported once, at its first raised sample" {
  expect steps([0, 0, 0, 0, 900, 900, 900, 900, 900, 900]) == [4]
  expect steps([-500, -500, -500, -300, -300, -300]) == [3]
  expect steps([0, 0, 0, 200, 200, 200, 0, 0, 0, 200, 200, 200]) == [3, 9]
}

test "a rise of exactly the threshold is a step, and a third of a millibar less isn't" {
  expect steps([0, 0, 0, 100, 100, 100]) == [3]
  expect steps([0, 0, 0, 100, 100, 99]) == []
  expect steps([1, 0, 0, 100, 100, 100]) == []
}

test "a spike that doesn't hold isn't a step, however far it lifts the mean" {
  expect steps([0, 0, 0, 9000, 0, 0, 0]) == []
  expect steps([0, 0, 0, 9000, 0, 0, 0], hold: 1) == [3]
  expect steps([0, 0, 0, 200, 200, 200, 200, 0], hold: 5) == []
  expect steps([0, 0, 0, 200, 200, 200, 200, 200], hold: 5) == [3]
}

test "a fall, a slow drift and a flat log have no step" {
  expect steps([500, 500, 500, 0, 0, 0]) == []
  expect steps([0, 30, 60, 90, 120, 150, 180, 210, 240]) == []
  expect steps([7, 7, 7, 7, 7, 7]) == []
}

test "a step needs a whole window on each side" {
  expect steps([]) == []
  expect steps([0, 0, 120, 120, 120, 120]) == []
  expect steps([0, 0, 0, 900, 900]) == []
}

test "a rise in a log's first window isn't reported later, where nothing happened" {
  expect steps([0, 0, 900, 900, 900, 900, 900]) == []
}

type Length = Int where 1 <= it <= 12
type Height = Int where 0 <= it <= 2000

// The harm: the pig is given a time at which it didn't pass.
test "a clean rise is reported at its own sample if the log has room to test it, and nowhere else" (
  before: Length,
  after: Length,
  window: Length,
  hold: Length,
  height: Height,
) {
  levels = List.filled_by(before + after, i => Millibars(if i < before { 50 } else { 50 + height }))
  is_found = height >= 100 and before >= window and after >= max(window, hold)
  expect steps(levels, window, hold) == if is_found { [before] } else { [] }
}

test "a rise that dips as the window catches up with it is one step" {
  expect steps(List.filled(8, 0) + [300, 170] + List.filled(14, 300), window: 4, hold: 1) == [8]
}

type Window = Int where 1 <= it <= 60

// The harm: one rise counts as several, and a later one of those is taken for the pig. Noise of up
// to 49 mbar either way can't reach the threshold by itself, or hide the start of a rise of 200.
test "a noisy rise has at most one step, and a clear one has it at its own sample" (
  seed: u64,
  window: Window,
  hold: Length,
  height: Height,
) {
  rise = 60
  var rng = random.new(seed)
  for _ in 0..20 {
    levels = List.filled_by(200, i => {
      Millibars(rng.below(99) - 49 + if i < rise { 0 } else { height })
    })

    found = steps(levels, window, hold)
    expect found.size <= 1 and found.all(at => rise <= at < rise + window)
    if height >= 200 { expect found == [rise] }
  }
}

type Gap = Int where 1 <= it <= 30

test "a second rise is missed within one window of the first, and found from one and a half on" (
  window: Length,
  gap: Gap,
  first: Height,
  second: Height,
) {
  (middle, top) = (100 + first, 200 + first + second)
  levels = List.filled_by(60, i => {
    Millibars(if i < 12 { 0 } else if i < 12 + gap { middle } else { top })
  })

  found = steps(levels, window, hold: 1)
  if gap <= window { expect found == [12] }
  if 2 * gap >= 3 * window { expect found == [12, 12 + gap] }
}
