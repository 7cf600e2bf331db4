// Finds the steps in one station's differential pressure.
import ./plan { SampleCount, Threshold }

pub type Millibars = Int where -20_000_000 <= it <= 20_000_000

pub data Sample { at: Moment, differential: Millibars }

pub data Detector { window: SampleCount, hold: SampleCount, threshold: Threshold }

spec fn total(samples: [Sample], from: Int, count: Int) -> Int {
  samples[from..from + count].sum(sample => sample.differential)
}

// Whether the sample is at least the threshold above more than half of this window. A few low
// readings can pull a window's mean down, but not that.
spec fn Detector.is_above_most(self, sample: Sample, window: [Sample]) -> Bool {
  2 * window.count(other => sample.differential - other.differential >= @threshold) > window.size
}

// Whether the mean of the window that starts at `at`, and each of the `hold` samples from `at` on,
// is at least the threshold above the mean of the window before. Both sides are multiplied by the
// window's size, so that nothing is rounded. The sample also has to be above most of that window.
pub spec fn Detector.is_raised(self, samples: [Sample], at: Int) -> Bool {
  if at < @window or at + max(@window, @hold) > samples.size { return false }
  level = total(samples, at - @window, @window) + @threshold * @window
  total(samples, at, @window) >= level
    and every i in at..at + @hold { samples[i].differential * @window >= level }
    and @is_above_most(samples[at], samples[at - @window..at])
}

// Whether the log's first window already ends at least the threshold above its own mean, and
// above most of its samples. None of them can be tested, so a later one would otherwise be taken
// for the start of that rise.
spec fn Detector.rose_in_first_window(self, samples: [Sample]) -> Bool {
  @window <= samples.size
    and samples[@window - 1].differential * @window
      >= total(samples, 0, @window) + @threshold * @window
    and @is_above_most(samples[@window - 1], samples[..@window])
}

spec fn Detector.counts_as_raised(self, samples: [Sample], at: Int) -> Bool {
  @is_raised(samples, at) or (at == @window - 1 and @rose_in_first_window(samples))
}

// A rise stays above its moving baseline for up to a window, and noise can put gaps in that. Only
// its first raised sample is a step, or a rise that came too early for the pig could be accepted a
// few samples later.
pub spec fn Detector.is_step(self, samples: [Sample], at: Int) -> Bool {
  @is_raised(samples, at)
    and every earlier in at - @window..at { not @counts_as_raised(samples, earlier) }
}

// The times of all the steps, in the samples' order.
pub spec fn Detector.step_times(self, samples: [Sample]) -> [Moment] {
  claim every time in result {
    any at in 0..samples.size { samples[at].at == time and @is_step(samples, at) }
  }

  range_list(0, samples.size).filter(at => @is_step(samples, at)).map(at => samples[at].at)
}

// Returns the positions of the steps, in order.
pub fn Detector.find_steps(self, samples: [Sample]) -> List<Size> {
  claim every at in result { @is_step(samples, at) }
  claim every at in 0..samples.size {
    if @is_step(samples, at) { result.has(at) }
  }

  claim every j in 0..result.size {
    every i in 0..j { result[i] < result[j] }
  }

  claim result.map(at => samples[at].at) == @step_times(samples)

  // No step comes within a window after a raised sample.
  claim every at in result {
    every earlier in at - @window..at { not @is_raised(samples, earlier) }
  }

  totals = running_totals(samples)
  var steps = List<Size>(), last_raised: Size? = none
  for at in 0..samples.size {
    invariant if last_raised is some(last) { last < at and @counts_as_raised(samples, last) }
    invariant every since in (last_raised else -1) + 1..at { not @counts_as_raised(samples, since) }
    invariant steps.map(step => Int(step))
      == range_list(0, at).filter(step => @is_step(samples, step))

    is_raised = @test_sample(samples, totals, at)
    began_earlier = last_raised is some(last) and at - last <= @window
    if is_raised and not began_earlier { steps.push(at) }
    if is_raised or (at == @window - 1 and @test_first_window(samples, totals)) { last_raised = at }
  }

  steps
}

spec fn are_running_totals(totals: [Int], samples: [Sample]) -> Bool {
  totals.size == samples.size + 1
    and every i in 0..totals.size { totals[i] == total(samples, 0, i) }
}

// With these, a window's sum is one subtraction, however long the window is.
fn running_totals(samples: [Sample]) -> List<Int> {
  claim are_running_totals(result, samples)

  var totals: List<Int> = [0]
  for at, sample in samples { totals.push(totals[at] + sample.differential) }

  totals
}

fn Detector.test_sample(self, samples: [Sample], totals: [Int], at: Size) -> Bool {
  proved require are_running_totals(totals, samples)
  claim result == @is_raised(samples, at)

  if at < @window or at + max(@window, @hold) > samples.size { return false }
  level = totals[at] - totals[at - @window] + @threshold * @window
  totals[at + @window] - totals[at] >= level
    and samples[at..at + @hold].all(sample => sample.differential * @window >= level)
    and @test_above_most(samples[at], samples[at - @window..at])
}

fn Detector.test_first_window(self, samples: [Sample], totals: [Int]) -> Bool {
  proved require are_running_totals(totals, samples) and @window <= samples.size
  claim result == @rose_in_first_window(samples)

  samples[@window - 1].differential * @window >= totals[@window] + @threshold * @window
    and @test_above_most(samples[@window - 1], samples[..@window])
}

fn Detector.test_above_most(self, sample: Sample, window: [Sample]) -> Bool {
  claim result == @is_above_most(sample, window)

  ceiling = sample.differential - @threshold
  window.count(other => other.differential <= ceiling) > window.size / 2
}

// The harm: a difference that's under the threshold is never rounded up into a step. It reaches the
// threshold even when both means are first cut to whole millibars.
pub proof fn step_reaches_threshold(detector: Detector, samples: [Sample], at: Int) {
  require detector.is_step(samples, at)
  claim total(samples, at, detector.window).floor_div(detector.window)
      - total(samples, at - detector.window, detector.window).floor_div(detector.window)
    >= detector.threshold
}

// Whether the log is steady apart from one jump, at `jump`. On each side of that, no sample is as
// much as the threshold above another.
spec fn Detector.jumps_only_at(self, samples: [Sample], jump: Int) -> Bool {
  every j in 0..samples.size {
    every i in 0..j {
      i < jump <= j or samples[j].differential - samples[i].differential < @threshold
    }
  }
}

// The harm: one rise never counts as two steps, so long as its noise is less than the threshold.
pub proof fn one_rise_is_one_step(
  detector: Detector,
  samples: [Sample],
  jump: Int,
  step: Int,
  other: Int,
) {
  require detector.jumps_only_at(samples, jump)
  require detector.is_step(samples, step), detector.is_step(samples, other)
  claim step == other

  raised_soon_after_jump(detector, samples, jump, step)
  raised_soon_after_jump(detector, samples, jump, other)
}

proof fn raised_soon_after_jump(detector: Detector, samples: [Sample], jump: Int, at: Int) {
  require detector.jumps_only_at(samples, jump), detector.is_raised(samples, at)
  claim jump <= at < jump + detector.window

  // Anywhere else, the whole window before is on the same side of the jump, and so is too high.
  if at < jump or at >= jump + detector.window {
    lowest = samples[at].differential - detector.threshold + 1
    sum_bounds(samples[at - detector.window..at], sample => sample.differential, lowest, 20_000_000)
  }
}

// Whether every sample is less than the threshold below `top`, apart from a dip, which may go
// lower.
spec fn Detector.only_dips(self, samples: [Sample], top: Int, from: Int, to: Int) -> Bool {
  every i in 0..samples.size {
    samples[i].differential <= top
      and (from <= i < to or top - samples[i].differential < @threshold)
  }
}

// The harm: pressure that only goes back to normal after a short dip is never taken for the pig.
pub proof fn short_dip_is_no_step(
  detector: Detector,
  samples: [Sample],
  top: Int,
  from: Int,
  to: Int,
  at: Int,
) {
  require detector.only_dips(samples, top, from, to), 0 <= 2 * (to - from) <= detector.window
  claim not detector.is_step(samples, at)

  // Only the dip's samples can be the threshold below this one, and they're too few.
  if detector.window <= at < samples.size {
    window = samples[at - detector.window..at]
    first = (from - (at - detector.window)).clamp(0, window.size)
    end = (to - (at - detector.window)).clamp(0, window.size)
    (level, threshold) = (samples[at].differential, detector.threshold)
    prove window[..first].count(other => level - other.differential >= threshold) == 0
    prove window[end..].count(other => level - other.differential >= threshold) == 0
    prove window == window[..first] + window[first..end] + window[end..]
    prove window.count(other => level - other.differential >= threshold) <= end - first
  }
}
