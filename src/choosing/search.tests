import random
import ../plan { Metres }

fn step(distance_m: Metres, at: Moment) -> Passage {
  Passage { station: "s{distance_m}", distance_m, at }
}

// Each step is a distance and a number of seconds.
fn steps_of(steps: [(Metres, Int)]) -> List<Passage> {
  steps.map(((distance_m, second)) => step(distance_m, Moment.from_seconds(second)))
}

const usual_bounds = SpeedBounds { min: 1, max: 4 }

// The best track at 2 m/s, as in "0@10 1200@610".
fn best_of(steps: [(Metres, Int)]) -> Text {
  best_track(steps_of(steps), usual_bounds, 2)
    .map(passage => "{passage.distance_m}@{passage.at.seconds()}")
    .join(" ")
}

test "no steps make an empty track, and a lone step is a track" {
  expect best_of([]) == ""
  expect best_of([(1200, 5)]) == "1200@5"
}

test "more passages beat a smaller miss" {
  expect best_of([(0, 0), (1200, 1200), (2400, 1200), (2400, 2400)]) == "0@0 1200@1200 2400@2400"
}

test "a track may skip the first station, though it has a step" {
  expect best_of([(0, 5000), (1200, 600), (2400, 1200)]) == "1200@600 2400@1200"
}

test "an early segment and a late one don't cancel out" {
  expect best_of([(0, 0), (1200, 500), (1200, 640), (2400, 1200)]) == "0@0 1200@640 2400@1200"
}

test "in a tie, the first passage that differs decides, by its station and then by its time" {
  expect best_of([(0, 9000), (1200, 10)]) == "0@9000"
  expect best_of([(0, 0), (0, 5000), (1200, 5600), (2400, 1200)]) == "0@0 2400@1200"
  expect best_of([(0, 0), (1200, 1000), (2400, 800)]) == "0@0 1200@1000"
}

// A metre at 3 m/s takes 333,333.3 us. If that were rounded, both misses would be 1 us.
test "a miss isn't rounded" {
  steps = [0, 333_332, 333_334].map(micros => step(min(micros, 1), Moment.epoch() + 1us * micros))
  expect best_track(steps, usual_bounds, 3).map(passage => passage.at) == [steps[0].at, steps[2].at]
}

test "a miss may be thousands of years" {
  steps = steps_of([(0, -62_000_000_000), (0, -61_000_000_000), (20_000_000, 253_000_000_000)])
  track = best_track(steps, SpeedBounds { min: 0, max: 1000 }, 1000)
  expect track.map(passage => passage.at) == [steps[1].at, steps[2].at]
}

// The doubt about each passage of the best track at 2 m/s, with its other times in seconds.
fn doubts_of(steps: [(Metres, Int)]) -> List<(Bool, List<Int>)> {
  best_track(steps_of(steps), usual_bounds, 2).map(passage => {
    doubt = passage.doubt else panic("every passage says what doubt there is")
    (doubt.is_doubtful, doubt.other_times.map(at => at.seconds()))
  })
}

test "a step that's only in shorter tracks casts no doubt" {
  expect doubts_of([(0, 0), (1200, 600), (1200, 1100), (2400, 1200)])
    == [(false, []), (false, []), (false, [])]
}

test "another time may come from a track in which its station has a different place" {
  expect doubts_of([(0, 0), (1200, 600), (1200, 5000), (2400, 5900)])
    == [(true, []), (true, [5000])]
}

// A slow model, written from the rules, which lists every track. Its speeds are whole metres a
// second and its times are whole seconds.
data Model { slowest: Int, expected: Int, fastest: Int }

fn Model.follows(self, from: Passage, to: Passage) -> Bool {
  (metres, seconds) = (to.distance_m - from.distance_m, to.at.seconds() - from.at.seconds())
  metres > 0 and seconds > 0 and @slowest * seconds <= metres <= @fastest * seconds
}

fn Model.longest_tracks(self, steps: [Passage]) -> List<List<Passage>> {
  var tracks: List<List<Passage>> = [[]]
  for each in steps {
    open = tracks.filter(track => track.is_empty() or @follows(track[track.size - 1], each))
    tracks.append(open.map(track => track + [each]))
  }

  most = tracks.map(track => track.size).max()
  tracks.filter(track => track.size == most)
}

// In twelfths of a second, which is exact for the speeds 1 to 4.
fn Model.total_miss(self, track: [Passage]) -> Int {
  var total = 0
  for i in 1..track.size {
    taken = 12 * (track[i].at.seconds() - track[i - 1].at.seconds())
    total += (taken - 12 * (track[i].distance_m - track[i - 1].distance_m) / @expected).abs()
  }

  total
}

fn Model.report(self, steps: [Passage]) -> List<Passage> {
  longest = @longest_tracks(steps)
  ranked = longest.sorted_by(track => {
    (@total_miss(track), track.map(passage => (Int(passage.distance_m), passage.at)))
  })

  ranked[0].map(passage => {
    others = steps.filter(other => {
      other.station == passage.station
        and other != passage
        and longest.any(track => track.has(other))
    })

    Passage {
      ..passage,
      doubt: Doubt {
        is_doubtful: longest.any(track => not track.has(passage)),
        other_times: others.map(other => other.at).sorted().first_items(5),
      },
    }
  })
}

// A short line and few times make for many ties, and many speeds that are exactly on a bound.
fn draw_steps(edit rng: random.Rng) -> List<Passage> {
  var steps = List<(Metres, Int)>(), distance_m: Metres = rng.below(2)
  for _ in 0..1 + rng.below(5) {
    one_in = 2 + rng.below(8)
    for second in 0..14 {
      if rng.below(one_in) == 0 { steps.push((distance_m, second)) }
    }

    distance_m += 1 + rng.below(6)
  }

  steps_of(steps)
}

test "the best track and its doubts are those that come from listing every track" (seed: u64) {
  var rng = random.new(seed)
  for _ in 0..20 {
    expected = 1 + rng.below(4)
    model = Model { slowest: rng.below(expected + 1), expected, fastest: expected + rng.below(3) }
    bounds = SpeedBounds {
      min: MetresPerSecond.units(1000 * model.slowest),
      max: MetresPerSecond.units(1000 * model.fastest),
    }

    steps = draw_steps(edit rng)
    expect best_track(steps, bounds, MetresPerSecond.units(1000 * expected)) == model.report(steps)
  }
}
