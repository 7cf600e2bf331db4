import ./choosing/first_fit
import ./fixtures { three_stations }

// The segments of a pig that takes this long over the kilometre from a to b, and isn't seen at c.
fn segments_after(taken: Duration) -> List<Segment> {
  segments_of(first_fit.choose(three_stations(), station => {
    [Moment.epoch() + if station.name == "a" { 0s } else { taken }]
  }))
}

// A kilometre in 640 s is 1.5625 m/s. Rounding down, or to the even digit, would show 1.562.
test "a speed that ends in exactly half of 0.001 m/s is rounded up, and one just under isn't" {
  expect segments_after(640s) == [Segment { from: "a", to: "b", speed: 1.563 }]
  expect segments_after(640s + 1us) == [Segment { from: "a", to: "b", speed: 1.562 }]
}
