// Why the passages and the unseen stations add up to the whole line.
part of best_fit

proof fn one_station_for_each_passage(
  survey: [Findings],
  passages: [Passage],
  bounds: SpeedBounds,
) {
  require are_in_order(survey), is_track_through(passages, survey, bounds)
  claim survey.count(found => not found.is_seen_in(passages)) == survey.size - passages.size

  count_unseen(survey, passages, survey.size, passages.size)
}

// The nearest `stations` of the survey have the first `seen` of the passages, one each.
proof fn count_unseen(survey: [Findings], passages: [Passage], stations: Int, seen: Int) {
  require are_in_order(survey), 0 <= stations <= survey.size, 0 <= seen <= passages.size
  require every passage in passages { survey.any(found => found.has(passage)) }
  require every j in 0..passages.size {
    every i in 0..j { passages[i].distance_m < passages[j].distance_m }
  }

  require every i, passage in passages {
    (i < seen) == (stations > 0 and passage.distance_m <= survey[stations - 1].station.distance_m)
  }

  claim survey[..stations].count(found => not found.is_seen_in(passages)) == stations - seen
  decreases stations

  if stations > 0 {
    is_seen = seen > 0 and passages[seen - 1].distance_m == survey[stations - 1].station.distance_m
    count_unseen(survey, passages, stations - 1, if is_seen { seen - 1 } else { seen })
  }
}
