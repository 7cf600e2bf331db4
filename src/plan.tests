fn station(name: Str, distance_m: Int, threshold_mbar: Int = 100) -> Text {
  json.object()
    .put("name", name)
    .put("distance_m", distance_m)
    .put("threshold_mbar", threshold_mbar)
    .finish()
}

fn is_plan(stations: [Text], speeds: Str = `{"min":0.5,"max":5}`) -> Bool {
  settings = `"title":"t","window_samples":3,"hold_samples":2`
  text = "\{{settings},\"speed_m_per_s\":{speeds},\"stations\":[{stations.join(",")}]}"
  json.try_decode<Plan>(text) is not none
}

test "stations may come in any order, but not share a name or a distance" {
  expect is_plan([station("b", 900), station("a", 0)])
  expect not is_plan([station("a", 0), station("b", 5), station("a", 900)])
  expect not is_plan([station("a", 900), station("b", 5), station("c", 900)])
}

test "a run has 1 to 200 stations" {
  count = each(0, 1, 200, 201)
  expect is_plan(List.filled_by(count, i => station("s{i}", i))) == (count is 1 | 200)
}

test "a station needs a plain name, a place on the line and a threshold" {
  expect not is_plan([
    each(station("", 0), station("a/b", 0), station("a", -1), station("a", 0, 0)),
  ])
}

test "speed bounds are in order, and exact to a millimetre a second" {
  expect is_plan([station("a", 0)], each(`{"min":0,"max":0.001}`, `{"min":2,"max":2}`))
  expect not is_plan(
    [station("a", 0)],
    each(`{"min":3,"max":2}`, `{"min":-1,"max":2}`, `{"min":0.0005,"max":2}`),
  )
}
