import time

const header = "time,upstream_mbar,downstream_mbar\n"

fn problem_in(log: [u8]) -> Text {
  _ = parse(log) catch BadLog { problem } { return problem }
  "none"
}

test "a sample's differential is upstream less downstream" {
  log = "{header}1970-01-01T00:00:01Z,500,450\n1970-01-01T01:00:01.5+01:00,400,450\n"
  expect parse(log) == [
    Sample { at: Moment.from_ms(1000), differential: 50 },
    Sample { at: Moment.from_ms(1500), differential: -50 },
  ]
}

test "columns are found by name, in a file as a spreadsheet saves it" {
  log = "\u{feff}downstream_mbar,note,time,upstream_mbar\r\n1,\"a, b\",1970-01-01T00:00:00Z,8"
  expect parse(log) == [Sample { at: Moment.epoch(), differential: 7 }]
}

type GapMicros = Int where 1 <= it <= 100_000_000_000
data Reading { gap: GapMicros, upstream: Pressure, downstream: Pressure }

test "a log is read as it was written, with no row lost or rounded" (readings: List<Reading>) {
  var log = copy header, written = List<Sample>(), at = Moment.from_seconds(-1)
  for Reading { gap, upstream, downstream } in readings {
    at += 1us * gap
    log.add("{time.format(at)},{upstream},{downstream}\n")
    written.push(Sample { at, differential: upstream - downstream })
  }

  expect parse(log) == written
}

type Year = Int where 1 <= it <= 9999
type RowsPerSecond = Int where 1 <= it <= 4

test "a leap second's rows are left out, and no others, in any zone and at any rate" (
  year: Year,
  is_in_june: Bool,
  offset: time.Offset,
  rate: RowsPerSecond,
) {
  midnight = time.Date { year, month: if is_in_june { 7 } else { 1 }, day: 1 }.start_of_day()
  var log = copy header, kept = List<Sample>()
  for (second, is_leap) in [(-2, false), (-1, false), (-1, true), (0, false), (1, false)] {
    for i in 0..rate {
      at = midnight + 1s * second + 300ms * i
      written = Timestamp.of(at).format_with_offset(offset)
      if is_leap {
        log.add("{written[..17]}60{written[19..]},900,0\n")
      } else {
        log.add("{written},60,0\n")
        kept.push(Sample { at, differential: 60 })
      }
    }
  }

  expect parse(log) == kept
}

test "a time is kept to the microsecond, so two that differ by less are out of order" {
  first = "{header}1970-01-01T00:00:00.0000011Z,1,1\n"
  expect parse(first)[0].at.micros() == 1
  expect problem_in("{first}1970-01-01T00:00:00.0000019Z,1,1\n")
    == "the time isn't after the one before, on line 3"
}

test "a log may have no samples, but it needs its header" {
  expect parse(header) == []
  expect problem_in("") == "it has no column named time"
  expect problem_in("time,upstream_mbar\n") == "it has no column named downstream_mbar"
  expect problem_in([0xff, 0xfe]) == "it isn't UTF-8 text"
}

test "time has to go forward" {
  second = each("2027-01-07T06:00:00Z", "2027-01-07T05:59:59Z", "2027-01-07T06:30:00+01:00")
  expect problem_in("{header}2027-01-07T06:00:00Z,1,1\n{second},1,1\n")
    == "the time isn't after the one before, on line 3"
}

test "a bad row is refused with its line" {
  row = each(
    "yesterday,1,1",
    "2027-01-07T06:00:00,1,1",
    "2016-12-31T23:59:60+01:00,1,1",
    "2027-01-07T23:59:60Z,1,1",
    "2027-01-07T06:00:00Z,1.5,1",
    "2027-01-07T06:00:00Z,,1",
    "2027-01-07T06:00:00Z,1,10000001",
    "2027-01-07T06:00:00Z,1",
  )

  expect problem_in("{header}{row}\n").ends_with(", on line 2")
}

test "a pressure is within 10,000,000 mbar either way" {
  sign = each(1, -1)
  (edge, past) = (sign * 10_000_000, sign * 10_000_001)
  expect parse("{header}2027-01-07T06:00:00Z,{edge},{-edge}\n")[0].differential == 2 * edge
  for cells in ["{past},0", "0,{past}"] {
    expect problem_in("{header}2027-01-07T06:00:00Z,{cells}\n").ends_with(", on line 2")
  }
}

test "a time is refused if a report couldn't write it in RFC 3339, which has four digits for a year" {
  (outside, inside) = each(
    ("0000-01-01T00:59:59+01:00", "0000-01-01T01:00:00+01:00"),
    ("9999-12-31T23:00:00-01:00", "9999-12-31T22:59:59.999999-01:00"),
  )

  expect problem_in("{header}{outside},1,1\n").ends_with(", on line 2")
  expect parse("{header}{inside},1,1\n").map(sample => some(sample.at)) == [time.parse(inside)]
}

test "any bytes after the header are read or refused, without a panic" (rest: List<u8>) {
  _ = problem_in(concat([header, rest]))
}
