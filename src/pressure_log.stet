// Reads a station's pressure log, which is CSV with a header row. Other columns are ignored.
//
//     time,upstream_mbar,downstream_mbar
//     2027-01-07T06:00:00Z,42150,42100
import csv
import time { Timestamp }
import ./clock
import ./detector { Sample }

type Pressure = Int where -10_000_000 <= it <= 10_000_000

// Unlike a Moment, a Timestamp is always in the years 0 to 9999, which a report can write.
data Row is csv.Csv { time: Timestamp, upstream_mbar: Pressure, downstream_mbar: Pressure }

// What's wrong with a log, in words for its operator.
pub data BadLog { problem: Text }

const max_columns = 1000

pub fn parse(bytes: [u8]) -> List<Sample> {
  claim if succeeds {
    every i in 1..result.size { result[i - 1].at < result[i].at }
  }

  claim if succeeds {
    every sample in result { clock.is_in_years(sample.at) }
  }

  text = bytes.utf8() else fail BadLog { problem: "it isn't UTF-8 text" }
  var reader = csv.named_reader(text, ',', max_columns) catch e { fail BadLog { problem: "{e}" } }
  for name in csv.column_names<Row>() {
    if not reader.names.has(name) { fail BadLog { problem: "it has no column named {name}" } }
  }

  var samples = List<Sample>()
  while next_row(edit reader) is some(row) {
    if is_in_leap_second(row, reader) { continue }
    at = row.time.moment()
    if samples.last() is some(last) and at <= last.at {
      fail BadLog { problem: "the time isn't after the one before, on line {reader.line}" }
    }

    samples.push(Sample { at, differential: row.upstream_mbar - row.downstream_mbar })
  }

  samples
}

// A Timestamp takes 23:59:60 UTC for the first second of the next day, so only the reader's text
// tells them apart.
fn is_in_leap_second(row: Row, reader: csv.Reader) -> Bool {
  (seconds, _) = row.time.to_parts()
  seconds % 86_400 == 0 and reader.get("time") is some(written) and written.contains(":60")
}

fn next_row(edit reader: csv.Reader) -> Row? {
  {
    if reader.next() { reader.decode<Row>() } else { none }
  } catch e {
    fail BadLog { problem: "{e}" }
  }
}
