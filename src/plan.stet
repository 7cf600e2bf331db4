// What an operator declares about a run: the line's stations, and what counts as the pig.
import json { Json }
import time { Timestamp }

pub type Title = Text where 1 <= it.size <= 200

// A station's name is part of its log's URL.
pub type StationName = Text where is_station_name(it), "must be 1 to 64 letters, digits, - or _"

pub type Metres = Int where 0 <= it <= 20_000_000
pub type MetresPerSecond = Decimal(3) where 0 <= it <= 1000
pub type Threshold = Int where 1 <= it <= 10_000_000  // in millibars
pub type SampleCount = Int where 1 <= it <= 1000
pub type SecondsAhead = Int where -86_400 <= it <= 86_400

pub const max_stations = 200

fn is_station_name(name: Str) -> Bool {
  1 <= name.size <= 64 and name.bytes.all(c => c is 'a'..='z' | 'A'..='Z' | '0'..='9' | '-' | '_')
}

pub data Station is Json {
  name: StationName,
  distance_m: Metres,
  threshold_mbar: Threshold,
  // of the true time, so it's negative if the logger is behind
  clock_ahead_s: SecondsAhead? = none,
}

// Both ends are plausible speeds.
pub data SpeedBounds is Json { min: MetresPerSecond, max: MetresPerSecond }
  where min <= max, "min can't be over max"

// When the pig left 0 m. As in a log, only whole microseconds count.
pub data Launch is Json { earliest: Timestamp, latest: Timestamp }
  where earliest.moment() <= latest.moment(), "earliest can't be after latest"

pub data Plan is Json {
  title: Title,
  speed_m_per_s: SpeedBounds,
  window_samples: SampleCount,
  hold_samples: SampleCount,
  stations: List<Station>,  // in any order
  launch: Launch? = none,
  expected_speed_m_per_s: MetresPerSecond? = none,
}
  where 1 <= stations.size <= max_stations, "a run needs 1 to 200 stations",
    are_distinct(stations), "two stations can't share a name or a distance",
    if expected_speed_m_per_s is some(speed) {
      0 < speed and speed_m_per_s.min <= speed <= speed_m_per_s.max
    }, "expected_speed_m_per_s must be above 0, and within the speed bounds"

pub fn Plan.stations_by_distance(self) -> List<Station> {
  claim is_permutation(result, @stations)
  claim every j in 0..result.size {
    every i in 0..j { result[i].distance_m < result[j].distance_m }
  }

  claim every station in @stations { result.count(each => each.name == station.name) == 1 }

  @stations.sorted_by(station => station.distance_m)
}

fn are_distinct(stations: [Station]) -> Bool {
  every j in 0..stations.size {
    every i in 0..j {
      stations[i].name != stations[j].name and stations[i].distance_m != stations[j].distance_m
    }
  }
}
