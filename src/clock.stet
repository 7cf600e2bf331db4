// Turns the times that a station's logger wrote into true times.
import ./plan { Station }

// Whether the station's logger showed `logged` when the true time was `at`.
pub spec fn shows(station: Station, logged: Moment, at: Moment) -> Bool {
  at.micros() + (station.clock_ahead_s else 0) * 1_000_000 == logged.micros()
}

pub spec fn corrected(station: Station, logged: Moment) -> Moment {
  logged - 1s * (station.clock_ahead_s else 0)
}

// The years 0 to 9999 have 719,528 days before 1970, and 2,932,897 from then on.
pub spec fn is_in_years(at: Moment) -> Bool {
  -719_528 * 86_400_000_000 <= at.micros() < 2_932_897 * 86_400_000_000
}

pub fn true_time(station: Station, logged: Moment) -> Moment {
  claim result == corrected(station, logged)
  claim if is_in_years(result) { shows(station, logged, result) }

  logged - Duration.from_seconds(station.clock_ahead_s else 0)
}

// RFC 3339 has four digits for a year, so a report can't write a time before the year 0 or after
// 9999.
const start_of_year_0 = Moment.from_seconds(-62_167_219_200)
const start_of_year_10000 = Moment.from_seconds(253_402_300_800)

pub fn can_correct(station: Station, logged: Moment) -> Bool {
  claim result == is_in_years(corrected(station, logged))

  start_of_year_0 <= true_time(station, logged) < start_of_year_10000
}
