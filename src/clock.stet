// Turns the times that a station's logger wrote into true times.
import ./plan { Station }

pub fn true_time(station: Station, logged: Moment) -> Moment {
  logged - Duration.from_seconds(station.clock_ahead_s else 0)
}

// RFC 3339 has four digits for a year, so a report can't write a time before the year 0 or after
// 9999.
const start_of_year_0 = Moment.from_seconds(-62_167_219_200)
const start_of_year_10000 = Moment.from_seconds(253_402_300_800)

pub fn can_correct(station: Station, logged: Moment) -> Bool {
  start_of_year_0 <= true_time(station, logged) < start_of_year_10000
}
