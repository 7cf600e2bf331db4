// Turns the times that a station's logger wrote into true times.
import ./plan { Station }

pub fn true_time(station: Station, logged: Moment) -> Moment {
  logged - Duration.from_seconds(station.clock_ahead_s else 0)
}
