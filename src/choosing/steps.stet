// How both ways of choosing get a station's steps.
import ../plan { Station }

// Returns the times of the station's steps, earliest first. They're asked for one station at a
// time, so only one log needs to be in memory. A claim can't name the calls of a parameter, so
// they're all made through this.
pub fn ask<E>(station: Station, steps_at: fn(Station) -> List<Moment> fails E) -> List<Moment>
    fails E {
  steps_at(station)
}
