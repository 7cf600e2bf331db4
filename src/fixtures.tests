// Values that several modules' tests share.
import time
import ./plan { Plan, SpeedBounds, Station }

// Three stations a kilometre apart. The pig takes from 200 s to 2,000 s between neighbors.
pub fn three_stations(title: Str = "north line") -> Plan {
  Plan {
    title,
    speed_m_per_s: SpeedBounds { min: 0.5, max: 5 },
    window_samples: 3,
    hold_samples: 2,
    stations: [
      Station { name: "a", distance_m: 0, threshold_mbar: 100 },
      Station { name: "b", distance_m: 1000, threshold_mbar: 100 },
      Station { name: "c", distance_m: 2000, threshold_mbar: 100 },
    ],
  }
}

// A log of a sample every ten seconds, whose differential rises by 300 mbar at that many seconds
// after the start of 1970.
pub fn log_with_step(second: Int) -> Text {
  var log = "time,upstream_mbar,downstream_mbar\n"
  for i in -5..5 {
    at = Moment.from_seconds(second + i * 10)
    log.add("{time.format(at)},{if i < 0 { 42_050 } else { 42_350 }},42000\n")
  }

  log
}
