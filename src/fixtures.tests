// Values that several modules' tests share.
import time
import ./plan { Plan, SpeedBounds, Station }

// Three stations a kilometre apart. The pig takes from 200 s to 2,000 s between neighbors.
pub fn three_stations(title: Str = "north line") -> Plan {
  Plan {
    title,
    speed_m_per_s: SpeedBounds { min: 0.5, max: 5 },
    window_samples: 3,
    hold_samples: 2,
    stations: [
      Station { name: "a", distance_m: 0, threshold_mbar: 100 },
      Station { name: "b", distance_m: 1000, threshold_mbar: 100 },
      Station { name: "c", distance_m: 2000, threshold_mbar: 100 },
    ],
  }
}

// Each row is a time and the two pressures, with commas between them.
pub fn log_of_rows(rows: [Text]) -> Text {
  "time,upstream_mbar,downstream_mbar\n" + rows.map(row => "{row}\n").join("")
}

// A log of a sample every ten seconds from `first`, with these differentials.
pub fn log_of_levels(first: Moment, levels: [Int], downstream_mbar: Int = 42_000) -> Text {
  log_of_rows(List.filled_by(levels.size, i => {
    "{time.format(first + 10s * i)},{downstream_mbar + levels[i]},{downstream_mbar}"
  }))
}

// A log whose differential rises by 300 mbar at that many seconds after the start of 1970. It has
// five samples on each side of that.
pub fn log_with_step(second: Int) -> Text {
  log_of_levels(Moment.from_seconds(second - 50), List.filled(5, 50) + List.filled(5, 350))
}

pub fn six_oclock() -> Moment {
  time.parse("2027-01-07T06:00:00Z") else panic("that's a time")
}
