// Values that several modules' tests share.
import ./plan { Plan, SpeedBounds, Station }

// Three stations a kilometre apart. The pig takes from 200 s to 2,000 s between neighbors.
pub fn three_stations(title: Str = "north line") -> Plan {
  Plan {
    title,
    speed_m_per_s: SpeedBounds { min: 0.5, max: 5 },
    window_samples: 3,
    hold_samples: 2,
    stations: [
      Station { name: "a", distance_m: 0, threshold_mbar: 100 },
      Station { name: "b", distance_m: 1000, threshold_mbar: 100 },
      Station { name: "c", distance_m: 2000, threshold_mbar: 100 },
    ],
  }
}
