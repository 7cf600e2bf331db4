{
  "title": "North line, cleaning pig",
  "speed_m_per_s": {"min": 0.5, "max": 5},
  "window_samples": 3,
  "hold_samples": 2,
  "stations": [
    {"name": "launcher", "distance_m": 0, "threshold_mbar": 100},
    {"name": "valve", "distance_m": 600, "threshold_mbar": 100},
    {"name": "receiver", "distance_m": 1350, "threshold_mbar": 100}
  ]
}
