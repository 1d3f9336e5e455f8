{
  "shape": {"box": {"length_cm": 500, "width_cm": 320, "depth_cm": 250}},
  "roof_m2": 140,
  "reserve_liters": 5000,
  "tanker": {"load_liters": 10000, "weekdays": ["tue", "fri"], "not_on": ["2026-08-14"]}
}
