import ./problem { Problem }

// How often the person should succeed.
pub data Pace {
  // The share of all rounds that should succeed. It's above 0 and below 1.
  target: F64 = 0.75,
}

pub fn check(pace: Pace) fails Problem {
  if not (0.0 < pace.target < 1.0) { fail :target_out_of_range }
}
