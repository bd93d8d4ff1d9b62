import math { tau }

test "the sun's wave follows a cosine all day" (peak: Minute, minute: Minute) {
  expected = 1000.0 * (tau * F64(minute - peak) / 1440.0).cos()
  expect F64(wave(peak, minute)).is_near(expected, 3.0)
}

test "the peak leaves the surface at 13:00, and sinks 5 cm in an hour" {
  expect peak_at(0) == 13 * 60
  expect peak_at(20) == 17 * 60
  expect peak_at(55) == 0
  expect peak_at(60) == 60
}

test "the swing fades with depth, as diffusing heat does" {
  expect share_at(0) == 1000
  for depth in 1..=deepest_ground {
    expect share_at(depth) <= share_at(depth - 1)
    radians_behind = tau * F64(depth) / 120.0
    expect F64(share_at(depth)).is_near(1000.0 * (-radians_behind).exp(), 1.0)
  }
}

test "six hours from its peak, the sun adds nothing" {
  rhythm = Rhythm { steady: 330, swing: 40, peak: 21 * 60 }
  expect [3, 9, 15, 21].map(hour => rhythm.at(hour * 60)) == [330, 290, 330, 370]
}
