test "temperatures, times and places read plainly" {
  expect [335, 5, 0, -5].map(degrees) == ["33.5°", "0.5°", "0.0°", "−0.5°"]
  expect degrees_between(Span { low: 319, high: 339 }) == "31.9–33.9°"
  expect degrees_between(Span { low: 335, high: 335 }) == "33.5°"
  expect clock(9 * 60 + 5) == "09:05"
  expect place(Spot { along: 120, depth: 35 }) == "1.2 m along, 35 cm down"
}
