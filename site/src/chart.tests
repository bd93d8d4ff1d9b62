test "a chart holds both the day and the hatching range" {
  chart = Chart.of_temperatures([Rhythm { steady: 280, swing: 10, peak: 360 }])
  expect [350, 310, 270].map(temperature => chart.y(temperature)) == [10.0, 50.0, 90.0]
  expect chart.ticks() == [270, 320, 350]
  points = chart.outline(:one_egg).split(' ').list()
  expect points.has("25.0,70.0") and points.has("75.0,90.0")
}

test "a chart's outline encloses every day that's possible" {
  chart = Chart.of_sun_alone([10, 40].map(swing => Rhythm { steady: 0, swing, peak: 0 }))
  expect chart.edges_at(0) == (chart.y(40), chart.y(10))
  expect chart.edges_at(720) == (chart.y(-10), chart.y(-40))
  expect chart.outline(:one_egg).starts_with("0.0,10.0 ")
    and chart.outline(:one_egg).ends_with(" 0.0,40.0")
}
