import ./samples { at }

test "an egg may lie 40 cm down, and 50 cm along from another, whatever their depths" {
  nests = [at(100, 40), at(300, 5)]
  obstacles = [at(150, 40), at(50, 5), at(140, 10), at(260, 40), at(200, 45)].map(
    spot => Rules.laying_day.obstacle(nests, spot)
  )
  expect obstacles == [none, none, :too_near(nests[0]), :too_near(nests[1]), :too_deep]
  expect Rules.one_egg.obstacle([], at(200, 150)) is none
}

test "three nests are chosen only from spots that are shallow enough, and far enough apart" {
  rules = Rules.laying_day
  expect rules.choose_nests([at(60, 5), at(100, 40), at(50, 30), at(0, 35)])
    == [at(0, 35), at(50, 30), at(100, 40)]
  expect rules.choose_nests([at(0, 35), at(40, 30), at(60, 30), at(100, 40)]) is none
  expect rules.choose_nests([at(0, 35), at(50, 45), at(100, 40)]) is none
  expect rules.choose_nests([]) is none
}

test "Laying Day's hours run from 06:00 through 05:00, and the other levels' from midnight" {
  rules = Rules.laying_day
  expect [0, 17, 18].map(before => rules.hour_at(before)) == [6, 23, 0]
  expect [6, 23, 4, 5].map(hour => rules.hours_after(hour)) == [23, 6, 1, 0]
  expect rules.minutes_before(5 * 60 + 59) == 1439 and rules.minute_at(20) == 6 * 60 + 20
  expect Rules.all.map(it => it.unwrapped(it.last_hour())) == [23, 29]
}
