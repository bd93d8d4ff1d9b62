import ./samples { at, game_on, one_vent, two_vents }

test "each probe spends one reading, even a repeated one, until none is left" {
  var game = game_on(one_vent(), readings: 3)
  expect game.probe(at(200, 35), 20) == 351 and game.readings_left() == 2
  expect game.probe(at(200, 35), 8) == 319 and game.readings_left() == 1
  expect game.probe(at(200, 35), 20) == 351 and game.readings_left() == 0
  expect game.probe(at(200, 35), 2) is none and game.readings_left() == 0
}

test "a probe into rock or air costs nothing" {
  var game = game_on(one_vent(), readings: 3)
  expect game.probe(at(200, 65), 12) is none and game.probe(at(200, 0), 12) is none
  expect game.readings_left() == 3
}

test "flags are planted, moved and lifted" {
  var game = game_on(two_vents())
  expect game.toggle_flag(50)
  expect game.toggle_flag(300)
  expect game.flags == [50, 300]
  expect game.toggle_flag(250)
  expect game.flags == [50, 250]
  expect game.toggle_flag(50)
  expect game.flags == [250]
}

test "nothing changes once the last egg is buried" {
  var game = game_on(one_vent())
  expect not game.bury(at(130, 65))
  expect game.bury(at(130, 60))
  expect not game.bury(at(140, 60)) and game.probe(at(140, 60), 0) is none
  expect not game.toggle_flag(200)
  expect game.nests == [at(130, 60)] and game.flags.is_empty()
}

test "three eggs go in one at a time, and only the last reveals the ground" {
  var game = game_on(two_vents(), rules: :laying_day)
  expect game.bury(at(100, 40))
  expect not game.bury(at(140, 10)) and not game.bury(at(300, 45))
  expect game.bury(at(150, 40))
  expect game.eggs_left() == 1 and game.revealed() is none
  expect game.bury(at(50, 5))
  expect game.revealed() is not none and not game.bury(at(300, 40))
  expect game.nests == [at(100, 40), at(150, 40), at(50, 5)]
}

test "an egg changes no temperature, and blocks no probe or flag" {
  var game = game_on(two_vents(), rules: :laying_day)
  expect game.bury(at(100, 40))
  expect game.probe(at(100, 40), 6) == two_vents().temperature(at(100, 40), 6 * 60)
  expect game.probe(at(100, 60), 7) is not none and game.toggle_flag(100)
}

test "a probe uses up its hour and every earlier one, from 06:00 through 05:00" {
  var game = game_on(two_vents(), readings: 14, rules: :laying_day)
  expect game.probe(at(0, 5), 23) is not none and game.hours_gone() == 18
  for hour in [23, 22, 7, 6] { expect game.probe(at(0, 5), hour) is none }
  expect game.probe(at(0, 5), 0) is not none and game.probe(at(0, 5), 5) is not none
  for hour in 0..24 { expect game.probe(at(0, 5), hour) is none }
  expect game.readings_left() == 11 and game.toggle_flag(0) and game.bury(at(0, 5))
}

fn costly_hours(game: Game) -> List<Int> {
  List.filled_by(24, hour => hour).filter(hour => game.is_costly_wait(hour))
}

test "a wait is costly if it leaves fewer hours than readings" {
  var game = game_on(two_vents(), readings: 14, rules: :laying_day)
  expect costly_hours(game) == [0, 1, 2, 3, 4, 5, 17, 18, 19, 20, 21, 22, 23]

  // The very next hour is no wait, however few are left.
  expect game.probe(at(0, 5), 23) is not none
  expect costly_hours(game) == [1, 2, 3, 4, 5]
  expect costly_hours(game_on(two_vents(), readings: 1, rules: :laying_day)).is_empty()
  expect costly_hours(game_on(two_vents(), readings: 14)).is_empty()
}

type Column = Int where 0 <= it <= 14
type Row = Int where 7 <= it <= 13
type Step = probe(Row, Hour) | bury(Column, Row)

test "Laying Day agrees with a plain list of the hours that are left" (steps: List<Step>) {
  var game = game_on(two_vents(), readings: 3, rules: :laying_day)
  var hours = List.filled_by(24, i => (6 + i) % 24), readings = 3, eggs = List<Int>()
  for step in steps {
    match step {
      :probe(row, hour) => {
        is_allowed = eggs.size < 3 and readings > 0 and row <= 12 and hours.has(hour)
        expect (game.probe(at(0, row * 5), hour) is not none) == is_allowed
        if not is_allowed { continue }
        while hours.has(hour) { _ = hours.remove(0) }
        readings -= 1
      }
      :bury(column, row) => {
        is_allowed = eggs.size < 3 and row <= 8 and eggs.all(egg => (egg - column).abs() >= 5)
        expect game.bury(at(column * 10, row * 5)) == is_allowed
        if is_allowed { eggs.push(column) }
      }
    }

    expect game.hours_gone() == 24 - hours.size and game.readings_left() == readings
    expect (game.revealed() is none) == (eggs.size < 3)
  }
}
