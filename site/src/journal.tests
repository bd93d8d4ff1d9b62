import ./samples { at }

const first = Address { level: :bank, seed: 1 }

type Column = Int where 0 <= it <= 8
type Row = Int where 0 <= it <= 15
type Step = probe(Column, Row, Hour) | flag(Column) | bury(Column, Row)

test "a game that's played through the journal is the same as one that isn't" (
  level: Level,
  steps: List<Step>,
) {
  address = Address { level, seed: 7 }
  slope = island.slope_at(address)
  var game = Game(slope, level.readings), journal = Journal()
  for step in steps {
    match step {
      :probe(column, row, hour) => {
        spot = at(column * 50, row * 5)
        expect journal.play(address, slope, :probe(spot, hour))
          == (game.probe(spot, hour) is not none)
      }
      :flag(column) => {
        expect journal.play(address, slope, :flag(column * 50)) == game.toggle_flag(column * 50)
      }
      :bury(column, row) => {
        spot = at(column * 50, row * 5)
        expect journal.play(address, slope, :bury(spot)) == game.bury(spot)
      }
    }
  }

  expect json.decode<Journal>(json.encode(journal)).resume(address, slope) == game
}

test "extra probes in the saved text buy no readings" {
  probes = List.filled(50, Probe { spot: at(0, 5), hour: 0 })
  journal = Journal { visits: [Visit { address: first, probes, flags: [], nest: at(0, 150) }] }
  game = journal.resume(first, island.slope_at(first))
  expect game.readings.size == 10 and game.nests.is_empty()
}

test "a worse try doesn't lower the best score" {
  var journal = Journal()
  for (seed, nest) in [(1, at(200, 35)), (2, at(0, 5))] {
    address = Address { level: :bank, seed }
    expect journal.play(address, island.slope_at(address), :bury(nest))
  }

  expect journal.feathers(:bank) == 2 and journal.feathers(:twins) == 0
  expect journal.unfinished(:bank) is none
}

test "a flag on a finished slope is refused, and doesn't hide a search on another" {
  second = Address { level: :bank, seed: 2 }
  var journal = Journal()
  expect journal.play(first, island.slope_at(first), :bury(at(0, 5)))
  expect journal.play(second, island.slope_at(second), :probe(at(0, 5), 0))
  is_made = journal.play(first, island.slope_at(first), :flag(200))
  expect journal.unfinished(:bank) == second and journal.latest() == second
  expect not is_made
}

test "only the oldest visits are forgotten" {
  var journal = Journal()
  game = journal.resume(first, island.slope_at(first))
  for seed in 0..=100 { journal.store_visit(Address { level: :bank, seed }, game) }
  expect not journal.has_visited(Address { level: :bank, seed: 0 }) and journal.has_visited(first)
  expect journal.latest()?.seed == 100
}

test "an edited Laying Day gets no hour back, and no egg where it can't lie" {
  address = Address { level: :laying, seed: 1 }
  visit = Visit {
    address,
    probes: [Hour(14), 14, 9, 2].map(hour => Probe { spot: at(0, 5), hour }),
    flags: [],
    earlier_nests: [at(100, 40), at(140, 5), at(300, 45)],
    nest: at(200, 20),
  }

  game = Journal { visits: [visit] }.resume(address, island.slope_at(address))
  expect game.readings.map(reading => Int(reading.hour)) == [14, 2]
  expect game.nests == [at(100, 40), at(200, 20)] and game.revealed() is none
}

test "a Laying Day is unfinished until its last egg, and counts among the 100" {
  address = Address { level: :laying, seed: 1 }
  slope = island.slope_at(address)
  var journal = Journal()
  game = journal.resume(first, island.slope_at(first))
  for seed in 0..100 { journal.store_visit(Address { level: :bank, seed }, game) }
  for nest in slope.good_nests {
    expect journal.feathers(:laying) == 0 and journal.play(address, slope, :bury(nest))
    expect (journal.unfinished(:laying) is none) == (nest == slope.good_nests[2])
  }

  expect journal.feathers(:laying) == 2 and journal.visits.size == 100
  expect not journal.has_visited(Address { level: :bank, seed: 0 })
}

fn lay_clutch(edit journal: Journal, seed: Int, readings: Int, good_eggs: Int) {
  address = Address { level: :laying, seed }
  slope = island.slope_at(address)
  for i in 0..readings { expect journal.play(address, slope, :probe(at(0, 5), 6 + i)) }
  for i, nest in slope.good_nests {
    expect journal.play(address, slope, :bury(if i < good_eggs { nest } else { at(nest.along, 5) }))
  }
}

test "the record can be 0, isn't beaten by a tie, and outlasts the game that set it" {
  var journal = Journal()
  expect journal.play(first, island.slope_at(first), :bury(at(200, 35)))
  lay_clutch(edit journal, 1, 0, 2)
  expect journal.best_clutch is none
  lay_clutch(edit journal, 2, 14, 3)
  lay_clutch(edit journal, 3, 14, 3)
  holder = Address { level: :laying, seed: 2 }
  expect journal.best_clutch == Record { readings_left: 0, address: holder, beaten: none }
  lay_clutch(edit journal, 4, 13, 3)
  for seed in 100..200 { lay_clutch(edit journal, seed, 0, 0) }
  kept = json.decode<Journal>(json.encode(journal)).best_clutch
  expect kept?.readings_left == 1 and kept?.beaten == 0
}
