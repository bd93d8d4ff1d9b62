// A link or a saved game holds only a slope's address, so each address has to keep its meaning.
//
// The answers here were recorded from the page as each level was first published. If one of these
// tests fails, a change has altered what people's links and saved games open. Don't record new
// answers: undo the change, or give the new slopes addresses of their own.
import test_tabs { BrowserTab }
import ./ground { Ground, Vent }
import ./hatching
import ./island { Address, seeds, slope_at }
import ./levels { Level }
import ./player { blank_tab, crash, notices, open_slope, probe, text_of }
import ./samples { at }

fn address_of(code: Str) -> Address { Address.parse(code) else panic("that's no address") }

fn vent(along: Int, depth: Int, heat: Int) -> Vent { Vent { mouth: at(along, depth), heat } }

// A running hash of whole numbers, in the manner of FNV.
type Fingerprint { hash: u32 = 0x811c9dc5 }

fn Fingerprint.add(edit self, numbers: [Int]) {
  for number in numbers { @hash = (@hash ^ u32.wrap(number)) *% 0x01000193 }
}

fn Fingerprint.add_ground(edit self, ground: Ground) {
  for depth in ground.terrain.ash_depths { @add([depth]) }
  for tree in ground.terrain.trees { @add([tree]) }
  for each in ground.vents { @add([each.mouth.along, each.mouth.depth, each.heat]) }
  @add([ground.sun])
}

test "each level keeps its number, its saved name and its readings" {
  expect Level.all.map(level => "{level.number()} {level.name} {level.readings}")
    == ["1 bank 10", "2 twins 13", "3 palms 11", "4 crust 7", "5 rim 13", "6 laying 14"]
}

test "a link on each level opens the vents, palms and sun that it always has" {
  recorded: List<(Str, List<Vent>, List<Int>, Int)> = [
    ("1-1", [vent(220, 85, 324)], [], 9),
    ("2-4821", [vent(120, 88, 194), vent(270, 87, 211)], [], 19),
    ("3-5", [vent(120, 92, 265), vent(260, 88, 310)], [110, 270], 8),
    ("4-0", [vent(140, 80, 337)], [160], 9),
    ("5-9999", [vent(60, 85, 202), vent(210, 87, 267), vent(340, 86, 235)], [350], 20),
  ]

  for (code, vents, trees, sun) in recorded {
    ground = slope_at(address_of(code)).ground
    expect ground.vents == vents and ground.sun == sun
    expect ground.terrain.trees.map(tree => Int(tree)) == trees
  }
}

// Nothing proves that the search for a slope ends, so every address is tried.
test "every address has a slope, with the ground and the safe spots that it has always had" {
  set_time_limit(300s)
  var found = List<u32>()
  for level in Level.all {
    var print = Fingerprint {}
    for seed in 0..10_000 {
      slope = slope_at(Address { level, seed })
      expect slope.safe_spots.size >= 8

      // The page promises that vents are at least 1 m apart.
      vents = slope.ground.vents
      for i in 1..vents.size {
        expect vents[i].mouth.along - vents[i - 1].mouth.along >= 100
      }

      print.add_ground(slope.ground)
      for spot in slope.safe_spots { print.add([spot.along, spot.depth]) }
    }

    found.push(print.hash)
  }

  expect seeds == 10_000
  expect found == [451968104, 608701602, 2793004660, 542322822, 2705930548, 122220519]
}

test "each level's first 50 slopes feel as they always have, at every spot and hour" {
  var found = List<u32>()
  for level in Level.all {
    var print = Fingerprint {}
    for seed in 0..50 {
      ground = slope_at(Address { level, seed }).ground
      for spot in hatching.diggable_spots(ground.terrain) {
        for hour in 0..24 { print.add([ground.temperature(spot, hour * 60)]) }
      }
    }

    found.push(print.hash)
  }

  expect found == [542117273, 1615664965, 2453297037, 1297516499, 3286903747, 3067156879]
}

// It has a finished game on slope 2-4821, and then a search on 3-5.
const old_journal = [
  `{"visits":[{"address":{"level":"twins","seed":4821},`,
  `"probes":[{"spot":{"along":120,"depth":55},"hour":6}],`,
  `"flags":[130,250],"nest":{"along":70,"depth":60}},`,
  `{"address":{"level":"palms","seed":5},`,
  `"probes":[{"spot":{"along":110,"depth":20},"hour":17},`,
  `{"spot":{"along":190,"depth":50},"hour":3}],`,
  `"flags":[260]}],"best":{"twins":2}}`,
].join("")

fn open_with_the_old_journal() -> BrowserTab {
  tab = blank_tab()
  tab.store(:local, "journal", old_journal)
  tab.visit("/")
  tab
}

test "games that the first page saved open in a browser as they were left" with test_tabs {
  tab = open_with_the_old_journal()
  expect tab.address() == "/?slope=3-5"
  expect text_of(tab, ".readings-left, .flagged") == "9 readings left | 1 of 2 vents flagged"
  expect text_of(tab, "tbody td:nth-child(5)") == "36.0° | 30.6°"
  expect tab.is_visible("Twin Vents, 2 of 3 feathers")

  tab.visit("/?slope=2-4821")
  expect text_of(tab, "tbody td:nth-child(5)") == "36.4°"
  expect text_of(tab, ".ending h2") == "It hatched!"
  expect text_of(tab, ".won small")
    == "Steady heat 32.9°, and the sun ±0.8° | 2 of 2 flagged to within 20 cm"
}

test "a move carries over all that the first page saved" with test_tabs {
  tab = open_with_the_old_journal()
  probe(tab, 200, 20, 5)
  crash(tab)
  expect text_of(tab, ".readings-left, .flagged") == "8 readings left | 1 of 2 vents flagged"
  expect tab.is_visible("Twin Vents, 2 of 3 feathers")
  tab.visit("/?slope=2-4821")
  expect text_of(tab, ".ending h2") == "It hatched!"
}

// The last page with five levels saved this. It has a hatch on 1-4821, a failure on 5-77, and then
// a search on 4-0.
const five_level_journal = [
  `{"visits":[{"address":{"level":"bank","seed":4821},`,
  `"probes":[{"spot":{"along":100,"depth":40},"hour":9},`,
  `{"spot":{"along":100,"depth":50},"hour":5}],`,
  `"flags":[50],"nest":{"along":100,"depth":50}},`,
  `{"address":{"level":"rim","seed":77},`,
  `"probes":[],"flags":[],"nest":{"along":200,"depth":20}},`,
  `{"address":{"level":"crust","seed":0},`,
  `"probes":[{"spot":{"along":140,"depth":35},"hour":14},`,
  `{"spot":{"along":140,"depth":35},"hour":2}],`,
  `"flags":[140]}],"best":{"bank":2,"rim":0}}`,
].join("")

test "a journal from before Laying Day keeps all its games and feathers" with test_tabs {
  set_time_limit(120s)
  tab = open_slope()
  tab.store(:unsent, "journal", five_level_journal, is_heard: false)

  // It's looked at as it was saved, and again once a move on the new level has rewritten it.
  for _ in 0..2 {
    tab.visit("/?slope=4-0")
    expect text_of(tab, ".readings-left, .flagged") == "5 readings left | 1 of 1 vent flagged"
    expect notices(tab) == "" and tab.is_visible("Warm Bank, 2 of 3 feathers")
    tab.visit("/?slope=1-4821")
    expect text_of(tab, ".ending h2, tbody td:nth-child(5)") == "It hatched! | 33.4° | 29.3°"
    tab.visit("/?slope=5-77")
    expect tab.is_visible("Try another slope")
    tab.visit("/?slope=6-1")
    expect text_of(tab, ".record") == "" and notices(tab) == ""
    probe(tab, 200, 20, 9)
  }
}
