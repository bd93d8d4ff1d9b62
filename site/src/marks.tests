// The marks that tell a safe spot from one that's in doubt or ruled out.
import test_tabs { BrowserTab, css, wait }
import ./game { Game }
import ./hatching
import ./island { Address }
import ./levels { Level }
import ./player { aim, bury_and_skip, canvas, open_slope, point_of, probe, text_of }
import ./reasoning { Day, possible_days }
import ./samples { at }
import ./units { Hour }

with test_tabs

const safe = "Safe all day"
const in_doubt = "Still in doubt"
const ruled_out = "Ruled out"

// The beads are small, so their shapes are read on a screen with fine pixels.
fn open_sharp(code: Str) -> BrowserTab {
  tab = open_slope(code)
  tab.resize(1280, 800, pixel_ratio: 2.0)
  tab
}

// Goes by the bead's shape alone: a disc, a triangle or a cross, of whatever color.
fn on_picture(tab: BrowserTab, along: Int, depth: Int) -> Str {
  (x, y) = point_of(tab, along, depth)
  middle = tab.color_at(canvas, x, y)
  covered = [(3.0, -3.0), (0.0, 3.5), (-3.0, 3.0)].map(
    ((across, down)) => tab.color_at(canvas, x + across, y + down) == middle
  )
  match covered {
    [true, true, true] => safe
    [false, true, true] => in_doubt
    [true, false, true] => ruled_out
    else => "no mark"
  }
}

fn in_notebook(tab: BrowserTab, reading: Int) -> Text {
  icon = css(`tr:has([aria-label="Aim at reading ` + "{reading}" + `"]) [role=img]`)
  tab.name_of(icon)
}

test "a spot that's ruled out doesn't look like a safe one of the same steady heat" {
  set_time_limit(120s)
  tab = open_sharp("1-4821")
  probe(tab, 100, 50, 5)
  probe(tab, 130, 45, 4)
  wait(1s)
  expect text_of(tab, "tbody b") == "33.5° | 33.4°"
  expect [on_picture(tab, 100, 50), on_picture(tab, 130, 45)] == [safe, in_doubt]
  expect [1, 2].map(reading => in_notebook(tab, reading)) == [safe, in_doubt]

  probe(tab, 100, 40, 3)
  probe(tab, 100, 40, 9)
  wait(1s)
  expect text_of(tab, ".sun") == "Sun at the surface: ±17°"
  expect text_of(tab, ".finding").ends_with(
    "This spot is too cold for an egg. Over a day it runs from 29.3° to 33.3°. That's 2.7° too cold."
  )
  expect [on_picture(tab, 100, 50), on_picture(tab, 130, 45), on_picture(tab, 100, 40)]
    == [safe, ruled_out, ruled_out]
  expect [1, 2, 3, 4].map(reading => in_notebook(tab, reading))
    == [safe, ruled_out, ruled_out, ruled_out]
  aim(tab, 130, 45)
  expect text_of(tab, ".finding").ends_with(
    "It gets both too hot and too cold for an egg. Over a day it runs from 31.9° to 35.1°. That's 0.1° too cold and 0.1° too hot."
  )
}

fn proved_by(days: [Day]) -> Str {
  deadly = days.count(day => day.gets_hot or day.gets_cold)
  if deadly == 0 { return safe }
  if deadly == days.size { ruled_out } else { in_doubt }
}

test "after each reading, every probed spot is marked with just what has been proved" {
  set_time_limit(120s)
  address = Address { level: Level.all[each(0..Level.all.size)], seed: 77 }
  slope = island.slope_at(address)
  var game = Game(slope, 5)
  tab = open_sharp(address.code())

  hours: [Hour; 5] = if slope.rules.has_clock { [6, 7, 8, 9, 14] } else { [4, 21, 17, 14, 2] }

  // A spot that one reading leaves in doubt comes first, and the sun is measured last.
  unsure = hatching.diggable_spots(slope.ground.terrain).first_where(spot => {
    var trial = Game(slope, 1)
    trial.probe(spot, hours[0]) is not none and proved_by(possible_days(trial, spot)) == in_doubt
  }) else panic("some spot is left in doubt")

  really_safe = slope.safe_spots[slope.safe_spots.size - 1]
  over_a_vent = at(slope.ground.vents[0].mouth.along, 20)
  spots = [unsure, really_safe, over_a_vent, at(390, 5), at(390, 5)]
  var seen = Set<Text>()
  for turn, spot in spots {
    hour = hours[turn]
    probe(tab, spot.along, spot.depth, hour)
    expect game.probe(spot, hour) is not none
    wait(1s)
    for i, reading in game.readings {
      proved = proved_by(possible_days(game, reading.spot))
      expect on_picture(tab, reading.spot.along, reading.spot.depth) == proved
      expect in_notebook(tab, i + 1) == proved
      seen.add(proved)
    }
  }

  expect seen.size == 3
}

test "each mark has a shape of its own, which is explained wherever it's used" {
  tab = open_slope("1-4821")
  for (along, depth, hour) in [(100, 50, 5), (130, 45, 4), (100, 40, 3)] {
    probe(tab, along, depth, hour)
  }

  names: List<Text> = [safe, in_doubt, ruled_out]
  shapes = names.map(name => tab.attribute(css("tbody [aria-label='{name}'] polygon"), "points"))
  expect Set.of(shapes).size == 3
  for place in ["figcaption", ".notes"] {
    expect tab.texts(css("{place} .marks li")) == names
    for i, shape in shapes {
      expect tab.attribute(css("{place} .marks li:nth-child({i + 1}) polygon"), "points") == shape
    }
  }

  bury_and_skip(tab, 100, 50)
  for place in ["figcaption", ".notes"] { expect tab.texts(css("{place} .marks li")) == names }
  expect in_notebook(tab, 2) == in_doubt and tab.has_text(css("figcaption"), "Your readings:")
}

test "a bead stays on the revealed picture, even in the way of the chick or the label" {
  set_time_limit(120s)
  tab = open_sharp("1-4821")
  for (depth, hour, felt) in [(40, 9, "29.3°"), (50, 5, "33.4°"), (40, 3, "31.3°")] {
    probe(tab, 100, depth, hour)
    expect text_of(tab, ".finding").starts_with("You felt {felt}") and tab.count(css("dialog")) == 0
  }

  probe(tab, 100, 60, 7)
  bury_and_skip(tab, 100, 50)
  expect text_of(tab, ".story").starts_with("The nest stayed between 32.2° and 34.6°.")
  wait(1s)
  expect [40, 60].map(depth => on_picture(tab, 100, depth)) == [ruled_out, ruled_out]
}

test "on the revealed picture a bead is on a dark square, and has a dot only if its spot is safe" {
  set_time_limit(120s)
  tab = open_sharp("1-4821")
  probe(tab, 130, 45, 4)
  probe(tab, 100, 50, 23)
  bury_and_skip(tab, 300, 20)
  wait(1s)
  expect [1, 2].map(reading => in_notebook(tab, reading)) == [in_doubt, in_doubt]
  expect on_picture(tab, 130, 45) == in_doubt

  // The last of these is a safe spot that wasn't probed.
  looks = [(130, 45), (100, 50), (70, 65)].map(((along, depth)) => {
    (x, y) = point_of(tab, along, depth)
    has_dot = tab.color_at(canvas, x, y).r < 0x30
    has_square = tab.color_at(canvas, x + 7.0, y - 7.0).g < 80
    (has_dot, has_square)
  })

  expect looks == [(false, true), (true, true), (true, false)]
}
