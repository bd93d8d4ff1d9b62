// Until the last egg is buried, the picture shows nothing of the vents, their heat or the safe
// spots.
import test_tabs { BrowserTab, TestColor, css, wait }
import ./expected { egg_color, safe_dot_color, vent_color }
import ./hatching { Slope }
import ./island { Address }
import ./notebook
import ./player {
  aim, bury_an_egg, bury_and_skip, choose_hour, color_of, colors_at, open_slope, probe, text_of,
}
import ./samples { at }
import ./units { Spot }

with test_tabs

// Ash and rock are dull, and all that's revealed is either vivid or bright.
fn is_dull(color: TestColor) -> Bool {
  channels = [Int(color.r), Int(color.g), Int(color.b)].sorted()
  channels[2] - channels[0] < 25 and channels[2] < 150
}

// The safe spots and vents that stand out. Each is seen at an hour when the sun doesn't tint it.
fn standing_out(tab: BrowserTab, slope: Slope) -> List<Spot> {
  var found = List<Spot>()
  for hour in 0..12 {
    spots = secrets(slope).filter(spot => notebook.quiet_hours(spot).0 == hour)
    if spots.is_empty() { continue }
    choose_hour(tab, hour)
    for i, color in colors_at(tab, spots) {
      if not is_dull(color) { found.push(spots[i]) }
    }
  }

  found
}

fn secrets(slope: Slope) -> List<Spot> {
  slope.safe_spots + slope.ground.vents.map(vent => vent.mouth)
}

test "no safe spot or vent shows until the last egg is buried, and then they all do" {
  set_time_limit(120s)
  slope = island.slope_at(Address { level: :crust, seed: 0 })
  tab = open_slope("4-0")
  aim(tab, 400, 5)
  expect standing_out(tab, slope).is_empty()

  // Nor does it help to spend every reading, to plant the flag, or to think of burying the last
  // egg.
  for hour in 0..7 { probe(tab, 400, 5, hour) }
  tab.click("Flag a vent")
  before = colors_at(tab, secrets(slope))
  tab.click("Bury the egg")
  expect colors_at(tab, secrets(slope)) == before
  tab.click("Cancel")
  expect standing_out(tab, slope).is_empty()

  bury_and_skip(tab, 400, 5)
  expect standing_out(tab, slope).size == secrets(slope).size
}

test "a new slope is hidden, though the last one was revealed" {
  set_time_limit(120s)
  tab = open_slope("4-0")
  bury_and_skip(tab, 400, 5)
  expect not is_dull(color_of(tab, 140, 80))
  tab.click("New slope")
  address = Address.parse(tab.address().cut('=').1 else "") else panic("it names its slope")
  aim(tab, 400, 5)
  expect standing_out(tab, island.slope_at(address)).is_empty()
  expect is_dull(color_of(tab, 140, 80))
}

// The dot is #176b34, and a ruler's line may lay up to 9% of white over it.
fn is_safe_dot(color: TestColor) -> Bool {
  0x17 <= color.r <= 0x2c and 0x6b <= color.g <= 0x79 and 0x34 <= color.b <= 0x47
}

test "on the revealed picture, just the safe spots have a dot, and every vent is drawn" {
  set_time_limit(120s)
  slope = island.slope_at(Address { level: :rim, seed: 9999 })
  tab = open_slope("5-9999")
  bury_and_skip(tab, 400, 5)
  spots = hatching.diggable_spots(slope.ground.terrain)
  var called_safe = List<Spot>()
  for i, color in colors_at(tab, spots) {
    if is_safe_dot(color) { called_safe.push(spots[i]) }
  }

  expect called_safe == slope.safe_spots
  expect colors_at(tab, [at(60, 85), at(210, 87), at(340, 86)]).all(color => color == vent_color)
}

test "two eggs that will hatch look and read just like two that won't" {
  set_time_limit(120s)
  slope = island.slope_at(Address { level: :laying, seed: 5 })
  seen = [40, 25].map(depth => {
    expect [120, 300].all(along => slope.safe_spots.has(at(along, depth)) == (depth == 40))
    tab = open_slope("6-5", browser: "{depth}")
    for along in [120, 300] { bury_an_egg(tab, along, depth) }
    tab.reload()
    aim(tab, 400, 5)
    eggs = colors_at(tab, [at(120, depth), at(300, depth)])
    expect eggs.all(color => color == egg_color)
    expect not colors_at(tab, slope.safe_spots).any(is_safe_dot)
    expect colors_at(tab, slope.ground.vents.map(vent => vent.mouth)).all(is_dull)
    text_of(tab, ".page")
  })

  expect seen[0] == seen[1] and seen[0].contains("1 egg left")
}

test "the vent's heat is hidden until the last egg is buried, and then drawn where it is" {
  tab = open_slope()
  choose_hour(tab, 13)
  expect color_of(tab, 225, 55).r < 110
  bury_and_skip(tab, 100, 50)
  (hot, right, cold) = (color_of(tab, 225, 55), color_of(tab, 155, 53), color_of(tab, 35, 55))
  expect hot.r > 150 and hot.g < 80
  expect right.g > 200 and right.r > 170
  expect cold.b > 140 and cold.r < 70
  expect color_of(tab, 280, 50) == safe_dot_color
}
