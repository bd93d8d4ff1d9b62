// The numbers that are written on the picture are the true ones.
import test_tabs { BrowserTab, css, wait }
import ./island { Address }
import ./paint/pen { Lettering, Pen }
import ./player {
  aim, bury_an_egg, bury_and_skip, canvas, choose_hour, open_slope, point_of, point_to, probe,
  shows_whole_ring,
}
import ./samples { at }

with test_tabs, Lettering = NoInk {}

// The tests read its calls. That the real writing shows on the canvas is in stage.tests.
type NoInk {}

NoInk is Lettering {
  fn write(self, _pen: Pen, _text: Str, _x: F64, _y: F64) {}
}

data Writing { text: Text, x: F64, y: F64 }

// All that's written once the picture has settled. Each frame repeats it, so repeats are left out.
fn writings() -> List<Writing> {
  wait(1s)
  settled = Lettering.write.calls.size
  wait(250ms)
  var found = List<Writing>()
  for call in Lettering.write.calls[settled..] {
    writing = Writing { text: call.args.text, x: call.args.x, y: call.args.y }
    if not found.has(writing) { found.push(writing) }
  }

  found
}

fn labels() -> List<Writing> {
  writings().filter(writing => not writing.text.ends_with("m"))
}

// What's written just under a spot.
fn label_of(tab: BrowserTab, along: Int, depth: Int) -> Text {
  (x, y) = point_of(tab, along, depth)
  labels().filter(it => it.x == x and y < it.y < y + 30.0).map(it => it.text).join(" | ")
}

test "a label reads the steady heat during the search, and afterward the hour's temperature" {
  set_time_limit(120s)
  tab = open_slope()
  probe(tab, 200, 35, 14)
  expect label_of(tab, 200, 35) == "33.5°"
  bury_and_skip(tab, 200, 35)
  for (hour, temperature) in [(20, "34.9°"), (8, "32.1°")] {
    choose_hour(tab, hour)
    expect label_of(tab, 200, 35) == temperature
  }
}

test "during the search, each probed spot has what's proved of it, and nothing else is labeled" {
  set_time_limit(120s)
  tab = open_slope()
  expect labels().is_empty()
  probes = [(100, 50, 23), (200, 35, 20), (220, 60, 7), (380, 20, 11)]
  for (along, depth, hour) in probes { probe(tab, along, depth, hour) }
  point_to(tab, 300, 40)
  expect probes.map(((along, depth, _)) => label_of(tab, along, depth))
    == ["28.1–29.0°", "31.7–33.7°", "45.4°", "26.8°"]
  expect labels().size == 4
}

test "the revealed picture's one label is the ground's temperature, at any spot and hour" {
  set_time_limit(120s)
  ground = island.slope_at(Address { level: :rim, seed: 77 }).ground
  tab = open_slope("5-77")
  bury_and_skip(tab, 200, 20)
  for hour in 0..24 by 3 {
    spot = at(hour * 70 % 410, 5 + hour % 8 * 5)
    point_to(tab, spot.along, spot.depth)
    choose_hour(tab, hour)
    tenths = ground.temperature(spot, hour * 60)
    expect label_of(tab, spot.along, spot.depth) == "{tenths / 10}.{tenths % 10}°"
  }

  expect labels().size == 1
}

test "the rulers read 20 to 80 cm downward and 0 to 4 m from the left, each in its place" {
  tab = open_slope()
  tab.resize(each(1280, 390), 800)
  drawn = writings()
  expect drawn.map(it => it.text)
    == ["20 cm", "40 cm", "60 cm", "80 cm", "0 m", "1 m", "2 m", "3 m", "4 m"]
  for i in 0..4 {
    expect (drawn[i].y - point_of(tab, 0, 20 + 20 * i).1).abs() < 1.0
  }

  for i in 0..5 { expect drawn[4 + i].x == point_of(tab, 100 * i, 0).0 }
}

test "the picture says why no egg can go where the aim is" {
  tab = open_slope("6-5")
  bury_an_egg(tab, 100, 40)
  notes = [(140, 10), (150, 40), (150, 45)].map(((along, depth)) => {
    aim(tab, along, depth)
    labels().map(it => it.text).join(" | ")
  })

  expect notes == ["No room here for another egg", "", "Too deep for an egg"]
}

test "a label that gives way to the aim's ring is still written, and the others stay put" {
  set_time_limit(120s)
  tab = open_slope("6-5")
  for i, along in [40, 120, 200, 280] { probe(tab, along, 40, 6 + i) }
  probe(tab, 200, 5, 10)
  bury_an_egg(tab, 100, 40)
  aim(tab, 130, 10)
  before = labels()
  for depth in [30, 35] {
    aim(tab, 130, depth)
    after = labels()
    expect after.map(it => it.text).sorted() == before.map(it => it.text).sorted()
    expect after.filter(it => not before.has(it)).map(it => it.text) == ["33.1–33.8°"]
  }
}

// These labels are 17 pixels tall and over 70 wide, and are written half a pixel low.
fn labels_in_the_picture(tab: BrowserTab) -> List<Text> {
  picture = tab.bounding_box(canvas)
  labels()
    .filter(it => 35.0 <= it.x <= picture.width - 35.0 and 9.0 <= it.y <= picture.height - 8.0)
    .map(it => it.text)
    .sorted()
}

test "on a phone, a deep reading's label gives way to the ring without leaving the picture" {
  set_time_limit(120s)
  tab = open_slope("1-2")
  tab.resize(390, 800, pixel_ratio: 2.0)
  for (along, depth) in [(70, 65), (90, 65), (30, 70), (140, 50)] { probe(tab, along, depth, 12) }
  aim(tab, 130, 60)
  expect labels_in_the_picture(tab) == ["34.5–34.7°", "34.6–35.5°", "41.5–41.9°", "45.4–45.8°"]
  expect shows_whole_ring(tab, 130, 60)
}

test "on a phone that's held sideways, a label gives way to the ring without leaving the picture" {
  set_time_limit(120s)
  tab = open_slope("1-2")
  tab.resize(568, 260, pixel_ratio: 2.0)
  for along in [50, 30] { probe(tab, along, 70, 12) }
  aim(tab, 80, 55)
  expect labels_in_the_picture(tab) == ["34.5–34.7°", "38.3–38.5°"]
  expect shows_whole_ring(tab, 80, 55)
}
