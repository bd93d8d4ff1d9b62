import ../samples { at, game_on, one_vent }

const picture = Frame { width: 400.0, height: 300.0 }
const empty = Room { frame: picture }

fn label_at(x: F64, y: F64) -> Measured { Measured { text: "33.5°", bead: (x, y), width: 40.0 } }

test "labels go around each other, and stay on the canvas" {
  below = empty.find(label_at(100.0, 100.0), []) else panic("there's room")
  expect below.box.y > 100.0
  expect empty.find(label_at(110.0, 100.0), [below])?.box.y == 79.5
  expect empty.find(label_at(395.0, 100.0), [])?.box.x == 363.0
  expect empty.find(label_at(100.0, 272.0), [])?.box.y == 251.5
  crowd = Box.around((100.0, 100.0), 260.0, 260.0)
  expect Room { ..empty, taken: [crowd] }.find(label_at(100.0, 100.0), []) is none
}

test "each probed spot is labeled once, with its own steady heat" {
  var game = game_on(one_vent())
  for (along, hour) in [(150, 14), (200, 20), (150, 2)] { _ = game.probe(at(along, 35), hour) }
  near = Label { spot: at(200, 35), text: "31.9–33.9°" }
  far = Label { spot: at(150, 35), text: "31.0°" }
  expect for_search(Notebook.of(game), at(0, 5)) == [far, near]
  expect for_search(Notebook.of(game), near.spot) == [near, far]
}

test "after the search, the label follows the hour" {
  ground = one_vent()
  expect [8, 20].map(hour => for_ending(ground, at(200, 35), hour * 60).text) == ["31.9°", "35.1°"]
}

test "a label moves out of a crowd" {
  (label, crowd) = (label_at(100.0, 100.0), Box.around((100.0, 100.0), 99.0, 99.0))
  expect empty.find(label, [], clearance: 20.0)?.box.y == 128.5
  expect Room { ..empty, taken: [crowd] }.find(label, [], clearance: 20.0)?.box.y == 158.5
}

test "a label gives way to the ring, on another side or farther out, and its neighbor stays" {
  roof: List<Box> = [Box.around((100.0, 75.0), 200.0, 40.0)]
  walls: List<Box> = [50.0, 150.0].map(x => Box.around((x, 100.0), 20.0, 99.0))
  for (aim, taken, middle) in [
    ((100.0, 100.0), List<Box>(), (100.0, 120.5)),
    ((100.0, 110.0), List<Box>(), (100.0, 79.5)),
    ((100.0, 110.0), roof, (132.0, 120.5)),
    ((100.0, 110.0), walls + roof, (100.0, 132.5)),
  ] {
    placed = lay_out([label_at(100.0, 100.0), label_at(300.0, 100.0)], taken, aim, picture)
    expect placed.map(it => (it.box.x, it.box.y)).sorted() == [middle, (300.0, 120.5)]
  }
}

test "in any crowd, no label covers the ring, a bead or another label" (
  points: [(u8, u8); 14],
  aim_at: (u8, u8),
) {
  // They're all within 128 by 64 pixels, as they might be on a phone.
  beads = points.map(((x, y)) => (100.0 + F64(x) / 2.0, 150.0 + F64(y) / 4.0))
  aim = (100.0 + F64(aim_at.0) / 2.0, 150.0 + F64(aim_at.1) / 4.0)
  taken = beads.map(bead => Box.around(bead, 10.0, 10.0))
  placed = laid_out(beads, aim, Frame { width: 300.0, height: 290.0 })
  for i, label in placed {
    others = taken + placed[..i].map(it => it.box) + [Box.around(aim, 22.0, 22.0)]
    expect not others.any(other => label.box.overlaps(other))
  }
}

// The picture on a small phone and a large one, upright and sideways, in a tiny window and on a
// desk.
const frames = [
  Frame { width: 300.0, height: 290.0 },
  Frame { width: 370.0, height: 290.0 },
  Frame { width: 548.0, height: 195.0 },
  Frame { width: 824.0, height: 292.0 },
  Frame { width: 300.0, height: 120.0 },
  Frame { width: 860.0, height: 488.0 },
]

fn point_in(frame: Frame, drawn: (u8, u8)) -> (F64, F64) {
  frame.point(at(Int(drawn.0) % 41 * 10, 70 - Int(drawn.1) % 14 * 5))
}

// Each label is as wide as the longest.
fn laid_out(beads: [(F64, F64)], aim: (F64, F64), frame: Frame) -> List<Placed> {
  wanted = beads.map(bead => Measured { text: "31.9–33.9°", bead, width: 78.0 })
  lay_out(wanted, beads.map(bead => Box.around(bead, 10.0, 10.0)), aim, frame)
}

// It walks the shortest way from a label's bead to its middle stretch, in a hundred steps.
fn has_line_through(label: Placed, box: Box) -> Bool {
  (x, y) = label.bead
  end = (x.clamp(label.box.x - 30.5, label.box.x + 30.5), label.box.y)
  List
    .filled_by(101, i => F64(i) / 100.0)
    .any(
      share => box.overlaps(
        Box.around((x + (end.0 - x) * share, y + (end.1 - y) * share), 0.0, 0.0)
      )
    )
}

test "for any readings and aim, each label is whole, and can't be taken for another bead's" (
  spots: [(u8, u8); 14],
  count: u8,
  aim_at: (u8, u8),
) {
  for frame in frames {
    var beads = List<(F64, F64)>()
    for spot in spots[..=Int(count) % 14] {
      if not beads.has(point_in(frame, spot)) { beads.push(point_in(frame, spot)) }
    }

    aim = point_in(frame, aim_at)
    placed = laid_out(beads, aim, frame)
    expect not placed.is_empty()
    for label in placed {
      expect 39.0 <= label.box.x <= frame.width - 39.0 and 8.5 <= label.box.y <= frame.height - 8.5
      expect not label.box.overlaps(Box.around(aim, 22.0, 22.0))
      expect not placed.any(other => other != label and has_line_through(other, label.box))
      expect not beads.any(
        bead => bead != label.bead and has_line_through(label, Box.around(bead, 6.0, 6.0))
      )
    }
  }
}

test "four deep readings close together keep all their labels, wherever the aim is" {
  for frame in frames.filter(frame => frame.height > 120.0) {
    beads = [at(140, 50), at(30, 70), at(90, 65), at(70, 65)].map(spot => frame.point(spot))
    for along in 0..=400 by 10 {
      for depth in 5..=70 by 5 {
        expect laid_out(beads, frame.point(at(along, depth)), frame).size == 4
      }
    }
  }
}
