// What the labels on the ground say, and where there's room for them.
import ../ground { Ground }
import ../notebook { Notebook }
import ../rules { Obstacle }
import ../units { Minute, Spot }
import ../words
import ./frame { Frame }

const label_height = 17.0

// A label is this much wider than its text, and lies this far from the middle of its bead.
const padding = 12.0
const gap = 12.0

// A line may graze a bead, since neighbors touch on a phone, but not cross this much of its middle.
const bead_core = 7.0

// An egg or the aim's ring takes up this much at most, which leaves its own spot's label in place.
const ring_or_egg_size = 2.0 * gap - 1.0

// x and y are its middle.
pub data Box { x: F64, y: F64, width: F64, height: F64 }

fn Box.around(point: (F64, F64), width: F64, height: F64) -> Box {
  Box { x: point.0, y: point.1, width, height }
}

fn Box.overlaps(self, other: Box) -> Bool {
  2.0 * (@x - other.x).abs() < @width + other.width
    and 2.0 * (@y - other.y).abs() < @height + other.height
}

fn Box.lies_within(self, frame: Frame) -> Bool {
  @width / 2.0 <= @x <= frame.width - @width / 2.0
    and @height / 2.0 <= @y <= frame.height - @height / 2.0
}

// A label that has yet to be placed, and the middle of the bead that it belongs to.
data Measured { text: Text, bead: (F64, F64), width: F64 }

pub data Placed { text: Text, bead: (F64, F64), box: Box }

// Where the line from its bead is headed: straight for the label, or for the nearer of its round
// ends.
pub fn Placed.anchor(self) -> (F64, F64) {
  reach = (@box.width - @box.height) / 2.0
  (max(@box.x - reach, min(@bead.0, @box.x + reach)), @box.y)
}

// The box has to lie beside that line, and reach across it.
fn Placed.has_line_through(self, box: Box) -> Bool {
  (across, down) = (@anchor().0 - @bead.0, @anchor().1 - @bead.1)
  span = Box.around((@bead.0 + across / 2.0, @bead.1 + down / 2.0), across.abs(), down.abs())
  offset = across * (box.y - @bead.1) - down * (box.x - @bead.0)
  span.overlaps(box) and 2.0 * offset.abs() < across.abs() * box.height + down.abs() * box.width
}

fn Placed.clashes_with(self, other: Placed) -> Bool {
  @box.overlaps(other.box) or @has_line_through(other.box) or other.has_line_through(@box)
}

// Below, above, right and left, and then the corners.
const sides = [
  (0.0, 1.0), (0.0, -1.0), (1.0, 0.0), (-1.0, 0.0), (1.0, 1.0), (-1.0, 1.0), (1.0, -1.0),
  (-1.0, -1.0),
]

// A label lies within the frame and covers nothing that's `taken`. Its line runs through no other
// bead, whose label it would seem to be.
data Room { frame: Frame, taken: List<Box> = [], beads: List<(F64, F64)> = [] }

fn Room.allows(self, label: Placed) -> Bool {
  label.box.lies_within(@frame)
    and not @taken.any(box => label.box.overlaps(box))
    and not @beads.any(
      bead => bead != label.bead and label.has_line_through(Box.around(bead, bead_core, bead_core))
    )
}

// Tries each side of the bead, farther and farther out.
fn Room.find(self, label: Measured, others: [Placed], clearance: F64 = gap) -> Placed? {
  claim if result is some(found) { @allows(found) }

  Measured { text, bead, width } = label
  for step in 0..20 {
    farther = clearance + 6.0 * F64(step)
    (across, down) = (width / 2.0 + farther, label_height / 2.0 + farther)
    for (dx, dy) in sides {
      box = Box.around((bead.0 + dx * across, bead.1 + dy * down), width, label_height)
      placed = Placed { text, bead, box }
      if not others.any(other => placed.clashes_with(other)) and @allows(placed) { return placed }
    }
  }

  none
}

// A label that's hemmed in may take a neighbor's place, if that one can go somewhere else.
fn Room.squeeze_in(self, label: Measured, edit placed: List<Placed>) {
  claim every it in placed {
    @allows(it) or any was in old placed { identical(was, it) }
  }

  if @find(label, placed) is some(found) { return placed.push(found) }
  for i in reverse 0..placed.size {
    rest = placed[..i] + placed[i + 1..]
    found = @find(label, rest) else continue
    neighbor = Measured { text: placed[i].text, bead: placed[i].bead, width: placed[i].box.width }
    placed[i] = @find(neighbor, rest + [found]) else continue
    return placed.push(found)
  }
}

// The labels get room in their order. Then those that would hide the aim's ring move, so that the
// others stay put as it goes by. One that finds no room is left to the notebook.
fn lay_out(wanted: [Measured], taken: [Box], aim: (F64, F64), frame: Frame) -> List<Placed> {
  claim every label in result { label.box.lies_within(frame) }
  claim every label in result {
    not label.box.overlaps(Box.around(aim, ring_or_egg_size, ring_or_egg_size))
  }

  var room = Room { frame, taken, beads: wanted.map(label => label.bead) }
  var placed = List<Placed>()
  for label in wanted {
    invariant every it in placed { it.box.lies_within(frame) }

    if room.find(label, placed) is some(found) { placed.push(found) }
  }

  ring = Box.around(aim, ring_or_egg_size, ring_or_egg_size)
  room.taken.push(ring)
  placed.retain(label => not label.box.overlaps(ring))
  for label in wanted {
    if not placed.any(other => other.bead == label.bead) { room.squeeze_in(label, edit placed) }
  }

  placed
}

pub data Label { spot: Spot, text: Text }

// During the search, each probed spot has its steady heat. The aimed one comes first and then the
// newest, since that's the order in which they get room.
pub fn for_search(notebook: Notebook, aim: Spot) -> List<Label> {
  var found = List<Label>()
  for spot in Set.of([aim] + notebook.readings.reversed().map(reading => reading.spot)) {
    steady = notebook.steady_heat(spot) else continue
    found.push(Label { spot, text: words.degrees_between(steady) })
  }

  found
}

pub fn for_obstacle(obstacle: Obstacle) -> Str {
  match obstacle {
    :too_deep => "Too deep for an egg"
    :too_near(_) => "No room here for another egg"
  }
}

// Afterward there's only the aimed spot's, with its real temperature.
pub fn for_ending(ground: Ground, aim: Spot, minute: Minute) -> Label {
  Label { spot: aim, text: words.degrees(ground.temperature(aim, minute)) }
}

// The search's labels keep off the beads, the eggs, the note's row in the sky and the aim's ring.
pub fn place_all(
  frame: Frame,
  wanted: [Label],
  nests: [Spot],
  aim: Spot,
  text_width: fn(Str) -> F64,
) -> List<Placed> {
  bead_size = 15.0 * frame.bead_scale()
  egg_size = min(26.0 * frame.scale(), ring_or_egg_size)
  taken = wanted.map(label => square_at(frame, label.spot, bead_size))
    + nests.map(nest => square_at(frame, nest, egg_size))
    + [note_box(frame, frame.width)]
  measured = wanted.map(label => measure(frame, label, text_width(label.text)))
  lay_out(measured, taken, frame.point(aim), frame)
}

// The revealed picture's one label keeps off the beads' squares, and far enough out to clear an egg
// or the ring. Its width stays the same as its digits change.
pub fn place_tag(
  frame: Frame,
  label: Label,
  notebook: Notebook,
  text_width: fn(Str) -> F64,
) -> Placed? {
  room = Room { frame, taken: squares(frame, notebook) }
  clearance = max(17.0 * frame.scale() + 2.5, gap)
  room.find(measure(frame, label, text_width("00.0°")), [], clearance: clearance)
}

// A note goes in the sky, which is in sight of a finger that aims on a phone.
pub fn place_note(frame: Frame, text_width: F64) -> Box { note_box(frame, text_width + 20.0) }

fn note_box(frame: Frame, width: F64) -> Box {
  Box { x: frame.width / 2.0, y: 18.0, width, height: 21.0 }
}

// On the revealed picture, each bead lies on one of these.
pub fn squares(frame: Frame, notebook: Notebook) -> List<Box> {
  notebook.readings.map(reading => square_at(frame, reading.spot, 19.0 * frame.bead_scale()))
}

fn square_at(frame: Frame, spot: Spot, side: F64) -> Box {
  Box.around(frame.point(spot), side, side)
}

fn measure(frame: Frame, label: Label, text_width: F64) -> Measured {
  Measured { text: label.text, bead: frame.point(label.spot), width: text_width + padding }
}
