// What the labels on the ground say, and where there's room for them.
import ../ground { Ground }
import ../notebook { Notebook }
import ../rules { Obstacle }
import ../units { Minute, Spot }
import ../words
import ./frame { Frame }

const label_height = 17.0
pub const gap = 12.0

// An egg or the aim's ring takes up this much at most, which leaves its own spot's label in place.
pub const widest_mark = 2.0 * gap - 1.0

// x and y are its middle.
pub data Box { x: F64, y: F64, width: F64, height: F64 }

pub fn Box.around(point: (F64, F64), width: F64, height: F64) -> Box {
  Box { x: point.0, y: point.1, width, height }
}

fn Box.overlaps(self, other: Box) -> Bool {
  2.0 * (@x - other.x).abs() < @width + other.width
    and 2.0 * (@y - other.y).abs() < @height + other.height
}

fn Box.lies_within(self, frame: Frame) -> Bool {
  @width / 2.0 <= @x <= frame.width - @width / 2.0
    and @height / 2.0 <= @y <= frame.height - @height / 2.0
}

// Tries below, above, right and left. In a crowd there may be no room, and then the label is left
// to the notebook.
pub fn find_room(
  point: (F64, F64),
  width: F64,
  taken: [Box],
  canvas_width: F64,
  clearance: F64 = gap,
) -> Box? {
  (across, down) = (width / 2.0 + clearance, label_height / 2.0 + clearance)
  [(0.0, down), (0.0, -down), (across, 0.0), (-across, 0.0)]
    .map(((dx, dy)) => Box.around((point.0 + dx, point.1 + dy), width, label_height))
    .first_where(
      box => width / 2.0 <= box.x <= canvas_width - width / 2.0
        and not taken.any(other => box.overlaps(other))
    )
}

// A label that has to be shown moves farther out until it has room.
pub fn make_room(
  point: (F64, F64),
  width: F64,
  taken: [Box],
  canvas_width: F64,
  clearance: F64,
) -> Box {
  for step in 0..20 {
    farther = clearance + 6.0 * F64(step)
    if find_room(point, width, taken, canvas_width, clearance: farther) is some(box) { return box }
  }

  Box.around((point.0, point.1 + clearance), width, label_height)
}

// A label's box, and the middle of the bead that it belongs to.
pub data Placed { text: Text, bead: (F64, F64), box: Box }

// Only a label that would hide the aim's ring moves, so none is lost as the aim goes by.
pub fn clear_the_ring(edit placed: [Placed], aim: (F64, F64), marks: [Box], canvas_width: F64) {
  ring = Box.around(aim, widest_mark, widest_mark)
  for i in 0..placed.size {
    if not placed[i].box.overlaps(ring) { continue }
    others = (placed[..i] + placed[i + 1..]).map(other => other.box)
    taken = others + marks + [ring]
    placed[i].box = make_room(placed[i].bead, placed[i].box.width, taken, canvas_width, gap)
  }
}

// A label that has been measured, and has yet to be placed.
pub data Measured { text: Text, bead: (F64, F64), width: F64 }

// `marks` are the beads and the eggs.
pub fn lay_out(wanted: [Measured], marks: [Box], aim: (F64, F64), frame: Frame) -> List<Placed> {
  claim every label in result { label.box.lies_within(frame) }
  claim every label in result {
    not label.box.overlaps(Box.around(aim, widest_mark, widest_mark))
  }

  var placed = List<Placed>()
  for label in wanted {
    taken = marks + placed.map(other => other.box)
    box = find_room(label.bead, label.width, taken, frame.width) else continue
    placed.push(Placed { text: label.text, bead: label.bead, box })
  }

  clear_the_ring(edit placed, aim, marks, frame.width)
  placed
}

pub data Label { spot: Spot, text: Text }

// During the search, each probed spot has its steady heat. The aimed one comes first and then the
// newest, since that's the order in which they get room.
pub fn for_search(notebook: Notebook, aim: Spot) -> List<Label> {
  var found = List<Label>()
  for spot in Set.of([aim] + notebook.readings.reversed().map(reading => reading.spot)) {
    steady = notebook.steady_heat(spot) else continue
    found.push(Label { spot, text: words.degrees_between(steady) })
  }

  found
}

pub fn for_obstacle(obstacle: Obstacle) -> Str {
  match obstacle {
    :too_deep => "Too deep for an egg"
    :too_near(_) => "No room here for another egg"
  }
}

// Afterward there's only the aimed spot's, with its real temperature.
pub fn for_ending(ground: Ground, aim: Spot, minute: Minute) -> Label {
  Label { spot: aim, text: words.degrees(ground.temperature(aim, minute)) }
}
