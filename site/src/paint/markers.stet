// What's drawn over the ground to help the player: the rulers, the readings and the aim.
import browser
import ../marks
import ../notebook { Mark, Notebook }
import ../units { Spot }
import ./color { Color, hex, lerp, ramp }
import ./frame { Frame }
import ./heat_colors
import ./labels { Box, Label, Placed }
import ./pen { Pen, caption, caption_width, disc, glow, line, polygon, ring }

const label_size = 11
const ink = "#fff8ec"
const faint_ink = "rgb(255 248 236 / 0.7)"

pub fn paint_rulers(pen: Pen, frame: Frame) {
  (top, bottom) = (frame.y(0.0, 0.0), frame.height)
  gutter = [(0.0, top), (39.0, frame.y(39.0, 0.0)), (39.0, bottom), (0.0, bottom)]
  polygon(pen, gutter, "rgb(14 10 20 / 0.4)")
  for depth in 20..=80 by 20 {
    (left, right) = (frame.y(36.0, F64(depth)), frame.y(frame.width, F64(depth)))
    line(pen, [(36.0, left), (frame.width, right)], "rgb(255 255 255 / 0.09)", 1.0)
    caption(pen, "{depth} cm", 19.0, left, faint_ink, size: 10)
  }

  for meter in 0..=4 {
    x = frame.x(F64(meter) * 100.0)
    line(pen, [(x, frame.height - 5.0), (x, frame.height)], faint_ink, 1.0)
    caption(pen, "{meter} m", x, frame.height - 13.0, faint_ink, size: 10)
  }
}

pub fn paint_aim(pen: Pen, frame: Frame, aim: Spot) {
  (x, y) = frame.point(aim)
  pen.set_line_dash([2, 5])
  line(pen, [(x, frame.y(x, 0.0)), (x, max(y - 11.0, frame.y(x, 0.0)))], ink, 1.5)
  pen.set_line_dash(List<F64>())
  ring(pen, x, y, 10.0, "rgb(0 0 0 / 0.5)", 4.5)
  ring(pen, x, y, 10.0, ink, 2.0)
}

// A probed spot is a bead in the color of its steady heat, and the shape of its mark.
pub type Bead { x: F64, y: F64, color: Color, mark: Mark }

// There's one for each reading, and the newest is last.
pub fn beads_of(frame: Frame, notebook: Notebook) -> List<Bead> {
  notebook.readings.filter_map(reading => bead_at(frame, notebook, reading.spot))
}

fn bead_at(frame: Frame, notebook: Notebook, spot: Spot) -> Bead? {
  (x, y) = frame.point(spot)
  steady = try notebook.steady_heat(spot)
  Bead { x, y, color: heat_colors.of(steady.middle()), mark: try notebook.mark(spot) }
}

// The newest sinks in as it's dug.
pub fn sinking_beads(frame: Frame, notebook: Notebook, dug: F64) -> List<Bead> {
  var beads = beads_of(frame, notebook)
  newest = beads.pop() else return beads
  beads.push(Bead { ..newest, y: lerp(frame.y(newest.x, 0.0), newest.y, ramp(dug, 0.15, 0.8)) })
  beads
}

// Each bead glows at the foot of its hole, and ash flies from the one that's being dug.
pub fn paint_holes(pen: Pen, frame: Frame, beads: [Bead], dug: F64) {
  for bead in beads {
    line(pen, [(bead.x, frame.y(bead.x, 0.0)), (bead.x, bead.y)], "rgb(16 12 18 / 0.4)", 3.0)
    glow(pen, bead.x, bead.y, 34.0 * frame.scale(), bead.color, 0.6)
  }

  if dug < 1.0 and beads.last() is some(newest) {
    paint_flying_ash(pen, newest.x, frame.y(newest.x, 0.0), dug)
  }
}

pub fn paint_beads(pen: Pen, frame: Frame, beads: [Bead]) {
  for bead in beads { paint_bead(pen, bead, frame.bead_scale()) }
}

// Once the ground is revealed, a dark square sets each bead apart from the safe spots, and from
// heat of its own color.
pub fn paint_squares(pen: Pen, frame: Frame, notebook: Notebook) {
  for square in labels.squares(frame, notebook) { paint_plate(pen, square, 3) }
}

fn paint_bead(pen: Pen, bead: Bead, scale: F64) {
  corners = marks.shape(bead.mark).map(((x, y)) => (bead.x + x * scale, bead.y + y * scale))
  rim = corners + [corners[0]]
  line(pen, rim, "rgb(16 12 18 / 0.7)", 3.5 * scale)
  polygon(pen, corners, bead.color.css())
  line(pen, rim, ink, scale)
}

fn paint_flying_ash(pen: Pen, x: F64, y: F64, age: F64) {
  for i in 0..14 {
    spread = (F64(i) * 2.4).sin() * 34.0
    height = (70.0 + 45.0 * (F64(i) * 1.7).cos()) * age * (1.0 - age)
    disc(pen, x + spread * age, y - height, 1.8, hex(0xa89e96).css(1.0 - age * age))
  }
}

pub fn paint_labels(pen: Pen, frame: Frame, wanted: [Label], nests: [Spot], aim: Spot) {
  placed = labels.place_all(frame, wanted, nests, aim, text => text_width(pen, text))
  for label in placed { paint_leader(pen, label) }
  for label in placed { paint_label(pen, label.box, label.text) }
}

// A line from the rim of a bead to its label, which tells whose it is in a crowd.
fn paint_leader(pen: Pen, label: Placed) {
  ((x, y), (to_x, to_y)) = (label.bead, label.anchor())
  distance = (to_x - x).hypot(to_y - y)
  ends = [6.0, distance - label.box.height / 2.0].map(
    reach => (lerp(x, to_x, reach / distance), lerp(y, to_y, reach / distance))
  )
  line(pen, ends, ink, 1.2)
}

// The revealed picture's one label has no line.
pub fn paint_tag(pen: Pen, frame: Frame, label: Label, notebook: Notebook) {
  placed = labels.place_tag(frame, label, notebook, text => text_width(pen, text)) else return
  paint_label(pen, placed.box, placed.text)
}

pub fn paint_note(pen: Pen, frame: Frame, text: Str) {
  paint_label(pen, labels.place_note(frame, text_width(pen, text)), text)
}

fn text_width(pen: Pen, text: Str) -> F64 { caption_width(pen, text, label_size) }

fn paint_label(pen: Pen, box: Box, text: Str) {
  paint_plate(pen, box, 9)
  caption(pen, text, box.x, box.y + 0.5, ink, size: label_size)
}

fn paint_plate(pen: Pen, box: Box, radius: Int) {
  pen.fill_style = "rgb(18 14 20 / 0.8)"
  pen.begin_path()
  pen.round_rect(box.x - box.width / 2.0, box.y - box.height / 2.0, box.width, box.height, radius)
  pen.fill()
}
