// The cut face of the slope: layers of ash over rock. It's drawn once, and copied in each frame.
import browser
import random { Rng }
import ../ground { Terrain, columns }
import ../units { along_step }
import ./color { hex, lerp, ramp }
import ./frame { Frame }
import ./pen { Pen, line, outline, oval, polygon }

const layer_colors = [
  0x57504f, 0x4b4546, 0x524a49, 0x453f42, 0x4d4544, 0x413b3e, 0x484041, 0x3d373b,
]

// The top of the rock is drawn this many centimeters under the deepest spot that can be dug.
const clearance = 4.0

pub fn paint(pen: Pen, frame: Frame, terrain: Terrain, seed: Int) {
  var rng = random.new(seed)
  paint_layers(pen, frame, edit rng)
  paint_grit(pen, frame, edit rng)
  paint_rock(pen, frame, terrain, edit rng)
}

// A line from one side of the canvas to the other, at whatever depth `depth_at` gives for each x.
fn across(frame: Frame, depth_at: fn(F64) -> F64) -> List<(F64, F64)> {
  List.filled_by((frame.width / 4.0).to_int_clamped(0, 10_000) + 2, i => {
    x = F64(i) * 4.0
    (x, frame.y(x, depth_at(x)))
  })
}

fn all_below(frame: Frame, edge: [(F64, F64)]) -> List<(F64, F64)> {
  edge + [(frame.width + 4.0, frame.height), (0.0, frame.height)]
}

fn paint_layers(pen: Pen, frame: Frame, edit rng: Rng) {
  for i, code in layer_colors {
    shift = rng.float() * 100.0
    (top, height) = if i == 0 { (-0.7, 0.35) } else { (F64(i) * 9.0, 1.5) }
    edge = across(
      frame,
      x => top + height * ((x * 0.011 + shift).sin() + (x * 0.037 + shift).sin() / 2.0),
    )
    polygon(pen, all_below(frame, edge), hex(code).css())
    if i == 0 { line(pen, edge, "#8a817b", 3.0) }
  }
}

fn paint_grit(pen: Pen, frame: Frame, edit rng: Rng) {
  for i in 0..(frame.width * 2.5).to_int_clamped(0, 10_000) {
    x = rng.float() * frame.width
    y = frame.y(x, 1.0 + rng.float() * 75.0)
    size = if i % 40 == 0 { 1.5 + 2.0 * rng.float() } else { 0.4 + 0.6 * rng.float() }
    fill = hex(if i % 3 == 0 { 0x17141a } else { 0xcfc3b8 }).css(0.1 + 0.2 * rng.float())
    oval(pen, x, y, size * 1.3, size, fill, tilt: rng.float())
  }
}

// Darkens the rock again after the heat has been laid over it.
pub fn shade_rock(pen: Pen, frame: Frame, terrain: Terrain) {
  edge = rock_edge(frame, terrain)
  polygon(pen, all_below(frame, edge), "rgb(14 10 20 / 0.5)")
  line(pen, edge, "rgb(14 10 20 / 0.7)", 2.0)
}

pub fn rock_edge(frame: Frame, terrain: Terrain) -> List<(F64, F64)> {
  across(frame, x => {
    position = (frame.along(x) / F64(along_step)).clamp(0.0, F64(columns - 1))
    left = position.floor().to_int_clamped(0, columns - 2)
    share = ramp(position - F64(left), 0.0, 1.0)
    depth = lerp(F64(terrain.ash_depths[left]), F64(terrain.ash_depths[left + 1]), share)
    depth + clearance + 0.4 * (x * 0.13).sin() + 0.5 * (x * 0.047).sin()
  })
}

fn paint_rock(pen: Pen, frame: Frame, terrain: Terrain, edit rng: Rng) {
  edge = rock_edge(frame, terrain)
  polygon(pen, all_below(frame, edge), "#17151c")
  pen.save()
  outline(pen, all_below(frame, edge))
  pen.clip()
  paint_cracked_stone(pen, frame, edit rng)
  pen.restore()
  line(pen, edge, "#0f0d13", 2.5)
}

// The stones are the cells of a grid whose corners have been nudged at random.
fn paint_cracked_stone(pen: Pen, frame: Frame, edit rng: Rng) {
  size = 34.0 * frame.scale()
  count = (frame.width / size).to_int_clamped(0, 1000) + 3
  var above = List<(F64, F64)>()
  var y = frame.y(frame.width, 20.0)
  while y < frame.height + 2.0 * size {
    below = List.filled_by(
      count,
      i => ((F64(i) - 1.0 + 0.75 * rng.float()) * size, y + 0.6 * rng.float() * size),
    )
    for i in 1..above.size {
      stone = [above[i - 1], above[i], below[i], below[i - 1]]
      polygon(pen, stone, hex(0x1c1a23).mix(hex(0x272430), rng.float()).css())
      line(pen, stone, "#15131a", 1.5)
    }

    above = below
    y += size * 0.8
  }
}
