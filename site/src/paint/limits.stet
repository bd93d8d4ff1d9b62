// Where the next egg can't go. The edges lie half a step outside the nearest spots that are
// allowed.
import browser
import ../game { Game }
import ../rules { Rules, nest_spacing }
import ../units { along_step, deepest_ground, depth_step }
import ./earth
import ./frame { Frame }
import ./pen { Pen, line, outline }

const stripe_gap = 9.0
const edge_color = "rgb(255 190 180 / 0.85)"

fn floor_of(rules: Rules) -> F64 { F64(rules.deepest_nest) + F64(depth_step) / 2.0 }

pub fn paint_floor(pen: Pen, frame: Frame, rules: Rules) {
  ends = [0.0, frame.width].map(x => (x, frame.y(x, floor_of(rules))))
  pen.set_line_dash([7, 5])
  line(pen, ends, edge_color, 1.2)
  pen.set_line_dash(List<F64>())
}

pub fn paint(pen: Pen, frame: Frame, game: Game) {
  floor = floor_of(game.rules())
  reach = F64(nest_spacing) - F64(along_step) / 2.0
  pen.save()
  outline(pen, earth.rock_edge(frame, game.terrain()) + [(frame.width + 4.0, 0.0), (0.0, 0.0)])
  pen.clip()
  pen.begin_path()
  add_block(pen, frame, (0.0, frame.width), (floor, F64(deepest_ground)))
  for nest in game.nests {
    sides = (frame.x(F64(nest.along) - reach), frame.x(F64(nest.along) + reach))
    add_block(pen, frame, sides, (0.0, floor))
  }

  pen.clip()
  paint_stripes(pen, frame)
  pen.restore()
  paint_floor(pen, frame, game.rules())
}

fn add_block(pen: Pen, frame: Frame, sides: (F64, F64), depths: (F64, F64)) {
  ((left, right), (top, bottom)) = (sides, depths)
  pen.move_to(left, frame.y(left, top))
  for (x, depth) in [(right, top), (right, bottom), (left, bottom)] {
    pen.line_to(x, frame.y(x, depth))
  }

  pen.close_path()
}

fn paint_stripes(pen: Pen, frame: Frame) {
  pen.fill_style = "rgb(40 8 12 / 0.3)"
  pen.fill_rect(0, 0, frame.width, frame.height)
  pen.begin_path()
  for i in 0..((frame.width + frame.height) / stripe_gap).to_int_clamped(0, 10_000) {
    x = F64(i) * stripe_gap
    pen.move_to(x, 0)
    pen.line_to(x - frame.height, frame.height)
  }

  pen.stroke_style = "rgb(255 190 180 / 0.4)"
  pen.line_width = 1.2
  pen.stroke()
}
