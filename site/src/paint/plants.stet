// The palms that shade the ash, and the grass between them.
import browser
import random
import ../ground { Terrain, shade_reach }
import ./frame { Frame, incline }
import ./pen { Pen, disc, line, oval }
import ./sky { Light }

pub fn paint(pen: Pen, frame: Frame, terrain: Terrain, light: Light, seconds: F64) {
  paint_grass(pen, frame, light, seconds)
  for along in terrain.trees {
    x = frame.x(F64(along))
    y = frame.y(x, 0.0)
    reach = F64(shade_reach) * frame.pixels_along()
    oval(pen, x, y + 1.0, reach, 4.0, "rgb(10 14 24 / 0.5)", tilt: -incline)
    pen.save()
    pen.translate(x, y)
    pen.scale(frame.scale(), frame.scale())
    paint_palm(pen, light, (seconds * 0.8 + F64(along)).sin())
    pen.restore()
  }
}

fn paint_grass(pen: Pen, frame: Frame, light: Light, seconds: F64) {
  var rng = random.new(3)
  green = light.on(0x8fa35a).css()
  for _ in 0..14 {
    x = rng.float() * frame.width
    y = frame.y(x, 0.0) - 2.0
    height = (7.0 + 8.0 * rng.float()) * frame.scale()
    sway = (seconds * 1.3 + x).sin()
    for lean in [-0.6, -0.15, 0.2, 0.7] {
      line(
        pen,
        [(x + lean * 3.0, y), (x + lean * height + sway, y - height * (1.0 - lean * lean))],
        green,
        1.2,
      )
    }
  }
}

fn paint_palm(pen: Pen, light: Light, sway: F64) {
  pen.begin_path()
  pen.move_to(-7, 0)
  pen.quadratic_curve_to(-15, -70, -2, -128)
  pen.line_to(4, -128)
  pen.quadratic_curve_to(-6, -70, 6, 0)
  pen.fill_style = light.on(0x6b4f38).css()
  pen.fill()
  pen.translate(1, -128)
  for i, angle in [0.35, -0.1, -0.55, -1.05] {
    for side in [-1.0, 1.0] {
      pen.save()
      pen.scale(side, 1)
      pen.rotate(angle + 0.03 * sway * side)
      paint_frond(
        pen,
        92.0 - 9.0 * F64(i),
        light.on(if i % 2 == 0 { 0x2c7344 } else { 0x49984f }).css(),
      )
      pen.restore()
    }
  }

  for x in [-5.0, 4.0] { disc(pen, x, 6.0, 4.5, light.on(0x4a3524).css()) }
}

// A frond arches to the right, with leaflets that hang from its rib.
fn paint_frond(pen: Pen, length: F64, green: Str) {
  pen.begin_path()
  pen.move_to(0, 0)
  pen.quadratic_curve_to(length * 0.55, -30, length, 14)
  for i in reverse 1..9 {
    share = F64(i) / 9.0
    rib = -60.0 * share * (1.0 - share) + 14.0 * share * share
    pen.line_to(length * share, rib + 4.0)
    pen.line_to(length * share - 3.0, rib + 8.0 + 36.0 * share * (1.0 - share))
  }

  pen.fill_style = green
  pen.fill()
}
