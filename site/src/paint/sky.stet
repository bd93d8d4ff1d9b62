// The sky at any hour, and the island that lies behind the slope.
import browser
import math { pi, tau }
import random
import ./color { Color, blend, hex, ramp }
import ./frame { Frame }
import ./pen { Pen, disc, glow, oval, polygon }

const overhead: List<(F64, Int)> = [
  (4.0, 0x090d24), (6.0, 0x34447e), (8.5, 0x4a8fca), (15.5, 0x4289c8), (18.0, 0x403a78),
  (20.0, 0x090d24),
]

const horizon: List<(F64, Int)> = [
  (4.0, 0x1f2750), (6.0, 0xf7a072), (8.5, 0xd6ebee), (15.5, 0xe6ecdc), (18.0, 0xfb8a52),
  (20.0, 0x1f2750),
]

// The light of one hour of the day.
pub data Light { hour: F64 }

pub fn Light.daylight(self) -> F64 { ramp(@hour, 4.5, 7.5) - ramp(@hour, 16.5, 19.5) }

// How a color looks in this light.
pub fn Light.on(self, code: Int) -> Color {
  hex(code).mix(hex(0x11152f), 0.68 * (1.0 - @daylight()))
}

// The birds are kept brighter, so that they can be seen at night.
pub fn Light.near(self, code: Int) -> Color { @on(code).mix(hex(code), 0.6) }

// How it looks from far away, where `haze` is 1 at the horizon.
fn Light.far(self, code: Int, haze: F64) -> Text {
  @on(code).mix(blend(horizon, @hour), haze).css()
}

pub fn paint(pen: Pen, frame: Frame, light: Light, seconds: F64) {
  sea_level = frame.y(0.0, 0.0) - 34.0 * frame.scale()
  air = pen.create_linear_gradient(0, 0, 0, sea_level)
  air.add_color_stop(0, blend(overhead, light.hour).css())
  air.add_color_stop(1, blend(horizon, light.hour).css())
  pen.fill_style = air
  pen.fill_rect(0, 0, frame.width, sea_level + 1.0)

  paint_stars(pen, frame.width, sea_level, 1.0 - light.daylight(), seconds)
  paint_sun_and_moon(pen, frame, sea_level, light.hour)
  paint_clouds(pen, frame, light, seconds)
  pen.fill_style = light.far(0x1f7396, 0.3)
  pen.fill_rect(0, sea_level, frame.width, frame.height)
  paint_volcano(pen, frame, sea_level, light, seconds)
  paint_forest(pen, frame, light)
}

fn paint_stars(pen: Pen, width: F64, height: F64, darkness: F64, seconds: F64) {
  if darkness < 0.05 { return }
  var rng = random.new(1)
  for i in 0..70 {
    twinkle = 0.7 + 0.3 * (seconds * 1.5 + F64(i)).sin()
    shine = hex(0xfff6e0).css(darkness * darkness * twinkle)
    disc(pen, rng.float() * width, rng.float() * height, 0.4 + 0.8 * rng.float(), shine)
  }
}

fn paint_sun_and_moon(pen: Pen, frame: Frame, sea_level: F64, hour: F64) {
  scale = frame.scale()
  angle = (hour - 6.0) / 24.0 * tau
  across = -angle.cos() * frame.width * 0.42
  up = angle.sin() * (sea_level - 30.0 * scale)
  (x, y) = (frame.width / 2.0 + across, sea_level - up)
  glow(pen, x, y, 130.0 * scale, hex(0xffdf9e), 0.7)
  disc(pen, x, y, 17.0 * scale, "#fff6d6")

  (moon_x, moon_y) = (frame.width / 2.0 - across, sea_level + up)
  glow(pen, moon_x, moon_y, 60.0 * scale, hex(0xc4d2ff), 0.3)
  disc(pen, moon_x, moon_y, 12.0 * scale, "#e8ecf8")
  disc(pen, moon_x - 4.0 * scale, moon_y - 2.0 * scale, 3.0 * scale, "#ccd3e6")
  disc(pen, moon_x + 4.0 * scale, moon_y + 4.0 * scale, 2.0 * scale, "#ccd3e6")
}

fn paint_clouds(pen: Pen, frame: Frame, light: Light, seconds: F64) {
  scale = frame.scale()
  fill = light.on(0xffffff).mix(blend(horizon, light.hour), 0.35).css(0.5)
  for (start, height) in [(0.16, 0.11), (0.42, 0.2), (0.93, 0.08)] {
    x = ((start + seconds * 0.003).floor_mod(1.3) - 0.1) * frame.width
    y = height * frame.height
    oval(pen, x, y, 58.0 * scale, 7.0 * scale, fill)
    oval(pen, x + 20.0 * scale, y - 7.0 * scale, 32.0 * scale, 7.0 * scale, fill)
  }
}

fn paint_volcano(pen: Pen, frame: Frame, sea_level: F64, light: Light, seconds: F64) {
  scale = frame.scale()
  x = frame.width * 0.73
  top = sea_level - 122.0 * scale
  for i in 0..12 {
    age = (seconds * 0.035 + F64(i) / 12.0).floor_mod(1.0)
    drift = age * age * 120.0 + 5.0 * (F64(i) * 2.4).sin()
    smoke = light.on(0xe4dcdc).css(0.3 * (age * pi).sin())
    disc(pen, x + drift * scale, top - age * 62.0 * scale, (8.0 + 20.0 * age) * scale, smoke)
  }

  glow(pen, x, top, 56.0 * scale, hex(0xff6a2b), 0.75 * (1.0 - light.daylight()))
  pen.save()
  pen.translate(x, top)
  pen.scale(scale, scale)
  pen.begin_path()
  pen.move_to(-330, 126)
  pen.bezier_curve_to(-170, 108, -80, 62, -22, 0)
  pen.quadratic_curve_to(0, 7, 24, 1)
  pen.bezier_curve_to(90, 66, 190, 104, 380, 126)
  pen.fill_style = light.far(0x574a5c, 0.3)
  pen.fill()
  gully = light.far(0x40364a, 0.3)
  polygon(
    pen,
    [(9.0, 4.0), (30.0, 52.0), (24.0, 74.0), (80.0, 126.0), (150.0, 126.0), (54.0, 48.0)],
    gully,
  )
  polygon(pen, [(-12.0, 4.0), (-44.0, 56.0), (-96.0, 112.0), (-36.0, 68.0)], gully)
  pen.restore()
}

// Two rows of treetops, which climb out of the sea.
fn paint_forest(pen: Pen, frame: Frame, light: Light) {
  var rng = random.new(2)
  scale = frame.scale()
  for (start, lift, fill) in [
    (0.26, 26.0, light.far(0x2f6a4c, 0.28)),
    (0.4, 8.0, light.far(0x24553c, 0.1)),
  ] {
    var x = start * frame.width
    while x < frame.width + 20.0 {
      rise = ramp(x / frame.width, start, start + 0.2) * (lift + 10.0) - 10.0
      radius = (9.0 + 9.0 * rng.float()) * scale
      oval(
        pen,
        x,
        frame.y(x, 0.0) - rise * scale / 2.0,
        radius,
        radius + (rise * scale / 2.0).abs(),
        fill,
      )
      x += radius
    }
  }
}
