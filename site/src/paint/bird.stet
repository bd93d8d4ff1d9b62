// A maleo, which buries its eggs in volcanic ground: black above, rosy below, with a knob on its
// head.
import browser
import ./pen { Pen, disc, line, oval, polygon }
import ./sky { Light }

// How far its beak lands in front of its feet.
pub const reach = 40.0

// `facing` is 1 for right and -1 for left, `stride` swings the legs, and `peck` runs from 0, which
// is upright, to 1, with the beak in the ash.
pub data Pose { facing: F64, stride: F64, peck: F64 }

// Draws it with its feet at the pen's origin.
pub fn paint(pen: Pen, pose: Pose, light: Light) {
  pen.save()
  pen.scale(pose.facing, 1)
  oval(pen, 2.0, 0.0, 24.0, 2.5, "rgb(0 0 0 / 0.3)")
  for side in [-1.0, 1.0] {
    foot = side * (4.0 + 9.0 * pose.stride)
    leg = [(side * 3.0, -26.0), (foot / 2.0 - 3.0, -13.0), (foot, -1.0), (foot + 9.0, -1.0)]
    line(pen, leg, light.near(0x9aa7b4).css(), 2.6)
  }

  pen.translate(0, -28)
  pen.rotate(pose.peck * 0.75)
  paint_body(pen, light)
  pen.translate(15, -14)
  pen.rotate(pose.peck * 0.75)
  paint_head(pen, light)
  pen.restore()
}

fn paint_body(pen: Pen, light: Light) {
  // A dark bird would vanish at night without this.
  pen.shadow_color = "rgb(255 240 220 / 0.55)"
  pen.shadow_blur = 3
  polygon(
    pen,
    [(-14.0, -18.0), (-40.0, -27.0), (-43.0, -17.0), (-38.0, -7.0), (-14.0, 1.0)],
    "#1b1a22",
  )
  oval(pen, 0.0, -9.0, 25.0, 16.0, "#23212b", tilt: -0.15)
  pen.shadow_blur = 0
  oval(pen, 6.0, -3.0, 19.0, 10.5, light.near(0xffcdb8).css(), tilt: -0.45)
  oval(pen, -5.0, -12.0, 21.0, 10.0, "#312e3b", tilt: -0.1)
  for y in [-13.0, -9.0] { line(pen, [(-20.0, y + 2.0), (-2.0, y)], "#484456", 1.0) }
}

fn paint_head(pen: Pen, light: Light) {
  line(pen, [(0.0, 0.0), (4.0, -10.0), (5.0, -20.0)], "#23212b", 8.5)
  oval(pen, 1.0, -28.0, 6.0, 5.0, "#414a5e", tilt: 0.4)
  disc(pen, 7.0, -23.0, 7.0, "#23212b")
  polygon(
    pen,
    [(12.0, -26.0), (20.0, -25.0), (25.0, -20.0), (12.0, -19.5)],
    light.near(0xff8a3c).css(),
  )
  disc(pen, 9.0, -23.5, 3.9, light.near(0xffd84a).css())
  disc(pen, 9.4, -23.7, 1.6, "#111")
}

// A maleo hatches fully feathered. It wriggles up through the ash, and then hops and tries its
// wings.
pub fn paint_chick(pen: Pen, light: Light, climbed: F64, seconds: F64) {
  is_out = climbed > 0.95
  beat = (seconds * 14.0).sin()
  hop = if is_out { max((seconds * 3.0).sin() - 0.5, 0.0) * 16.0 } else { 0.0 }
  pen.translate(0, -hop)
  if not is_out { pen.rotate(0.2 * beat) }
  for x in [-3.0, 2.0] {
    line(pen, [(x, -7.0), (x, -1.0), (x + 4.0, -1.0)], "#9aa7b4", 1.5)
  }

  oval(pen, 0.0, -13.0, 11.0, 8.5, light.near(0x8a5c38).css())
  oval(pen, 3.0, -10.5, 7.5, 5.5, light.near(0xffdfa3).css(), tilt: -0.4)
  disc(pen, 6.0, -23.0, 6.5, light.near(0xc8935a).css())
  polygon(pen, [(11.0, -25.0), (17.5, -22.0), (11.0, -20.5)], light.near(0xff8a3c).css())
  disc(pen, 8.0, -24.0, 1.4, "#111")
  wing_tilt = if hop > 0.0 { 0.7 + 0.5 * beat } else { 0.1 }
  oval(pen, -4.5, -15.0, 8.0, 4.0, light.near(0x5f3d26).css(), tilt: wing_tilt)
}
