// The flags and the eggs, and what's revealed once the last egg is buried.
import browser
import ../ground { Vent }
import ../hatching { Fate }
import ../lapse { Lapse }
import ../score { Egg }
import ../units { Along, Spot }
import ./bird
import ./color { hex, lerp, ramp }
import ./frame { Frame }
import ./pen { Pen, disc, glow, line, outline, oval, polygon, ring }
import ./sky { Light }

pub fn paint_flag(pen: Pen, frame: Frame, along: Along, seconds: F64) {
  x = frame.x(F64(along))
  y = frame.y(x, 0.0)
  pen.set_line_dash([5, 6])
  line(pen, [(x, y), (x, frame.height)], "rgb(255 170 140 / 0.6)", 1.5)
  pen.set_line_dash(List<F64>())
  top = y - 42.0 * frame.scale()
  size = 17.0 * frame.scale()
  flutter = 1.5 * (seconds * 4.0 + x).sin()
  line(pen, [(x, y), (x, top)], "#f3e4cf", 2.0)
  polygon(pen, [(x, top), (x + 1.4 * size, top + size / 2.0 + flutter), (x, top + size)], "#ff5a3c")
}

// A glowing crack runs up to the vent's mouth, and embers drift off it.
pub fn paint_vent(pen: Pen, frame: Frame, vent: Vent, seconds: F64) {
  (x, y) = frame.point(vent.mouth)
  scale = frame.scale()
  glow(pen, x, y, 70.0 * scale, hex(0xff8a2a), 0.9)
  crack = [(0.0, 0.0), (-5.0, 12.0), (4.0, 24.0), (-3.0, 40.0), (6.0, 62.0), (0.0, 140.0)].map(
    ((across, down)) => (x + across * scale, y + down * scale)
  )
  line(pen, crack, "#ff7a26", 8.0 * scale)
  line(pen, crack, "#ffe9a0", 3.0 * scale)
  for i in 0..7 {
    age = (seconds * 0.3 + F64(i) / 7.0).floor_mod(1.0)
    drift = (F64(i) * 2.4).sin() * 26.0 * age
    disc(pen, x + drift * scale, y - age * 48.0 * scale, 1.6, hex(0xffd98a).css(1.0 - age))
  }

  disc(pen, x, y, 7.0 * scale, "#fff3c4")
}

pub fn paint_safe_spot(pen: Pen, frame: Frame, spot: Spot) {
  (x, y) = frame.point(spot)
  radius = max(3.2 * frame.scale(), 2.2)
  disc(pen, x, y, radius, "#176b34")
  ring(pen, x, y, radius, "#fff", 1.0)
}

// A nest that would have worked is ringed, in a color that the heat never takes.
pub fn paint_good_nest(pen: Pen, frame: Frame, spot: Spot) {
  (x, y) = frame.point(spot)
  radius = max(15.0 * frame.scale(), 10.0)
  ring(pen, x, y, radius, "rgb(16 12 18 / 0.7)", 5.5)
  ring(pen, x, y, radius, "#ff7ad9", 3.0)
}

table shell_color(fate: Fate) -> Int {
  :hatched        => 0xffeedd
  :too_cold       => 0xa9bdd6
  :too_hot        => 0xb07a58
  :too_changeable => 0xaaa2a6
}

// The egg sinks to its place. Then it loses its color, or breaks and lets the chick climb out.
pub fn paint_nest(pen: Pen, frame: Frame, egg: Egg, lapse: Lapse, light: Light, seconds: F64) {
  (x, bottom) = frame.point(egg.nest)
  surface = frame.y(x, 0.0)
  scale = frame.scale()
  chick_y = lerp(bottom + 10.0 * scale, surface, ramp(lapse.climbed, 0.1, 0.95))
  if lapse.climbed > 0.0 {
    line(pen, [(x, bottom), (x, min(chick_y + 4.0, bottom))], "rgb(34 24 26 / 0.55)", 9.0 * scale)
  }

  shell = hex(shell_color(:hatched)).mix(hex(shell_color(egg.fate)), lapse.incubated)
  paint_hollow(pen, frame, egg.nest, lapse.buried, () => {
    if lapse.climbed > 0.0 {
      paint_broken_shell(pen, shell.css())
    } else {
      paint_egg(pen, shell.css())
    }
  })

  if lapse.climbed == 0.0 { return }

  pen.save()
  pen.translate(x, chick_y)
  pen.scale(scale, scale)
  bird.paint_chick(pen, light, lapse.climbed, seconds)
  pen.restore()
}

// An egg that's waiting for the rest looks the same wherever it lies. The newest has sunk as far
// as `laid`.
pub fn paint_waiting_eggs(pen: Pen, frame: Frame, nests: [Spot], laid: F64) {
  for i, nest in nests {
    buried = if i == nests.size - 1 { laid } else { 1.0 }
    paint_hollow(pen, frame, nest, buried, () => paint_egg(pen, hex(shell_color(:hatched)).css()))
  }
}

fn paint_hollow(pen: Pen, frame: Frame, nest: Spot, buried: F64, paint_inside: fn()) {
  (x, bottom) = frame.point(nest)
  pen.save()
  pen.translate(x, lerp(frame.y(x, 0.0), bottom, ramp(buried, 0.1, 1.0)))
  pen.scale(frame.scale(), frame.scale())
  oval(pen, 0.0, 0.0, 14.0, 17.0, "rgb(34 24 26 / 0.85)")
  paint_inside()
  pen.restore()
}

fn paint_broken_shell(pen: Pen, fill: Str) {
  outline(pen, [(-9.5, 2.0), (-6.0, -2.0), (-3.0, 3.0), (1.0, -2.0), (5.0, 3.0), (9.5, -1.0)])
  pen.bezier_curve_to(12, 17, -12, 17, -9.5, 2)
  pen.fill_style = fill
  pen.fill()
}

fn paint_egg(pen: Pen, fill: Str) {
  pen.begin_path()
  pen.move_to(0, -13)
  pen.bezier_curve_to(8, -13, 16, 13, 0, 13)
  pen.bezier_curve_to(-16, 13, -8, -13, 0, -13)
  pen.fill_style = fill
  pen.fill()
  oval(pen, -3.5, -5.0, 1.6, 3.6, "rgb(255 255 255 / 0.7)", tilt: 0.35)
}
