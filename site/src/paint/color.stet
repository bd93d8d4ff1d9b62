// Colors that can be mixed.

pub data Color { red: F64, green: F64, blue: F64 }

pub fn hex(code: Int) -> Color {
  Color { red: F64(code >> 16), green: F64((code >> 8) & 0xff), blue: F64(code & 0xff) }
}

pub fn Color.mix(self, other: Color, share: F64) -> Color {
  Color {
    red: lerp(@red, other.red, share),
    green: lerp(@green, other.green, share),
    blue: lerp(@blue, other.blue, share),
  }
}

pub fn Color.css(self, opacity: F64 = 1.0) -> Text {
  "rgb({@red.round()} {@green.round()} {@blue.round()} / {opacity.to_fixed(3)})"
}

// The color at a point of a gradient, whose stops are a position and a color's code, in order.
pub fn blend(stops: [(F64, Int)], at: F64) -> Color {
  next = stops.find_where(stop => stop.0 > at) else return hex(stops[stops.size - 1].1)
  if next == 0 { return hex(stops[0].1) }
  (from, to) = (stops[next - 1], stops[next])
  hex(from.1).mix(hex(to.1), (at - from.0) / (to.0 - from.0))
}

pub fn lerp(from: F64, to: F64, share: F64) -> F64 { from + (to - from) * share }

// Rises smoothly from 0 to 1, as a value goes from `start` to `end`.
pub fn ramp(value: F64, start: F64, end: F64) -> F64 {
  share = ((value - start) / (end - start)).clamp(0.0, 1.0)
  share * share * (3.0 - 2.0 * share)
}
