// Lays out a chart of one spot's day. Positions are percentages from its top left corner.
import ./hatching
import ./notebook { Span }
import ./rules { Rules }
import ./sun { Rhythm }
import ./units { Minute, Tenths, minutes_per_day }

const minutes_per_point = 20

// `days` are all that the spot's day might be, and `band` is the room that an egg has.
pub type Chart { days: List<Rhythm>, pub readonly band: Span, pub readonly reach: Span }

pub fn Chart.of_temperatures(days: [Rhythm]) -> Chart {
  around(days, Span { low: hatching.lowest, high: hatching.highest })
}

// For a spot whose steady heat is unknown, the band is as wide as the hatching range.
pub fn Chart.of_sun_alone(days: [Rhythm]) -> Chart {
  half = (hatching.highest - hatching.lowest) / 2
  around(days, Span { low: -half, high: half })
}

fn around(days: [Rhythm], band: Span) -> Chart {
  low = min(days.map(day => day.coolest()).min() else band.low, band.low)
  high = max(days.map(day => day.warmest()).max() else band.high, band.high)
  Chart { days, band, reach: Span { low, high } }
}

// The share of the width that this many minutes take.
pub fn width(minutes: Int) -> F64 { 100.0 * F64(minutes) / F64(minutes_per_day) }

// The day starts on the left, at the rules' first hour.
pub fn x(minute: Minute, rules: Rules) -> F64 { width(rules.minutes_before(minute)) }

pub fn Chart.y(self, temperature: Tenths) -> F64 { @fine_y(F64(temperature)) }

fn Chart.fine_y(self, temperature: F64) -> F64 {
  90.0 - 80.0 * (temperature - F64(@reach.low)) / F64(@reach.high - @reach.low)
}

// The highest and lowest points of the days. They aren't rounded to tenths, which would show as
// steps.
fn Chart.edges_at(self, minute: Minute) -> (F64, F64) {
  var top = 100.0, bottom = 0.0
  for day in @days {
    y = @fine_y(F64(day.steady) + F64(day.swing * sun.wave(day.peak, minute)) / 1000.0)
    top = min(top, y)
    bottom = max(bottom, y)
  }

  (top, bottom)
}

// The outline of all the days, out along the warmest and back along the coolest, for an SVG.
pub fn Chart.outline(self, rules: Rules) -> Text {
  var out = List<Text>(), back = List<Text>()
  for minutes in 0..=minutes_per_day by minutes_per_point {
    (top, bottom) = @edges_at(rules.minute_at(minutes % minutes_per_day))
    out.push("{width(minutes).to_fixed(1)},{top.to_fixed(1)}")
    back.push("{width(minutes).to_fixed(1)},{bottom.to_fixed(1)}")
  }

  (out + back.reversed()).join(" ")
}

// The temperatures to label: the band's edges, and the extremes if there's room for them.
pub fn Chart.ticks(self) -> List<Tenths> {
  least_gap = 13.0
  var ticks = List<Tenths>()
  for tick in [@band.low, @band.high, @reach.low, @reach.high] {
    if ticks.all(other => (@y(other) - @y(tick)).abs() >= least_gap) { ticks.push(tick) }
  }

  ticks.sorted()
}
