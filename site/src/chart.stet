// Lays out a chart of one spot's day. Positions are percentages from its top left corner.
import ./hatching
import ./notebook { Span, span_of }
import ./sun { Rhythm }
import ./units { Minute, Tenths, minutes_per_day }

const minutes_per_point = 20

// `days` are all that the spot's day might be, and `band` is the room that an egg has.
pub type Chart { days: List<Rhythm>, pub readonly band: Span, pub readonly reach: Span }

pub fn Chart.of_temperatures(days: [Rhythm]) -> Chart {
  around(days, Span { low: hatching.lowest, high: hatching.highest })
}

// For a spot whose steady heat is unknown, the band is as wide as the hatching range.
pub fn Chart.of_sun_alone(days: [Rhythm]) -> Chart {
  half = (hatching.highest - hatching.lowest) / 2
  around(days, Span { low: -half, high: half })
}

fn around(days: [Rhythm], band: Span) -> Chart {
  low = min(days.map(day => day.coolest()).min() else band.low, band.low)
  high = max(days.map(day => day.warmest()).max() else band.high, band.high)
  Chart { days, band, reach: Span { low, high } }
}

pub fn x(minute: Int) -> F64 { 100.0 * F64(minute) / F64(minutes_per_day) }

pub fn Chart.y(self, temperature: Tenths) -> F64 {
  90.0 - 80.0 * F64(temperature - @reach.low) / F64(@reach.high - @reach.low)
}

pub fn Chart.span_at(self, minute: Minute) -> Span {
  span_of(@days.map(day => day.at(minute))) else panic("a chart has at least one day")
}

// The outline of all the days, out along the warmest and back along the coolest, for an SVG.
pub fn Chart.outline(self) -> Text {
  var out = List<Text>(), back = List<Text>()
  for minute in 0..=minutes_per_day by minutes_per_point {
    span = @span_at(minute % minutes_per_day)
    out.push("{x(minute).to_fixed(1)},{@y(span.high).to_fixed(1)}")
    back.push("{x(minute).to_fixed(1)},{@y(span.low).to_fixed(1)}")
  }

  (out + back.reversed()).join(" ")
}

// The temperatures to label: the band's edges, and the extremes if there's room for them.
pub fn Chart.ticks(self) -> List<Tenths> {
  least_gap = 13.0
  var ticks = List<Tenths>()
  for tick in [@band.low, @band.high, @reach.low, @reach.high] {
    if ticks.all(other => (@y(other) - @y(tick)).abs() >= least_gap) { ticks.push(tick) }
  }

  ticks.sorted()
}
