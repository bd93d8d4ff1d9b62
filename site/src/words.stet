// How the page writes its numbers. What it says about them is in the parts.
import ./hatching
import ./notebook { Span }
import ./units { Minute, Spot, Tenths }

part words/search
part words/finding
part words/laying_day
part words/ending
part proofs/words

pub fn number(tenths: Tenths) -> Text {
  sign = if tenths < 0 { "−" } else { "" }
  "{sign}{tenths.abs() / 10}.{tenths.abs() % 10}"
}

pub fn degrees(tenths: Tenths) -> Text { "{number(tenths)}°" }

pub fn change(tenths: Tenths) -> Text {
  if tenths > 0 { "+{degrees(tenths)}" } else { degrees(tenths) }
}

pub fn degrees_between(span: Span) -> Text {
  if span.low == span.high { return degrees(span.low) }
  "{number(span.low)}–{degrees(span.high)}"
}

// In a sentence, a line might break at the dash.
fn degrees_in_prose(span: Span) -> Text {
  if span.low == span.high {
    degrees(span.low)
  } else {
    "{degrees(span.low)} to {degrees(span.high)}"
  }
}

pub fn hatching_range() -> Text { "{hatching.lowest / 10}–{hatching.highest / 10} °C" }

pub fn clock(minute: Minute) -> Text { "{(minute / 60).zero_pad(2)}:{(minute % 60).zero_pad(2)}" }

pub fn meters(along: Int) -> Text { "{number(along / 10)} m" }

pub fn place(spot: Spot) -> Text { "{meters(spot.along)} along, {spot.depth} cm down" }
