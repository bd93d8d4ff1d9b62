// How the page writes its numbers, and what it says about them.
import ./hatching
import ./notebook { Notebook, Span, Verdict, span_of }
import ./sun { Rhythm }
import ./units { Minute, Spot, Tenths }

pub fn number(tenths: Tenths) -> Text {
  sign = if tenths < 0 { "−" } else { "" }
  "{sign}{tenths.abs() / 10}.{tenths.abs() % 10}"
}

pub fn degrees(tenths: Tenths) -> Text { "{number(tenths)}°" }

pub fn change(tenths: Tenths) -> Text {
  if tenths > 0 { "+{degrees(tenths)}" } else { degrees(tenths) }
}

pub fn degrees_between(span: Span) -> Text {
  if span.low == span.high { return degrees(span.low) }
  "{number(span.low)}–{degrees(span.high)}"
}

// In a sentence, a line might break at the dash.
fn degrees_in_prose(span: Span) -> Text {
  if span.low == span.high {
    degrees(span.low)
  } else {
    "{degrees(span.low)} to {degrees(span.high)}"
  }
}

pub fn hatching_range() -> Text { "{hatching.lowest / 10}–{hatching.highest / 10} °C" }

pub fn clock(minute: Minute) -> Text { "{(minute / 60).zero_pad(2)}:{(minute % 60).zero_pad(2)}" }

pub fn meters(along: Int) -> Text { "{number(along / 10)} m" }

pub fn place(spot: Spot) -> Text { "{meters(spot.along)} along, {spot.depth} cm down" }

pub fn sun_at(days: [Rhythm]) -> Text {
  swing = span_of(days.map(day => Int(day.swing))) else panic("some sun is always possible")
  "The sun's warmth peaks here at {clock(days[0].peak)}, and swings the ash by {degrees_in_prose(swing)} either way."
}

// What the player knows about a spot, which may include a reading at this very hour.
pub fn finding(notebook: Notebook, spot: Spot, hour: Int) -> Text {
  steady = notebook.steady_heat(spot) else return "You haven't probed this spot."
  heat = "The steady heat here is {degrees_in_prose(steady)}. {judgment(notebook.verdict(spot))}"
  match notebook.readings.first_where(reading => reading.spot == spot and reading.hour == hour) {
    some(reading) => "You felt {degrees(reading.felt)} at {clock(reading.hour * 60)}. {heat}"
    none => heat
  }
}

table judgment(verdict: Verdict) -> Str {
  :untested   => ""
  :safe       => "An egg would be safe all day."
  :doubtful   => "It may be safe, depending on how strong the sun is."
  :cold       => "That's too cold for an egg."
  :hot        => "That's too hot for an egg."
  :changeable => "It leaves the hatching range for some of the day."
}
