// How the eggs do in the time-lapse, how it all went, and then the feathers and the record.
part of words

import ../hatching { Fate }
import ../score { Egg, Outcome }
import ../sun { Rhythm }

pub table comfort(fate: Fate) -> Str {
  :too_cold => "Too cold"
  :too_hot  => "Too hot"
  else      => "Just right"
}

pub table headline(fate: Fate) -> Str {
  :hatched        => "It hatched!"
  :too_cold       => "The egg went cold"
  :too_hot        => "The egg overheated"
  :too_changeable => "Too hot, then too cold"
}

pub table clutch_headline(hatched: Int) -> Str {
  0    => "No egg hatched"
  1    => "One egg hatched"
  2    => "Two eggs hatched"
  else => "All three hatched!"
}

pub table fate_name(fate: Fate) -> Str {
  :hatched        => "Hatched"
  :too_cold       => "Too cold"
  :too_hot        => "Too hot"
  :too_changeable => "Hot and cold"
}

pub fn extremes(day: Rhythm) -> Text {
  degrees_between(Span { low: day.coolest(), high: day.warmest() })
}

pub fn story(egg: Egg) -> Text {
  day = egg.day
  low = "{degrees(day.coolest())} at {clock(sun.opposite(day.peak))}"
  high = "{degrees(day.warmest())} at {clock(day.peak)}"
  match egg.fate {
    :hatched => "The nest stayed between {degrees(day.coolest())} and {degrees(day.warmest())}. The chick dug up through {egg.nest.depth} cm of ash, ready to fly."
    :too_cold => "Each day the nest fell to {low}. {lesson(day)}"
    :too_hot => "Each day the nest rose to {high}. {lesson(day)}"
    :too_changeable => "Each day the nest rose to {high}, and fell to {low}. {lesson(day)}"
  }
}

fn lesson(day: Rhythm) -> Text {
  if 2 * day.swing > hatching.highest - hatching.lowest {
    return "The sun reaches too strongly here for any egg."
  }

  need = if day.coolest() < hatching.lowest { "more" } else { "less" }
  "It needed {need} heat from the vents."
}

pub fn hatching_detail(egg: Egg) -> Text {
  "Steady heat {degrees(egg.day.steady)}, and the sun ±{degrees(egg.day.swing)}"
}

pub fn vents_detail(outcome: Outcome) -> Text {
  "{outcome.vents_found} of {outcome.vents} flagged to within {score.flag_tolerance} cm"
}

pub fn climb_detail(outcome: Outcome) -> Text {
  egg = outcome.eggs[0]
  yours = if egg.is_hatched() { "lay at {egg.nest.depth} cm" } else { "didn't hatch" }
  "Hatch at {outcome.shallowest_safe + score.depth_tolerance} cm or less. Yours {yours}."
}

pub fn new_record(left: Int, beaten: Int?) -> Text {
  most = beaten else return "Your first record: {readings_left(left)}."
  "A new record: {readings_left(left)}. It was {most}."
}
