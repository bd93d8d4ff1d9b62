// How the page writes its numbers, and what it says about them.
import ./game { Game }
import ./hatching { Fate }
import ./notebook { Notebook, Span, Verdict, span_of }
import ./rules { Rules, nest_spacing }
import ./score { Egg, Outcome }
import ./sun { Rhythm, Strength }
import ./units { Hour, Minute, Spot, Tenths }

pub fn number(tenths: Tenths) -> Text {
  sign = if tenths < 0 { "−" } else { "" }
  "{sign}{tenths.abs() / 10}.{tenths.abs() % 10}"
}

pub fn degrees(tenths: Tenths) -> Text { "{number(tenths)}°" }

pub fn change(tenths: Tenths) -> Text {
  if tenths > 0 { "+{degrees(tenths)}" } else { degrees(tenths) }
}

pub fn degrees_between(span: Span) -> Text {
  if span.low == span.high { return degrees(span.low) }
  "{number(span.low)}–{degrees(span.high)}"
}

// In a sentence, a line might break at the dash.
fn degrees_in_prose(span: Span) -> Text {
  if span.low == span.high {
    degrees(span.low)
  } else {
    "{degrees(span.low)} to {degrees(span.high)}"
  }
}

pub fn hatching_range() -> Text { "{hatching.lowest / 10}–{hatching.highest / 10} °C" }

pub fn goal(rules: Rules) -> Text {
  match rules {
    :one_egg => "Find ash that stays at {hatching_range()} all day, and bury your egg there."
    :laying_day => "You have one day to find three nests that stay at {hatching_range()}."
  }
}

pub fn clock(minute: Minute) -> Text { "{(minute / 60).zero_pad(2)}:{(minute % 60).zero_pad(2)}" }

pub fn meters(along: Int) -> Text { "{number(along / 10)} m" }

pub fn place(spot: Spot) -> Text { "{meters(spot.along)} along, {spot.depth} cm down" }

pub fn sun_at(days: [Rhythm]) -> Text {
  swing = span_of(days.map(day => Int(day.swing))) else panic("some sun is always possible")
  "The sun's warmth peaks here at {clock(days[0].peak)}, and swings the ash by {degrees_in_prose(swing)} either way."
}

pub fn sun_strength(possible: [Strength]) -> Text {
  (weakest, strongest) = (possible[0], possible[possible.size - 1])
  degrees_either_way = if weakest == strongest { "{weakest}" } else { "{weakest}–{strongest}" }
  "Sun at the surface: ±{degrees_either_way}°"
}

// What the player knows about a spot, which may include a reading at this very hour.
pub fn finding(game: Game, spot: Spot, hour: Hour) -> Text {
  notebook = Notebook.of(game)
  steady = notebook.steady_heat(spot) else return judgment(:untested)
  heat = "The steady heat here is {degrees_in_prose(steady)}. {prospects(game, spot)}"
  felt = notebook.felt(spot, hour) else return heat
  "You felt {degrees(felt)} at {clock(hour * 60)}. {heat}"
}

// What the readings prove of an egg's day in a spot.
fn prospects(game: Game, spot: Spot) -> Text {
  notebook = Notebook.of(game)
  verdict = notebook.verdict(spot)
  if verdict == :untested { return judgment(verdict) }
  day = notebook.extremes(spot) else return "{judgment(verdict)} {unfixed(game.can_probe())}"
  "{judgment(verdict)} Over a day it runs from {degrees(day.low)} to {degrees(day.high)}. That's {margin(day)}."
}

table unfixed(can_probe: Bool) -> Str {
  true  => "Measure the sun to learn its low and high."
  false => "Your readings leave its low and high unknown."
}

// How a day's low and high stand against the hatching range.
fn margin(day: Span) -> Text {
  spec spare = min(day.low - 320, 350 - day.high)
  claim if spare > 0 { result == "{degrees(spare)} to spare" }
  claim if spare == 0 { result == "nothing to spare" }
  claim if day.low < 320 and day.high <= 350 { result == "{degrees(320 - day.low)} too cold" }
  claim if day.low >= 320 and day.high > 350 { result == "{degrees(day.high - 350)} too hot" }
  claim if day.low < 320 and day.high > 350 {
    result == "{degrees(320 - day.low)} too cold and {degrees(day.high - 350)} too hot"
  }

  (below, above) = (hatching.lowest - day.low, day.high - hatching.highest)
  match hatching.fate_between(day.low, day.high) {
    :hatched if below == 0 or above == 0 => "nothing to spare"
    :hatched => "{degrees(min(-below, -above))} to spare"
    :too_cold => "{degrees(below)} too cold"
    :too_hot => "{degrees(above)} too hot"
    :too_changeable => "{degrees(below)} too cold and {degrees(above)} too hot"
  }
}

// The panel and the question give the same low and high, at any hour. They're those of an egg that
// lies there at the end of any game on that ground.
pub proof fn agrees_with_the_ending(game: Game, spot: Spot, hour: Hour, ended: Game, egg: Egg) {
  require score.outcome(ended) is some(outcome) and outcome.eggs.has(egg)
  require ended.ground() == game.ground() and egg.nest == spot
  require Notebook.of(game).extremes(spot) is not none

  spec day = Span { low: egg.day.coolest(), high: egg.day.warmest() }
  spec told =
    "Over a day it runs from {degrees(day.low)} to {degrees(day.high)}. That's {margin(day)}."
  claim finding(game, spot, hour).ends_with(told)
  claim before_burying(game, spot).contains(told)

  notebook.shows_the_real_extremes(game, spot)
  prove egg.day == game.ground().rhythm(spot)
  prove Notebook.of(game).extremes(spot) == day
  prove Notebook.of(game).verdict(spot) != :untested
  spec known = prospects(game, spot)
  prove known == "{judgment(Notebook.of(game).verdict(spot))} {told}"
  prove finding(game, spot, hour).ends_with(known)
  prove before_burying(game, spot).starts_with(known)
}

// While a spot's low and high are unknown, a player is sent to measure the sun just when there's a
// reading and an hour to do it with. Running out of either changes that one sentence.
pub proof fn advises_only_what_can_be_done(game: Game, spot: Spot, hour: Hour) {
  require Notebook.of(game).verdict(spot) != :untested and Notebook.of(game).extremes(spot) is none

  spec is_possible = not game.is_over()
    and game.readings.size < game.allowance
    and any later: Hour { not game.has_passed(later) }
  spec advice = if is_possible {
    "Measure the sun to learn its low and high."
  } else {
    "Your readings leave its low and high unknown."
  }

  spec told = "{judgment(Notebook.of(game).verdict(spot))} {advice}"
  claim finding(game, spot, hour).ends_with(told)
  claim before_burying(game, spot).starts_with(told)

  prove prospects(game, spot) == told
}

// Nobody is told of room to spare in a spot that would kill an egg, or of a miss in a safe one.
pub proof fn spares_only_safe_spots(game: Game, spot: Spot, day: Span) {
  require Notebook.of(game).extremes(spot) == day
  claim margin(day).ends_with("to spare") == hatching.is_safe_all_day(game.ground(), spot)

  notebook.shows_the_real_extremes(game, spot)
}

table judgment(verdict: Verdict) -> Str {
  :untested     => "You haven't probed this spot."
  :safe         => "An egg would be safe all day."
  :doubtful     => "It may be safe, depending on how strong the sun is."
  :hot_and_cold => "It gets both too hot and too cold for an egg."
  :cold         => "This spot is too cold for an egg."
  :hot          => "This spot is too hot for an egg."
  :changeable   => "It leaves the hatching range for some of the day."
}

pub fn readings_left(count: Int) -> Text { "{count.with_noun("reading", "readings")} left" }

pub fn new_record(left: Int, beaten: Int?) -> Text {
  most = beaten else return "Your first record: {readings_left(left)}."
  "A new record: {readings_left(left)}. It was {most}."
}

pub fn time(game: Game) -> Text {
  now = game.time() else return "The day is over"
  "It's {clock(now * 60)}"
}

pub fn hours_gone(game: Game) -> Text {
  first = clock(game.rules().first_hour * 60)
  match game.readings.last() {
    none => "No hour is gone"
    some(_) if game.hours_gone() == 1 => "{first} is gone"
    some(newest) => "{first} to {clock(newest.hour * 60)} are gone"
  }
}

// Why a probe at this hour is refused, if it's too late for one.
pub fn too_late(game: Game, hour: Hour) -> Text? {
  if not game.has_passed(hour) { return none }
  if game.time() is none {
    return "The day is over. You can still place flags and eggs."
  }

  "{clock(hour * 60)} has passed, so you can look but not probe. {time(game)}."
}

pub fn before_waiting(game: Game, hour: Hour) -> Text {
  hours = game.rules().hours_after(hour)
  readings = (game.readings_left() - 1).with_noun("reading", "readings")
  if hours == 0 {
    return "That probe would end the day, with {readings} unused."
  }

  "After that probe you'd have {readings}, and only {hours.with_noun("hour", "hours")} to probe in."
}

pub fn flagged(game: Game) -> Text {
  "{game.flags.size} of {game.vent_count().with_noun("vent", "vents")} flagged"
}

pub const shoulder_warning = "A vent near a stronger one may show only as a shoulder, with no peak of its own. Vents are at least 1 m apart."

pub fn before_burying(game: Game, spot: Spot) -> Text {
  known = prospects(game, spot)
  unflagged = game.vent_count() - game.flags.size
  if unflagged == 0 { return "{known}{which_egg(game)}" }
  "{known} You still have {unflagged.with_noun("vent", "vents")} to flag.{which_egg(game)}"
}

fn which_egg(game: Game) -> Text {
  if game.rules() == :one_egg { return "" }
  if game.eggs_left() == 1 { return " This is your last egg, and it ends the game." }
  " This is egg {game.nests.size + 1} of {game.rules().eggs}, and it can't be moved."
}

// Why the next egg can't go in a spot, if it can't.
pub fn no_room(game: Game, spot: Spot) -> Text? {
  match try game.obstacle(spot) {
    :too_deep =>
      "Too deep for an egg. A chick can't dig out from below {game.rules().deepest_nest} cm."
    :too_near(nest) if nest == spot =>
      "An egg lies here. The next has to be at least {nest_spacing} cm along the slope from it."
    :too_near(nest) => "Too near the egg at {meters(nest.along)}. Eggs have to be at least {nest_spacing} cm apart along the slope."
  }
}

pub fn picture(game: Game, aim: Spot) -> Text {
  eggs = if game.is_over() { [] } else { game.nests.map(nest => " An egg lies {place(nest)}.") }
  "The slope, cut open. Your aim is {place(aim)}.{eggs.join("")}"
}

pub table comfort(fate: Fate) -> Str {
  :too_cold => "Too cold"
  :too_hot  => "Too hot"
  else      => "Just right"
}

pub table headline(fate: Fate) -> Str {
  :hatched        => "It hatched!"
  :too_cold       => "The egg went cold"
  :too_hot        => "The egg overheated"
  :too_changeable => "Too hot, then too cold"
}

pub table clutch_headline(hatched: Int) -> Str {
  0    => "No egg hatched"
  1    => "One egg hatched"
  2    => "Two eggs hatched"
  else => "All three hatched!"
}

pub table fate_name(fate: Fate) -> Str {
  :hatched        => "Hatched"
  :too_cold       => "Too cold"
  :too_hot        => "Too hot"
  :too_changeable => "Hot and cold"
}

pub fn extremes(day: Rhythm) -> Text {
  degrees_between(Span { low: day.coolest(), high: day.warmest() })
}

pub fn story(egg: Egg) -> Text {
  day = egg.day
  low = "{degrees(day.coolest())} at {clock(sun.opposite(day.peak))}"
  high = "{degrees(day.warmest())} at {clock(day.peak)}"
  match egg.fate {
    :hatched => "The nest stayed between {degrees(day.coolest())} and {degrees(day.warmest())}. The chick dug up through {egg.nest.depth} cm of ash, ready to fly."
    :too_cold => "Each day the nest fell to {low}. {lesson(day)}"
    :too_hot => "Each day the nest rose to {high}. {lesson(day)}"
    :too_changeable => "Each day the nest rose to {high}, and fell to {low}. {lesson(day)}"
  }
}

fn lesson(day: Rhythm) -> Text {
  if 2 * day.swing > hatching.highest - hatching.lowest {
    return "The sun reaches too strongly here for any egg."
  }

  need = if day.coolest() < hatching.lowest { "more" } else { "less" }
  "It needed {need} heat from the vents."
}

pub fn hatching_detail(egg: Egg) -> Text {
  "Steady heat {degrees(egg.day.steady)}, and the sun ±{degrees(egg.day.swing)}"
}

pub fn vents_detail(outcome: Outcome) -> Text {
  "{outcome.vents_found} of {outcome.vents} flagged to within {score.flag_tolerance} cm"
}

pub fn climb_detail(outcome: Outcome) -> Text {
  egg = outcome.eggs[0]
  yours = if egg.is_hatched() { "lay at {egg.nest.depth} cm" } else { "didn't hatch" }
  "Hatch at {outcome.shallowest_safe + score.depth_tolerance} cm or less. Yours {yours}."
}
