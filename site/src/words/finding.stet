// What's known of one spot, as the panel tells it and as the question before burying does.
part of words

import ../game { Game }
import ../notebook { Notebook, Verdict }
import ../units { Hour }

// What the player knows about a spot, which may include a reading at this very hour.
pub fn finding(game: Game, spot: Spot, hour: Hour) -> Text {
  notebook = Notebook.of(game)
  steady = notebook.steady_heat(spot) else return judgment(:untested)
  heat = "The steady heat here is {degrees_in_prose(steady)}. {prospects(game, spot)}"
  felt = notebook.felt(spot, hour) else return heat
  "You felt {degrees(felt)} at {clock(hour * 60)}. {heat}"
}

pub fn before_burying(game: Game, spot: Spot) -> Text {
  var told = prospects(game, spot)
  unflagged = game.vent_count() - game.flags.size
  if unflagged > 0 {
    told.add(" You still have {unflagged.with_noun("vent", "vents")} to flag.")
  }

  if game.rules() == :laying_day { told.add(" {which_egg(game)}") }
  told
}

fn which_egg(game: Game) -> Text {
  if game.eggs_left() == 1 { return "This is your last egg, and it ends the game." }
  "This is egg {game.nests.size + 1} of {game.rules().eggs}, and it can't be moved."
}

// What the readings prove of an egg's day in a spot.
fn prospects(game: Game, spot: Spot) -> Text {
  notebook = Notebook.of(game)
  verdict = notebook.verdict(spot)
  if verdict == :untested { return judgment(verdict) }
  day = notebook.extremes(spot) else return "{judgment(verdict)} {unfixed(game.can_probe())}"
  "{judgment(verdict)} Over a day it runs from {degrees(day.low)} to {degrees(day.high)}. That's {margin(day)}."
}

table judgment(verdict: Verdict) -> Str {
  :untested     => "You haven't probed this spot."
  :safe         => "An egg would be safe all day."
  :doubtful     => "It may be safe, depending on how strong the sun is."
  :hot_and_cold => "It gets both too hot and too cold for an egg."
  :cold         => "This spot is too cold for an egg."
  :hot          => "This spot is too hot for an egg."
  :changeable   => "It leaves the hatching range for some of the day."
}

table unfixed(can_probe: Bool) -> Str {
  true  => "Measure the sun to learn its low and high."
  false => "Your readings leave its low and high unknown."
}

// How a day's low and high stand against the hatching range.
fn margin(day: Span) -> Text {
  spec spare = min(day.low - 320, 350 - day.high)
  claim if spare > 0 { result == "{degrees(spare)} to spare" }
  claim if spare == 0 { result == "nothing to spare" }
  claim if day.low < 320 and day.high <= 350 { result == "{degrees(320 - day.low)} too cold" }
  claim if day.low >= 320 and day.high > 350 { result == "{degrees(day.high - 350)} too hot" }
  claim if day.low < 320 and day.high > 350 {
    result == "{degrees(320 - day.low)} too cold and {degrees(day.high - 350)} too hot"
  }

  (below, above) = (hatching.lowest - day.low, day.high - hatching.highest)
  match hatching.fate_between(day.low, day.high) {
    :hatched if below == 0 or above == 0 => "nothing to spare"
    :hatched => "{degrees(min(-below, -above))} to spare"
    :too_cold => "{degrees(below)} too cold"
    :too_hot => "{degrees(above)} too hot"
    :too_changeable => "{degrees(below)} too cold and {degrees(above)} too hot"
  }
}
