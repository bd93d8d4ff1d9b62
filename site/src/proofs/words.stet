// What's said of a spot agrees with its ending, and with what the player can still do.
part of words

import ../game { Game }
import ../hatching
import ../notebook { Notebook }
import ../score { Egg }
import ../units { Hour }

// The panel and the question give the same low and high, at any hour. They're those of an egg that
// lies there at the end of any game on that ground.
pub proof fn agrees_with_the_ending(game: Game, spot: Spot, hour: Hour, ended: Game, egg: Egg) {
  require score.outcome(ended) is some(outcome) and outcome.eggs.has(egg)
  require ended.ground() == game.ground() and egg.nest == spot
  require Notebook.of(game).extremes(spot) is not none

  spec day = Span { low: egg.day.coolest(), high: egg.day.warmest() }
  spec told =
    "Over a day it runs from {degrees(day.low)} to {degrees(day.high)}. That's {margin(day)}."
  claim finding(game, spot, hour).ends_with(told)
  claim before_burying(game, spot).contains(told)

  notebook.shows_the_real_extremes(game, spot)
  prove egg.day == game.ground().rhythm(spot)
  prove Notebook.of(game).extremes(spot) == day
  prove Notebook.of(game).verdict(spot) != :untested
  spec known = prospects(game, spot)
  prove known == "{judgment(Notebook.of(game).verdict(spot))} {told}"
  prove finding(game, spot, hour).ends_with(known)
  prove before_burying(game, spot).starts_with(known)
}

// While a spot's low and high are unknown, a player is sent to measure the sun just when there's a
// reading and an hour to do it with. Running out of either changes that one sentence.
pub proof fn advises_only_what_can_be_done(game: Game, spot: Spot, hour: Hour) {
  require Notebook.of(game).verdict(spot) != :untested and Notebook.of(game).extremes(spot) is none

  spec is_possible = not game.is_over()
    and game.readings.size < game.allowance
    and any later: Hour { not game.has_passed(later) }
  spec advice = if is_possible {
    "Measure the sun to learn its low and high."
  } else {
    "Your readings leave its low and high unknown."
  }

  spec told = "{judgment(Notebook.of(game).verdict(spot))} {advice}"
  claim finding(game, spot, hour).ends_with(told)
  claim before_burying(game, spot).starts_with(told)

  prove prospects(game, spot) == told
}

// Nobody is told of room to spare in a spot that would kill an egg, or of a miss in a safe one.
pub proof fn spares_only_safe_spots(game: Game, spot: Spot, day: Span) {
  require Notebook.of(game).extremes(spot) == day
  claim margin(day).ends_with("to spare") == hatching.is_safe_all_day(game.ground(), spot)

  notebook.shows_the_real_extremes(game, spot)
}
