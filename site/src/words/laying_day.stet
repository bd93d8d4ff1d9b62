// Laying Day's clock, and then its reasons for refusing a probe or an egg.
part of words

import ../game { Game }
import ../rules { nest_spacing }
import ../units { Hour }

pub fn time(game: Game) -> Text {
  now = game.time() else return "The day is over"
  "It's {clock(now * 60)}"
}

pub fn hours_gone(game: Game) -> Text {
  first = clock(game.rules().first_hour * 60)
  match game.readings.last() {
    none => "No hour is gone"
    some(_) if game.hours_gone() == 1 => "{first} is gone"
    some(newest) => "{first} to {clock(newest.hour * 60)} are gone"
  }
}

pub fn before_waiting(game: Game, hour: Hour) -> Text {
  hours = game.rules().hours_after(hour)
  readings = (game.readings_left() - 1).with_noun("reading", "readings")
  if hours == 0 {
    return "That probe would end the day, with {readings} unused."
  }

  "After that probe you'd have {readings}, and only {hours.with_noun("hour", "hours")} to probe in."
}

// Why a probe at this hour is refused, if it's too late for one.
pub fn too_late(game: Game, hour: Hour) -> Text? {
  if not game.has_passed(hour) { return none }
  if game.time() is none {
    return "The day is over. You can still place flags and eggs."
  }

  "{clock(hour * 60)} has passed, so you can look but not probe. {time(game)}."
}

// Why the next egg can't go in a spot, if it can't.
pub fn no_room(game: Game, spot: Spot) -> Text? {
  match try game.obstacle(spot) {
    :too_deep =>
      "Too deep for an egg. A chick can't dig out from below {game.rules().deepest_nest} cm."
    :too_near(nest) if nest == spot =>
      "An egg lies here. The next has to be at least {nest_spacing} cm along the slope from it."
    :too_near(nest) => "Too near the egg at {meters(nest.along)}. Eggs have to be at least {nest_spacing} cm apart along the slope."
  }
}
