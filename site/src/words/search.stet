// The goal, the sun and the search so far.
part of words

import ../game { Game }
import ../notebook { span_of }
import ../rules { Rules }
import ../sun { Rhythm, Strength }

pub fn goal(rules: Rules) -> Text {
  match rules {
    :one_egg => "Find ash that stays at {hatching_range()} all day, and bury your egg there."
    :laying_day => "You have one day to find three nests that stay at {hatching_range()}."
  }
}

pub fn sun_at(days: [Rhythm]) -> Text {
  swing = span_of(days.map(day => Int(day.swing))) else panic("some sun is always possible")
  "The sun's warmth peaks here at {clock(days[0].peak)}, and swings the ash by {degrees_in_prose(swing)} either way."
}

pub fn sun_strength(possible: [Strength]) -> Text {
  (weakest, strongest) = (possible[0], possible[possible.size - 1])
  degrees_either_way = if weakest == strongest { "{weakest}" } else { "{weakest}–{strongest}" }
  "Sun at the surface: ±{degrees_either_way}°"
}

pub fn readings_left(count: Int) -> Text { "{count.with_noun("reading", "readings")} left" }

pub fn flagged(game: Game) -> Text {
  "{game.flags.size} of {game.vent_count().with_noun("vent", "vents")} flagged"
}

pub const shoulder_warning = "A vent near a stronger one may show only as a shoulder, with no peak of its own. Vents are at least 1 m apart."

pub fn picture(game: Game, aim: Spot) -> Text {
  eggs = if game.is_over() { [] } else { game.nests.map(nest => " An egg lies {place(nest)}.") }
  "The slope, cut open. Your aim is {place(aim)}.{eggs.join("")}"
}
