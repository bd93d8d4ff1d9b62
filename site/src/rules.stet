// The two ways to play: the order of their hours, and where they let an egg lie. None of it depends
// on the hidden heat.
import ./units { Depth, Hour, Minute, Spot, deepest_ground }

// Eggs are at least this many centimeters apart along the slope, whatever their depths.
pub const nest_spacing = 50

pub table Rules | eggs: Int | deepest_nest: Depth | has_clock: Bool | first_hour: Hour {
  one_egg       | 1         | deepest_ground      | false           | 0
  laying_day    | 3         | 40                  | true            | 6
}

// How many hours of the day come before this one.
pub fn Rules.hours_before(self, hour: Hour) -> Hour {
  claim if self == :laying_day {
    result == if hour >= 6 { hour - 6 } else { hour + 18 }
  }

  (hour - @first_hour).floor_mod(24)
}

// How many hours of the day come after this one.
pub fn Rules.hours_after(self, hour: Hour) -> Hour { 23 - @hours_before(hour) }

// The hour that has this many before it.
pub fn Rules.hour_at(self, before: Hour) -> Hour {
  claim @hours_before(result) == before

  (@first_hour + before) % 24
}

pub fn Rules.last_hour(self) -> Hour {
  claim result == if self == :laying_day { 5 } else { 23 }

  @hour_at(23)
}

// These two are `hours_before` and `hour_at` to the minute, for the chart.
pub fn Rules.minutes_before(self, minute: Minute) -> Minute {
  @hours_before(minute / 60) * 60 + minute % 60
}

pub fn Rules.minute_at(self, before: Minute) -> Minute {
  claim @minutes_before(result) == before

  @hour_at(before / 60) * 60 + before % 60
}

// The hours since the midnight before the day began, so that 02:00 next morning is 26.
pub fn Rules.unwrapped(self, hour: Hour) -> Int { @first_hour + @hours_before(hour) }

// This is the rule as README.md gives it, for the nests of one game, whether or not it's over.
pub spec fn are_allowed(rules: Rules, nests: [Spot]) -> Bool {
  match rules {
    :one_egg => nests.size <= 1
    :laying_day => nests.size <= 3
      and (every nest in nests { nest.depth <= 40 })
      and every later in 0..nests.size {
        every earlier in 0..later { (nests[earlier].along - nests[later].along).abs() >= 50 }
      }
  }
}

pub type Obstacle = too_deep | too_near(Spot)

// What keeps the next egg from a spot, given the nests so far.
pub fn Rules.obstacle(self, nests: [Spot], spot: Spot) -> Obstacle? {
  claim match result {
    some(:too_deep) => self == :laying_day and spot.depth > 40
    some(:too_near(nest)) => nests.has(nest) and (nest.along - spot.along).abs() < 50
    none => (self == :one_egg or spot.depth <= 40)
      and every nest in nests { (nest.along - spot.along).abs() >= 50 }
  }

  if spot.depth > @deepest_nest { return Obstacle.too_deep }
  Obstacle.too_near(try nests.first_where(nest => not are_apart(nest, spot)))
}

fn are_apart(a: Spot, b: Spot) -> Bool { (a.along - b.along).abs() >= nest_spacing }

// A nest for every egg, from among these spots.
pub fn Rules.choose_nests(self, spots: [Spot]) -> List<Spot>? {
  claim if result is some(nests) {
    nests.size == @eggs and are_allowed(self, nests) and every nest in nests { spots.has(nest) }
  }

  claim (result is not none) == have_room(self, spots)

  if self == :one_egg { return [try spots.first()] }

  // The two that are farthest apart leave the most room for a third.
  shallow = spots.filter(spot => spot.depth <= @deepest_nest)
  first = try shallow.min_by(spot => spot.along)
  last = try shallow.max_by(spot => spot.along)
  [first, try shallow.first_where(spot => are_apart(first, spot) and are_apart(spot, last)), last]
}

pub spec fn have_room(rules: Rules, spots: [Spot]) -> Bool {
  match rules {
    :one_egg => not spots.is_empty()
    :laying_day => any a in spots {
      any b in spots {
        any c in spots {
          a.depth <= 40
            and b.depth <= 40
            and c.depth <= 40
            and a.along + 50 <= b.along
            and b.along + 50 <= c.along
        }
      }
    }
  }
}
