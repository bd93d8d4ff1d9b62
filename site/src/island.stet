// Makes slopes. The same level and seed always give the same one, so a slope can be shared.
// links.tests holds every address to the slope that it has always had.
import math { tau }
import random { Rng }
import ./ground { Ground, Terrain, Vent, columns }
import ./hatching { Slope }
import ./levels { Level }
import ./rules { Rules }
import ./sun
import ./units { Along, Depth, Spot, along_step, depth_step }

// No two vents, or two trees, are closer than this.
pub const spacing = 100
const margin = 40

// One safe spot would keep the rule, but would be no fun to look for.
const fewest_safe_spots = 8

pub const seeds = 10_000
pub type Seed = Int where 0 <= it < seeds

// Which slope it is. It's written as in "2-4821".
pub data Address { level: Level, seed: Seed }

pub fn Address.code(self) -> Text { "{@level.number()}-{@seed}" }

pub fn Address.parse(code: Str) -> Address? {
  (number, some(seed)) = code.cut('-') else return none
  level = try Level.all.first_where(level => "{level.number()}" == number)
  Address { level, seed: try Seed.of(try seed.to_int()) }
}

// The link to a slope names that slope, and no other.
pub proof fn reads_back(address: Address) { claim Address.parse(address.code()) == address }

pub fn slope_at(address: Address) -> Slope {
  claim result.rules == if address.level.number() == 6 { Rules.laying_day } else { :one_egg }

  var rng = random.stream(address.seed, Int(address.level))
  loop {
    slope = Slope.keep(draft_ground(address.level, edit rng), address.level.rules()) else continue
    if slope.safe_spots.size >= fewest_safe_spots { return slope }
  }
}

fn draft_ground(level: Level, edit rng: Rng) -> Ground {
  ash_depths = draft_ash(level, edit rng)
  trees = spaced_places(level.trees, edit rng)
  var vents = List<Vent>()
  for along in spaced_places(level.vents, edit rng) {
    mouth = Spot { along, depth: rng.between(80, 92) }
    vents.push(Vent { mouth, heat: rng.between(level.heat.0, level.heat.1) })
  }

  Ground {
    terrain: Terrain { ash_depths, trees },
    vents,
    sun: rng.between(sun.weakest, sun.strongest),
  }
}

// The rock rolls in a long wave and a short one. It owes nothing to the vents, so it gives none of
// them away.
fn draft_ash(level: Level, edit rng: Rng) -> [Depth; columns] {
  (thinnest, thickest) = level.ash
  long_shift = rng.float() * tau
  short_shift = rng.float() * tau
  var depths: [Depth; columns] = [0; columns]
  for column in 0..columns {
    x = F64(column)
    roll = 0.5 + 0.35 * (x * 0.19 + long_shift).sin() + 0.2 * (x * 0.47 + short_shift).sin()
    steps = (roll * F64((thickest - thinnest) / depth_step)).round().to_int_clamped()
    depths[column] = (thinnest + steps * depth_step).clamp(thinnest, thickest)
  }

  depths
}

// Draws places from the slope less its gaps, and then puts the gaps back between them.
fn spaced_places(count: Int, edit rng: Rng) -> List<Along> {
  room = units.slope_width - 2 * margin - (count - 1) * spacing
  offsets = List.filled_by(count, _ => rng.between(0, room / along_step) * along_step).sorted()
  List.filled_by(count, i => Along(margin + offsets[i] + i * spacing))
}
