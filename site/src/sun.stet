// The sun's daily wave, which reaches deeper ash later and weaker.
import ./units { Depth, Minute, Tenths, deepest_ground, minutes_per_day }

pub const weakest = 8
pub const strongest = 20

// How many degrees the sun swings open ground either way, at the surface.
pub type Strength = Int where weakest <= it <= strongest
pub type Thousandths = Int where 0 <= it <= 1000
pub type Swing = Int where 0 <= it <= strongest * 10

const half_day = 720
const quarter_day = 360
const surface_peak = 13 * 60
const minutes_per_centimeter = 12

// Heat that diffuses loses a factor of e for each radian that it falls behind, which comes to
// this much in a centimeter.
const kept_per_centimeter = 0.949

const fading: List<Thousandths> = List.filled_by(
  deepest_ground + 1,
  depth => (1000.0 * kept_per_centimeter.powi(depth)).round().to_int_clamped(0, 1000),
)

// How much of the surface's swing gets down to a depth.
pub fn share_at(depth: Depth) -> Thousandths { fading[depth] }

pub fn peak_at(depth: Depth) -> Minute {
  (surface_peak + depth * minutes_per_centimeter) % minutes_per_day
}

pub fn opposite(minute: Minute) -> Minute { (minute + half_day) % minutes_per_day }

// A cosine with a period of a day, in thousandths.
pub fn wave(peak: Minute, minute: Minute) -> Int {
  claim -1000 <= result <= 1000
  claim if minute == peak { result == 1000 }
  claim if minute == opposite(peak) { result == -1000 }

  gap = (minute - peak).abs()
  distance = min(gap, minutes_per_day - gap)
  if distance <= quarter_day { crest(distance) } else { -crest(half_day - distance) }
}

// This is Bhaskara's fraction for a cosine, which is within 0.002 of the real one.
fn crest(distance: Int) -> Thousandths {
  require 0 <= distance <= quarter_day

  square = distance * distance
  1000 * (half_day * half_day - 4 * square) / (half_day * half_day + square)
}

// A day in the life of one spot: its steady heat, and the sun's swing to either side of that.
pub data Rhythm { steady: Tenths, swing: Swing, peak: Minute }

pub fn Rhythm.at(self, minute: Minute) -> Tenths {
  claim @coolest() <= result <= @warmest()
  claim if minute == @peak { result == @warmest() }
  claim if minute == opposite(@peak) { result == @coolest() }

  @steady + @swing * wave(@peak, minute) / 1000
}

pub fn Rhythm.coolest(self) -> Tenths { @steady - @swing }
pub fn Rhythm.warmest(self) -> Tenths { @steady + @swing }

// Two readings that are twelve hours apart always average to the steady heat.
pub proof fn opposite_hours_cancel(rhythm: Rhythm, minute: Minute) {
  claim rhythm.at(minute) + rhythm.at(opposite(minute)) == 2 * rhythm.steady
}
