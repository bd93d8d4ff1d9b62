// The measures that the rules share. All are whole numbers, so every answer is exact, and the
// temperature that's shown is the very one that's judged.

pub const minutes_per_day = 1440
pub const slope_width = 400
pub const deepest_ground = 150

// A bird aims in steps of this many centimeters.
pub const along_step = 10
pub const depth_step = 5

pub type Minute = Int where 0 <= it < minutes_per_day
pub type Hour = Int where 0 <= it < 24

// Centimeters from the foot of the slope, and centimeters below its surface.
pub type Along = Int where 0 <= it <= slope_width
pub type Depth = Int where 0 <= it <= deepest_ground

// A temperature, or a difference of two, in tenths of a degree Celsius.
pub type Tenths = Int

pub data Spot { along: Along, depth: Depth }

// The time of day that's this many hours after some midnight.
pub fn minute_of(hours: F64) -> Minute {
  (hours * 60.0).round().to_int_clamped().floor_mod(minutes_per_day)
}
