// Where things are on a canvas of a given size. The slope rises to the right, and depth is measured
// straight down from its surface.
import ../ground { Terrain }
import ../units { Spot, along_step, depth_step, slope_width }

// The ruler takes up the left margin.
const left_margin = 44.0
const right_margin = 22.0

// These are shares of the canvas's height.
const foot_of_slope = 0.43
const centimeter = 0.006

// How many pixels the surface rises for each that it goes right.
pub const incline = 0.05

pub data Frame { width: F64, height: F64 }

pub fn Frame.pixels_along(self) -> F64 { (@width - left_margin - right_margin) / F64(slope_width) }

pub fn Frame.pixels_down(self) -> F64 { @height * centimeter }

// How large to draw birds and trees.
pub fn Frame.scale(self) -> F64 { min(@height / 520.0, @width / 560.0) }

// Beads shrink on a narrow picture, where neighbors would cover each other.
pub fn Frame.bead_scale(self) -> F64 { (@width / 600.0).clamp(0.65, 1.0) }

pub fn Frame.x(self, along: F64) -> F64 { left_margin + along * @pixels_along() }

pub fn Frame.along(self, x: F64) -> F64 { (x - left_margin) / @pixels_along() }

pub fn Frame.y(self, x: F64, depth: F64) -> F64 {
  @height * foot_of_slope - x * incline + depth * @pixels_down()
}

pub fn Frame.point(self, spot: Spot) -> (F64, F64) {
  x = @x(F64(spot.along))
  (x, @y(x, F64(spot.depth)))
}

// The diggable spot that's nearest to a point, which may be in the sky or off the canvas.
pub fn Frame.spot_near(self, terrain: Terrain, x: F64, y: F64) -> Spot {
  column = (@along(x) / F64(along_step)).round().to_int_clamped(-1000, 1000)
  row = ((y - @y(x, 0.0)) / @pixels_down() / F64(depth_step)).round().to_int_clamped(-1000, 1000)
  terrain.nearest_diggable(column * along_step, row * depth_step)
}
