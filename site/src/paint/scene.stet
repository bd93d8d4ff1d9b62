// Puts the whole picture together.
import browser
import ../game { Game }
import ../island
import ./earth
import ./frame { Frame }
import ./pen { Pen, spare_pen }
import ./plants
import ./sky { Light }

// A new painter is made whenever any of this changes.
pub data Setup { frame: Frame, pixel_ratio: F64, address: island.Address }

pub type Painter { pub readonly setup: Setup, pen: Pen, earth: Pen }

pub fn Painter.new(pen: Pen, setup: Setup, game: Game) -> Painter {
  width = (setup.frame.width * setup.pixel_ratio).round().to_int_clamped(1, 8192)
  height = (setup.frame.height * setup.pixel_ratio).round().to_int_clamped(1, 8192)
  pen.canvas.width = width
  pen.canvas.height = height
  face = spare_pen(width, height)
  for each in [pen, face] {
    each.scale(F64(width) / setup.frame.width, F64(height) / setup.frame.height)
  }

  earth.paint(face, setup.frame, game.slope.ground.terrain, setup.address.seed)
  Painter { setup, pen, earth: face }
}

pub fn Painter.paint(edit self, game: Game, hour: F64, seconds: F64) {
  frame = @setup.frame
  light = Light { hour }
  sky.paint(@pen, frame, light, seconds)
  @pen.draw_image(@earth.canvas, 0, 0, frame.width, frame.height)
  plants.paint(@pen, frame, game.slope.ground.terrain, light, seconds)
}
