// Puts the whole picture together.
import browser
import ../game { Game }
import ../island
import ../notebook { Notebook }
import ../units { Spot }
import ./bird
import ./earth
import ./field { Field }
import ./frame { Frame }
import ./markers
import ./motion { Motion }
import ./pen { Pen, spare_pen }
import ./plants
import ./sky { Light }

// A new painter is made whenever any of this changes.
pub data Setup { frame: Frame, pixel_ratio: F64, address: island.Address }

pub type Painter { pub readonly setup: Setup, pen: Pen, earth: Pen, heat: Field }

pub fn Painter.new(pen: Pen, setup: Setup, game: Game) -> Painter {
  width = (setup.frame.width * setup.pixel_ratio).round().to_int_clamped(1, 8192)
  height = (setup.frame.height * setup.pixel_ratio).round().to_int_clamped(1, 8192)
  pen.canvas.width = width
  pen.canvas.height = height
  face = spare_pen(width, height)
  for each in [pen, face] {
    each.scale(F64(width) / setup.frame.width, F64(height) / setup.frame.height)
  }

  earth.paint(face, setup.frame, game.slope.ground.terrain, setup.address.seed)
  Painter { setup, pen, earth: face, heat: Field.of_sun_alone(game.slope.ground.terrain) }
}

pub fn Painter.paint(edit self, game: Game, aim: Spot, motion: Motion) {
  frame = @setup.frame
  light = Light { hour: motion.hour }
  notebook = Notebook.of(game)
  sky.paint(@pen, frame, light, motion.seconds)
  @pen.draw_image(@earth.canvas, 0, 0, frame.width, frame.height)
  @heat.paint(@pen, frame, motion.minute(), 1.0)
  plants.paint(@pen, frame, notebook.terrain, light, motion.seconds)
  markers.paint_rulers(@pen, frame)
  markers.paint_readings(@pen, frame, notebook, motion.dug())
  markers.paint_aim(@pen, frame, aim)
  markers.paint_labels(@pen, frame, notebook)
  paint_mother(@pen, frame, motion, light)
}

fn paint_mother(pen: Pen, frame: Frame, motion: Motion, light: Light) {
  pose = motion.pose()
  x = frame.x(motion.bird_along) - pose.facing * bird.reach * frame.scale()
  pen.save()
  pen.translate(x, frame.y(x, 0.0) - 1.0)
  pen.scale(frame.scale(), frame.scale())
  bird.paint(pen, pose, light)
  pen.restore()
}
