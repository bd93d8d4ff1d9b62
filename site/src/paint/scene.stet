// Puts the whole picture together.
import browser
import ../game { Game }
import ../ground { Terrain }
import ../hatching { Slope }
import ../island { Address }
import ../lapse { Lapse }
import ../notebook { Notebook }
import ../score
import ../units { Spot }
import ./bird
import ./earth
import ./field { Field }
import ./frame { Frame }
import ./labels
import ./limits
import ./markers
import ./motion { Motion }
import ./nest
import ./pen { Pen, is_intact, prepare, spare_pen }
import ./plants
import ./sky { Light }

// A new painter is made whenever any of this changes, or the browser wipes one of its canvases.
pub data Setup { frame: Frame, pixel_ratio: F64, address: Address }

pub type Painter {
  pub readonly setup: Setup,
  pen: Pen,
  earth: Pen,
  sun_wave: Field,
  // It's made when the ground is first revealed.
  truth: Field? = none,
}

pub fn Painter.new(pen: Pen, setup: Setup, terrain: Terrain) -> Painter {
  width = (setup.frame.width * setup.pixel_ratio).round().to_int_clamped(1, 8192)
  height = (setup.frame.height * setup.pixel_ratio).round().to_int_clamped(1, 8192)
  prepare(pen, width, height)
  face = spare_pen(width, height)
  for each in [pen, face] {
    each.scale(F64(width) / setup.frame.width, F64(height) / setup.frame.height)
  }

  earth.paint(face, setup.frame, terrain, setup.address.seed)
  Painter { setup, pen, earth: face, sun_wave: Field.of_sun_alone(terrain) }
}

pub fn Painter.is_intact(self) -> Bool {
  is_intact(@pen) and is_intact(@earth) and @sun_wave.is_intact() and @truth?.is_intact() != false
}

pub fn Painter.paint(edit self, game: Game, aim: Spot, motion: Motion, lapse: Lapse?) {
  frame = @setup.frame
  light = Light { hour: motion.hour }
  revealed = lapse?.buried else 0.0
  notebook = Notebook.of(game)
  sky.paint(@pen, frame, light, motion.seconds)
  @pen.draw_image(@earth.canvas, 0, 0, frame.width, frame.height)
  if revealed < 1.0 {
    @sun_wave.paint(@pen, frame, motion.minute(), 1.0 - revealed)
  }

  if revealed > 0.0 and game.revealed() is some(slope) {
    @paint_truth(slope, notebook, motion, revealed)
  }

  if game.rules() == :laying_day {
    if game.is_over() {
      limits.paint_floor(@pen, frame, game.rules())
    } else {
      limits.paint(@pen, frame, game)
    }
  }

  plants.paint(@pen, frame, game.terrain(), light, motion.seconds)
  markers.paint_rulers(@pen, frame)
  paint_mother(@pen, frame, motion, light)
  for flag in game.flags { nest.paint_flag(@pen, frame, flag, motion.seconds) }
  if lapse is some(now)
      and score.outcome(game) is some(outcome)
      and game.revealed() is some(slope) {
    for egg in outcome.eggs {
      nest.paint_nest(@pen, frame, egg, now.of_egg(outcome, egg), light, motion.seconds)
    }

    if now.incubated == 1.0 {
      for spot in outcome.nests_to_show() { nest.paint_good_nest(@pen, frame, spot) }
    }

    @paint_kept_readings(notebook, slope, revealed)
    if not game.nests.has(aim) { markers.paint_aim(@pen, frame, aim) }
    markers.paint_tag(@pen, frame, labels.for_ending(slope.ground, aim, motion.minute()), notebook)
  } else {
    @paint_search(notebook, game.nests, aim, motion)
    if game.obstacle(aim) is some(it) { markers.paint_note(@pen, frame, labels.for_obstacle(it)) }
  }
}

// A safe spot's dot goes over its bead, so that what was proved and what's true both show.
fn Painter.paint_kept_readings(self, notebook: Notebook, slope: Slope, opacity: F64) {
  markers.paint_bare_beads(@pen, @setup.frame, notebook)
  @pen.global_alpha = opacity
  for reading in notebook.readings {
    if slope.safe_spots.has(reading.spot) { nest.paint_safe_spot(@pen, @setup.frame, reading.spot) }
  }

  @pen.global_alpha = 1.0
}

fn Painter.paint_search(self, notebook: Notebook, nests: [Spot], aim: Spot, motion: Motion) {
  markers.paint_readings(@pen, @setup.frame, notebook, motion.probed(), () => {
    for i, spot in nests {
      buried = if i == nests.size - 1 { motion.laid() } else { 1.0 }
      nest.paint_waiting_egg(@pen, @setup.frame, spot, buried)
    }
  })

  markers.paint_aim(@pen, @setup.frame, aim)
  markers.paint_labels(@pen, @setup.frame, labels.for_search(notebook, aim), nests, aim)
}

fn Painter.paint_truth(edit self, slope: Slope, notebook: Notebook, motion: Motion, opacity: F64) {
  frame = @setup.frame
  if @truth is none { @truth = Field.of_temperatures(slope.ground) }
  if edit @truth is some(field) { field.paint(@pen, frame, motion.minute(), 0.8 * opacity) }
  @pen.global_alpha = opacity
  earth.shade_rock(@pen, frame, slope.ground.terrain)
  for vent in slope.ground.vents { nest.paint_vent(@pen, frame, vent, motion.seconds) }
  markers.paint_squares(@pen, frame, notebook)
  for spot in slope.safe_spots { nest.paint_safe_spot(@pen, frame, spot) }
  @pen.global_alpha = 1.0
}

fn paint_mother(pen: Pen, frame: Frame, motion: Motion, light: Light) {
  pose = motion.pose()
  x = frame.x(motion.bird_along) - pose.facing * bird.reach * frame.scale()
  pen.save()
  pen.translate(x, frame.y(x, 0.0) - 1.0)
  pen.scale(frame.scale(), frame.scale())
  bird.paint(pen, pose, light)
  pen.restore()
}
