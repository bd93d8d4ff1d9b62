// Puts the whole picture together.
import browser
import ../game { Game }
import ../ground { Terrain }
import ../hatching { Slope }
import ../island { Address }
import ../lapse { Lapse }
import ../notebook { Notebook }
import ../score { Outcome }
import ../units { Spot }
import ./bird
import ./earth
import ./field { Field }
import ./frame { Frame }
import ./labels
import ./limits
import ./markers
import ./motion { Motion }
import ./nest
import ./pen { Pen, is_intact, prepare, spare_pen }
import ./plants
import ./sky

// A new painter is made whenever any of this changes, or the browser wipes one of its canvases.
pub data Setup { frame: Frame, pixel_ratio: F64, address: Address }

pub type Painter {
  pub readonly setup: Setup,
  pen: Pen,
  earth: Pen,
  sun_wave: Field,
  // It's made when the ground is first revealed.
  truth: Field? = none,
}

pub fn Painter.new(pen: Pen, setup: Setup, terrain: Terrain) -> Painter {
  width = (setup.frame.width * setup.pixel_ratio).round().to_int_clamped(1, 8192)
  height = (setup.frame.height * setup.pixel_ratio).round().to_int_clamped(1, 8192)
  prepare(pen, width, height)
  face = spare_pen(width, height)
  for each in [pen, face] {
    each.scale(F64(width) / setup.frame.width, F64(height) / setup.frame.height)
  }

  earth.paint(face, setup.frame, terrain, setup.address.seed)
  Painter { setup, pen, earth: face, sun_wave: Field.of_sun_alone(terrain) }
}

pub fn Painter.is_intact(self) -> Bool {
  is_intact(@pen) and is_intact(@earth) and @sun_wave.is_intact() and @truth?.is_intact() != false
}

// What there is to show once the last egg is buried, and no sooner.
data Revealed { slope: read Slope, outcome: Outcome, lapse: Lapse }

fn Revealed.of(game: Game, lapse: Lapse?) -> Revealed? {
  Revealed { slope: try game.revealed(), outcome: try score.outcome(game), lapse: try lapse }
}

pub fn Painter.paint(edit self, game: Game, aim: Spot, motion: Motion, lapse: Lapse?) {
  frame = @setup.frame
  sky.paint(@pen, frame, motion.light(), motion.seconds)
  @pen.draw_image(@earth.canvas, 0, 0, frame.width, frame.height)
  match Revealed.of(game, lapse) {
    none => @paint_search(game, aim, motion)
    some(revealed) => @paint_revealed(game, aim, motion, revealed)
  }
}

// This is all that's drawn over the bare ash while the ground is hidden, from back to front.
fn Painter.paint_search(edit self, game: Game, aim: Spot, motion: Motion) {
  frame = @setup.frame
  notebook = Notebook.of(game)
  @sun_wave.paint(@pen, frame, motion.minute(), 1.0)
  if game.rules() == :laying_day { limits.paint(@pen, frame, game) }
  @paint_surface(game, motion)

  // The beads go over the holes and the eggs, so that nothing hides a shape.
  beads = markers.sinking_beads(frame, notebook, motion.probed())
  markers.paint_holes(@pen, frame, beads, motion.probed())
  nest.paint_waiting_eggs(@pen, frame, game.nests, motion.laid())
  markers.paint_beads(@pen, frame, beads)

  markers.paint_aim(@pen, frame, aim)
  markers.paint_labels(@pen, frame, labels.for_search(notebook, aim), game.nests, aim)
  if game.obstacle(aim) is some(it) { markers.paint_note(@pen, frame, labels.for_obstacle(it)) }
}

// This is the time-lapse. The ending is its last frame, at whatever hour is chosen.
fn Painter.paint_revealed(edit self, game: Game, aim: Spot, motion: Motion, revealed: Revealed) {
  Revealed { slope, outcome, lapse } = revealed
  frame = @setup.frame
  notebook = Notebook.of(game)

  // The real heat takes the place of the sun's wave as the last egg sinks.
  opacity = lapse.buried
  if opacity < 1.0 { @sun_wave.paint(@pen, frame, motion.minute(), 1.0 - opacity) }
  if opacity > 0.0 { @paint_truth(slope, notebook, motion, opacity) }
  if game.rules() == :laying_day { limits.paint_floor(@pen, frame, game.rules()) }
  @paint_surface(game, motion)

  @paint_nests(outcome, lapse, motion)
  @paint_kept_readings(notebook, slope, opacity)
  if not game.nests.has(aim) { markers.paint_aim(@pen, frame, aim) }
  markers.paint_tag(@pen, frame, labels.for_ending(slope.ground, aim, motion.minute()), notebook)
}

// The plants, the rulers, the bird and the flags are the same before and after.
fn Painter.paint_surface(self, game: Game, motion: Motion) {
  frame = @setup.frame
  plants.paint(@pen, frame, game.terrain(), motion.light(), motion.seconds)
  markers.paint_rulers(@pen, frame)
  paint_mother(@pen, frame, motion)
  for flag in game.flags { nest.paint_flag(@pen, frame, flag, motion.seconds) }
}

fn Painter.paint_truth(edit self, slope: Slope, notebook: Notebook, motion: Motion, opacity: F64) {
  frame = @setup.frame
  if @truth is none { @truth = Field.of_temperatures(slope.ground) }
  if edit @truth is some(field) { field.paint(@pen, frame, motion.minute(), 0.8 * opacity) }
  @pen.global_alpha = opacity
  earth.shade_rock(@pen, frame, slope.ground.terrain)
  for vent in slope.ground.vents { nest.paint_vent(@pen, frame, vent, motion.seconds) }
  markers.paint_squares(@pen, frame, notebook)
  for spot in slope.safe_spots { nest.paint_safe_spot(@pen, frame, spot) }
  @pen.global_alpha = 1.0
}

fn Painter.paint_nests(self, outcome: Outcome, lapse: Lapse, motion: Motion) {
  frame = @setup.frame
  for egg in outcome.eggs {
    nest.paint_nest(@pen, frame, egg, lapse.of_egg(outcome, egg), motion.light(), motion.seconds)
  }

  // The nests that would have worked would give away the eggs' fates, so they wait for those.
  if lapse.incubated == 1.0 {
    for spot in outcome.nests_to_show() { nest.paint_good_nest(@pen, frame, spot) }
  }
}

// A bead has no hole or glow now, which would tint the real heat. A safe spot's dot goes over it,
// so that what was proved and what's true both show.
fn Painter.paint_kept_readings(self, notebook: Notebook, slope: Slope, opacity: F64) {
  markers.paint_beads(@pen, @setup.frame, markers.beads_of(@setup.frame, notebook))
  @pen.global_alpha = opacity
  for reading in notebook.readings {
    if slope.safe_spots.has(reading.spot) { nest.paint_safe_spot(@pen, @setup.frame, reading.spot) }
  }

  @pen.global_alpha = 1.0
}

fn paint_mother(pen: Pen, frame: Frame, motion: Motion) {
  pose = motion.pose()
  x = frame.x(motion.bird_along) - pose.facing * bird.reach * frame.scale()
  pen.save()
  pen.translate(x, frame.y(x, 0.0) - 1.0)
  pen.scale(frame.scale(), frame.scale())
  bird.paint(pen, pose, motion.light())
  pen.restore()
}
