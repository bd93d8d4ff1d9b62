// What moves in the picture. None of it has any effect on the game.
import math { pi }
import ../units { Along, Minute }
import ./bird { Pose }
import ./sky { Light }

const peck_seconds = 0.7

pub type Motion {
  pub readonly seconds: F64 = 0.0,
  hour: F64,
  pub readonly bird_along: F64,
  facing: F64 = 1.0,
  pace: F64 = 0.0,
  probes: Int,
  eggs: Int,
  // Whether the newest hole is for an egg.
  is_laying: Bool = false,
  since_dig: F64 = peck_seconds,
}

// Where the picture is headed. While the time-lapse runs, its clock is followed exactly.
pub data Target { along: Along, minute: Minute, probes: Int, eggs: Int, is_incubating: Bool }

pub fn Motion.at_rest(target: Target) -> Motion {
  var motion = Motion {
    hour: F64(target.minute) / 60.0,
    bird_along: F64(target.along),
    probes: target.probes,
    eggs: target.eggs,
  }

  motion.keep_in_view()
  motion
}

pub fn Motion.advance(edit self, elapsed: F64, target: Target) {
  @seconds += elapsed
  catch_up = 1.0 - (-9.0 * elapsed).exp()

  // The clock goes the short way round, and lands exactly, so that the heat needn't be redrawn.
  hour = F64(target.minute) / 60.0
  hours_to_go = (hour - @hour + 12.0).floor_mod(24.0) - 12.0
  has_landed = target.is_incubating or hours_to_go.abs() < 0.02
  @hour = if has_landed { hour } else { (@hour + hours_to_go * catch_up).floor_mod(24.0) }

  way_to_go = F64(target.along) - @bird_along
  @bird_along += way_to_go * catch_up
  @pace = min(way_to_go.abs() / 4.0, 1.0)
  if way_to_go.abs() > 12.0 { @facing = way_to_go.sign() }
  @keep_in_view()

  @since_dig += elapsed
  if target.probes > @probes or target.eggs > @eggs {
    @since_dig = 0.0
    @is_laying = target.eggs > @eggs
  }

  @probes = target.probes
  @eggs = target.eggs
}

// The bird stands behind its aim, so at either end of the slope it faces the edge.
fn Motion.keep_in_view(edit self) {
  if @bird_along < 45.0 { @facing = -1.0 }
  if @bird_along > 345.0 { @facing = 1.0 }
}

pub fn Motion.minute(self) -> Minute { units.minute_of(@hour) }

pub fn Motion.light(self) -> Light { Light { hour: @hour } }

// How far the newest hole has been dug, from 0 to 1.
fn Motion.dug(self) -> F64 { min(@since_dig / peck_seconds, 1.0) }

// How far the newest reading has sunk, and the newest egg.
pub fn Motion.probed(self) -> F64 {
  if @is_laying { 1.0 } else { @dug() }
}

pub fn Motion.laid(self) -> F64 {
  if @is_laying { @dug() } else { 1.0 }
}

pub fn Motion.pose(self) -> Pose {
  nod = 0.03 * (@seconds * 1.7).sin()
  Pose {
    facing: @facing,
    stride: @pace * (@seconds * 22.0).sin(),
    peck: min(1.6 * (@dug() * pi).sin(), 1.0) + nod,
  }
}
