// The ground of one slope, and its temperature at any place and time.
import ./sun { Rhythm, Strength }
import ./units { Along, Depth, Minute, Spot, Tenths, along_step, depth_step, slope_width }

pub const columns = slope_width / along_step + 1

// This is the ash's average temperature, far from any vent.
pub const plain_ash = 260

// A tree's shade reaches this far to either side.
pub const shade_reach = 60
const deepest_shade = 60

const most_vents = 3

// A vent's heat has fallen by half at this distance.
const vent_reach = 50

// The air carries heat off, as if the ground were held at its average this far above the surface.
const air_gap = 15

pub type Percent = Int where 0 <= it <= 100
pub type VentHeat = Int where 0 <= it <= 1000

// What a bird can see for itself: how deep the ash lies in each column, and where the trees stand.
pub data Terrain { ash_depths: [Depth; columns], trees: List<Along> = [] }

// `heat` is what the vent adds at its own mouth, in tenths of a degree.
pub data Vent { mouth: Spot, heat: VentHeat }

pub data Ground { terrain: Terrain, vents: List<Vent>, sun: Strength }
  where vents.size <= most_vents

pub fn Terrain.ash_depth(self, along: Along) -> Depth { @ash_depths[along / along_step] }

// A beak or an egg can go on any step of the grid that's under the surface and above the rock.
pub fn Terrain.is_diggable(self, spot: Spot) -> Bool {
  spot.along % along_step == 0
    and spot.depth % depth_step == 0
    and 0 < spot.depth <= @ash_depth(spot.along)
}

// Brings any aim onto the grid and into the ash.
pub fn Terrain.nearest_diggable(self, along: Int, depth: Int) -> Spot {
  claim if @ash_depth(result.along) >= depth_step { @is_diggable(result) }

  column = along.clamp(0, slope_width) / along_step
  row = max(min(depth, @ash_depths[column]) / depth_step, 1)
  Spot { along: column * along_step, depth: row * depth_step }
}

pub fn Terrain.sunlight(self, along: Along) -> Percent {
  distance = @trees.map(tree => (tree - along).abs()).min() else shade_reach
  if distance >= shade_reach { return 100 }
  100 - deepest_shade + deepest_shade * distance * distance / (shade_reach * shade_reach)
}

// What a sun of this strength adds to a spot through the day, and takes away.
pub fn Terrain.sun_rhythm(self, spot: Spot, strength: Strength) -> Rhythm {
  swing = strength * @sunlight(spot.along) * sun.share_at(spot.depth) / 10_000
  Rhythm { steady: 0, swing, peak: sun.peak_at(spot.depth) }
}

fn Vent.heat_at(self, spot: Spot) -> Tenths {
  claim 0 <= result <= @heat

  across = spot.along - @mouth.along
  down = spot.depth - @mouth.depth
  spread = vent_reach * vent_reach + across * across + down * down
  cover = min(spot.depth, @mouth.depth) + air_gap
  @heat * vent_reach * vent_reach * cover / (spread * (@mouth.depth + air_gap))
}

pub fn Ground.steady_heat(self, spot: Spot) -> Tenths {
  claim plain_ash <= result <= plain_ash + most_vents * 1000

  plain_ash + @vents.sum(vent => vent.heat_at(spot))
}

pub fn Ground.rhythm(self, spot: Spot) -> Rhythm {
  Rhythm { ..@terrain.sun_rhythm(spot, @sun), steady: @steady_heat(spot) }
}

pub fn Ground.temperature(self, spot: Spot, minute: Minute) -> Tenths { @rhythm(spot).at(minute) }
