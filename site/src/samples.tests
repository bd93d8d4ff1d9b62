// Ground that's simple enough to work out by hand.
import ./ground { Ground, Terrain, Vent, columns }
import ./units { Spot }

pub fn at(along: Int, depth: Int) -> Spot { Spot { along, depth } }

// There's 60 cm of ash all over, and one vent under the middle.
pub fn one_vent(heat: Int = 300, sun: Int = 10) -> Ground {
  Ground {
    terrain: Terrain { ash_depths: [60; columns] },
    vents: [Vent { mouth: at(200, 85), heat }],
    sun,
  }
}
