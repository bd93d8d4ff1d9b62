// Ground that's simple enough to work out by hand.
import ./game { Game }
import ./ground { Ground, Terrain, Vent, columns }
import ./hatching { Slope }
import ./rules { Rules }
import ./units { Spot }

pub fn at(along: Int, depth: Int) -> Spot { Spot { along, depth } }

// There's 60 cm of ash all over, and one vent under the middle.
pub fn one_vent(heat: Int = 300, sun: Int = 10) -> Ground {
  Ground {
    terrain: Terrain { ash_depths: [60; columns] },
    vents: [Vent { mouth: at(200, 85), heat }],
    sun,
  }
}

pub fn game_on(ground: Ground, readings: Size = 3, rules: Rules = :one_egg) -> Game {
  Game(Slope.keep(ground, rules) else panic("the sample has no safe spot"), readings)
}

pub fn two_vents() -> Ground {
  Ground {
    ..one_vent(),
    vents: [Vent { mouth: at(100, 85), heat: 250 }, Vent { mouth: at(300, 85), heat: 250 }],
  }
}
