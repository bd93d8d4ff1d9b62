// The game in progress, and all that the player can do to it.
import ./game { Game }
import ./island { Address }
import ./units { Hour }

pub var address = Address { level: :palms, seed: 1 }
pub var game = Game(island.slope_at(@address), @address.level.readings)
pub var hour: Hour = 9

pub fn choose_hour(chosen: Int) { @hour = chosen.floor_mod(24) }
