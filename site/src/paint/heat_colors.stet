// The color of each temperature. The hatching range is much brighter than what lies next to it, so
// it shows without telling red from green.
import ../hatching
import ../units { Tenths }
import ./color { Color, blend }

const lowest = F64(hatching.lowest)
const highest = F64(hatching.highest)

const scale: List<(F64, Int)> = [
  (100.0, 0x17134a), (200.0, 0x263488), (260.0, 0x2b5fa8), (lowest - 1.0, 0x359fb4),
  (lowest, 0xc8f2a6), (highest, 0xf4f2a0),
  (highest + 1.0, 0xf09a3e), (400.0, 0xdf5229), (470.0, 0xa81f35), (600.0, 0x66123f),
]

pub fn of(temperature: Tenths) -> Color { blend(scale, F64(temperature)) }
