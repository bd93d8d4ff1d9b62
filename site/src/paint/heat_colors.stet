// The color of each temperature. The hatching range is much brighter than what lies next to it, so
// it shows without telling red from green.
import ../hatching
import ../units { Tenths }
import ./color { Color, blend }

const lowest = F64(hatching.lowest)
const highest = F64(hatching.highest)

// The band's edges fade over a little of what's outside it, or they would look jagged.
const fade = 5.0

const scale: List<(F64, Int)> = [
  (100.0, 0x17123e), (200.0, 0x272c72), (260.0, 0x3450a4), (lowest - fade, 0x4596b0),
  (lowest, 0xc8f2a6), (highest, 0xf4f2a0),
  (highest + fade, 0xf59e3e), (400.0, 0xe85526), (470.0, 0xbb2030), (600.0, 0x8a1240),
]

pub fn of(temperature: Tenths) -> Color { blend(scale, F64(temperature)) }
