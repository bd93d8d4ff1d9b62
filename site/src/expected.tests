// Sentences and colors that several page tests look for. They're written out here, and not taken
// from the page's code, so that a change to one of them fails a test.
import test_tabs { TestColor }

pub const too_deep = "Too deep for an egg. A chick can't dig out from below 40 cm."

pub const too_near =
  "Too near the egg at 1.0 m. Eggs have to be at least 50 cm apart along the slope."

pub const vent_color = TestColor { r: 0xff, g: 0xf3, b: 0xc4, a: 255 }
pub const flag_color = TestColor { r: 0xff, g: 0x5a, b: 0x3c, a: 255 }
pub const egg_color = TestColor { r: 0xff, g: 0xee, b: 0xdd, a: 255 }
pub const cold_egg_color = TestColor { r: 0xa9, g: 0xbd, b: 0xd6, a: 255 }
pub const good_nest_color = TestColor { r: 0xff, g: 0x7a, b: 0xd9, a: 255 }
pub const safe_dot_color = TestColor { r: 0x17, g: 0x6b, b: 0x34, a: 255 }
