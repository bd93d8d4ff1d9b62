// The five kinds of slope, from the shore up to the crater, and then Laying Day.
import ./rules { Rules }

pub table Level | title: Str | vents: Int | readings: Int | trees: Int | ash: (Int, Int)
    | heat: (Int, Int) {
  bank   | "Warm Bank"  | 1 | 10 | 0 | (60, 70) | (240, 360)
  twins  | "Twin Vents" | 2 | 13 | 0 | (55, 70) | (190, 320)
  palms  | "Palm Shade" | 2 | 11 | 2 | (40, 60) | (210, 340)
  crust  | "Thin Ash"   | 1 | 7  | 1 | (35, 55) | (280, 420)
  rim    | "Crater Rim" | 3 | 13 | 1 | (40, 60) | (150, 300)
  laying | "Laying Day" | 2 | 14 | 2 | (40, 60) | (210, 340)
}

pub table Level.advice(self) -> Str {
  :bank   => "One vent lies under deep ash. Feel for its warmth, then find the edge that suits an egg."
  :twins  => "Two vents, and their heat adds up. The dip between them may be just right."
  :palms  => "Palms soften the sun beneath them, so a nest in their shade can lie shallower."
  :crust  => "The rock is close, so there's no digging away from the sun."
  :rim    => "Three vents, thin ash and few readings to spare. Make each one count."
  :laying => "Three eggs, 40 cm down at most, and at least 50 cm apart. The clock never goes back."
}

// This follows the advice, for as long as the player can still probe.
pub table Level.probing_advice(self) -> Str? {
  :crust => "Learn how strong it is."
  else   => none
}

pub fn Level.rules(self) -> Rules {
  if self == :laying { :laying_day } else { :one_egg }
}

pub fn Level.number(self) -> Int { Int(self) + 1 }

pub fn Level.next(self) -> Level? { Level.all.get(Int(self) + 1) }
