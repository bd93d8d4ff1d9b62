// Finds a place for a notice, among the buttons and sliders that are above and below it.

// Pixels down from the top of the window.
pub data Band { top: Int, bottom: Int }

pub fn Band.is_clear_of(self, controls: [Band]) -> Bool {
  controls.all(control => @bottom <= control.top or control.bottom <= @top)
}

// Of the places that cover no control, it's the nearest to `wanted` that's in the window. If none
// is, it's the one that takes least scrolling.
pub fn find(wanted: Band, window: Band, controls: [Band]) -> Band {
  claim result.bottom - result.top == wanted.bottom - wanted.top
  claim every control in controls { result.bottom <= control.top or control.bottom <= result.top }

  height = wanted.bottom - wanted.top
  tops = controls.flat_map(control => [control.top - height, control.bottom])
    + [wanted.top, window.top, window.bottom - height]
  tops
      .map(top => Band { top, bottom: top + height })
      .filter(place => place.is_clear_of(controls))
      .min_by(place => (overhang(place, window), (place.top - wanted.top).abs()))
    else panic("there's room below the lowest control")
}

fn overhang(place: Band, window: Band) -> Int {
  max(0, max(window.top - place.top, place.bottom - window.bottom))
}
