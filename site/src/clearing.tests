fn band(top: Int, height: Int) -> Band { Band { top, bottom: top + height } }

test "a notice takes the nearest clear place in the window, whenever there is one" (
  drawn: [(u8, u8); 5],
  wanted: u8,
  height: u8,
) {
  controls = drawn.map(((top, size)) => band(top, size % 40))
  notice = band(wanted, height % 50)
  found = find(notice, band(60, 140), controls)
  for top in 60..=200 - (notice.bottom - notice.top) {
    place = band(top, notice.bottom - notice.top)
    if controls.any(it => it.top < place.bottom and place.top < it.bottom) { continue }
    expect 60 <= found.top and found.bottom <= 200
    expect (found.top - notice.top).abs() <= (top - notice.top).abs()
  }
}

test "in a window with no room, a notice goes where it takes least scrolling" {
  expect find(band(-90, 40), band(0, 260), [band(20, 210)]) == band(230, 40)
  expect find(band(-90, 40), band(0, 260), [band(30, 210)]) == band(-10, 40)
}
