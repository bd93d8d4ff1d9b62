// A map of the ground's heat at any minute, with one pixel for each square centimeter.
import browser
import ../ground { Ground, Terrain }
import ../sun { Rhythm }
import ../units { Minute, Spot, Tenths, slope_width }
import ./color { Color, hex }
import ./frame { Frame, incline }
import ./heat_colors
import ./pen { Pen, is_intact, spare_pen }

// The map runs past both ends of the slope, to fill the canvas's margins.
const overhang = 80
const columns = slope_width + 1 + 2 * overhang
const rows = 120

// The palette has a color for each tenth of a degree between these.
const coldest = -200
const hottest = 700

type Pixel = [u8; 4]

pub type Field {
  cells: List<Rhythm>,
  palette: List<Pixel>,
  pen: Pen,
  image: ImageData,
  painted: Minute? = none,
}

// The truth, which is shown once the last egg is buried.
pub fn Field.of_temperatures(ground: Ground) -> Field {
  make(spot => ground.rhythm(spot), temperature => pixel(heat_colors.of(temperature), 1.0))
}

// The shape of the sun's wave. It's always drawn at full strength, so it gives nothing away.
pub fn Field.of_sun_alone(terrain: Terrain) -> Field {
  make(
    spot => terrain.sun_rhythm(spot, sun.strongest),
    change => pixel(
      hex(if change > 0 { 0xff9f38 } else { 0x3d8bff }),
      0.7 * min(F64(change.abs()) / 200.0, 1.0).pow(0.6),
    ),
  )
}

fn make(rhythm_at: fn(Spot) -> Rhythm, pixel_for: fn(Tenths) -> Pixel) -> Field {
  pen = spare_pen(columns, rows)
  Field {
    cells: List.filled_by(columns * rows, i => rhythm_at(Spot {
      along: (i % columns - overhang).clamp(0, slope_width),
      depth: i / columns,
    })),
    palette: List.filled_by(hottest - coldest + 1, i => pixel_for(coldest + i)),
    pen,
    image: pen.create_image_data(columns, rows),
  }
}

fn pixel(color: Color, opacity: F64) -> Pixel {
  [byte(color.red), byte(color.green), byte(color.blue), byte(opacity * 255.0)]
}

fn byte(value: F64) -> u8 { u8(value.round().to_int_clamped(0, 255)) }

pub fn Field.is_intact(self) -> Bool { is_intact(@pen) }

fn Field.show(edit self, minute: Minute) {
  if @painted == minute { return }
  @image.data.update((edit bytes) => {
    for i, cell in @cells {
      color = @palette[cell.at(minute).clamp(coldest, hottest) - coldest]
      for channel in 0..4 { bytes[4 * i + channel] = color[channel] }
    }
  })

  @pen.put_image_data(@image, 0, 0)
  @painted = minute
}

// Tilts the map to lie under the surface.
pub fn Field.paint(edit self, pen: Pen, frame: Frame, minute: Minute, opacity: F64) {
  @show(minute)
  (x, y) = frame.point(Spot { along: 0, depth: 0 })
  pen.save()
  pen.global_alpha = opacity
  pen.transform(frame.pixels_along(), -incline * frame.pixels_along(), 0, frame.pixels_down(), x, y)
  pen.draw_image(@pen.canvas, -F64(overhang) - 0.5, -0.5)
  pen.restore()
}
