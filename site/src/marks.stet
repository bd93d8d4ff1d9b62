// The shapes that tell what's known of a probed spot. The picture and the notebook share them.
import math { tau }
import ./notebook { Mark }

table name(mark: Mark) -> Str {
  :safe      => "Safe all day"
  :in_doubt  => "Still in doubt"
  :ruled_out => "Ruled out"
}

// A disc, a triangle or a cross, in pixels from its middle.
pub fn shape(mark: Mark) -> List<(F64, F64)> {
  match mark {
    :safe => List.filled_by(24, i => turned((6.0, 0.0), F64(i) / 24.0))
    :in_doubt => [(0.0, -8.0), (7.5, 5.0), (-7.5, 5.0)]
    :ruled_out => [0.0, 0.25, 0.5, 0.75].flat_map(
      turns => [(0.0, -3.2), (3.8, -7.0), (7.0, -3.8)].map(corner => turned(corner, turns))
    )
  }
}

fn turned(point: (F64, F64), turns: F64) -> (F64, F64) {
  (cos, sin) = ((turns * tau).cos(), (turns * tau).sin())
  (point.0 * cos - point.1 * sin, point.0 * sin + point.1 * cos)
}

pub view MarkIcon(mark: Mark) {
  <svg viewBox="-8 -8 16 16" role="img" aria-label={name(mark)}>
    <polygon points={shape(mark).map(((x, y)) => "{x.to_fixed(1)},{y.to_fixed(1)}").join(" ")}/>
  </svg>
}

pub view MarkKey() {
  <ul class="marks" aria-label="What your readings prove">
    for mark in Mark.all {
      <li><span aria-hidden="true"><MarkIcon mark={mark}/></span>{name(mark)}</li>
    }
  </ul>
}
