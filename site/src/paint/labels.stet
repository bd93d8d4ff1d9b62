// Finds room for a label beside its point.

const label_height = 17.0
pub const gap = 12.0

// x and y are its middle.
pub data Box { x: F64, y: F64, width: F64, height: F64 }

pub fn Box.around(point: (F64, F64), width: F64, height: F64) -> Box {
  Box { x: point.0, y: point.1, width, height }
}

fn Box.overlaps(self, other: Box) -> Bool {
  2.0 * (@x - other.x).abs() < @width + other.width
    and 2.0 * (@y - other.y).abs() < @height + other.height
}

// Tries below, above, right and left. In a crowd there may be no room, and then the label is left
// to the notebook.
pub fn find_room(point: (F64, F64), width: F64, taken: [Box], canvas_width: F64) -> Box? {
  (across, down) = (width / 2.0 + gap, label_height / 2.0 + gap)
  [(0.0, down), (0.0, -down), (across, 0.0), (-across, 0.0)]
    .map(((dx, dy)) => Box.around((point.0 + dx, point.1 + dy), width, label_height))
    .first_where(
      box => width / 2.0 <= box.x <= canvas_width - width / 2.0
        and not taken.any(other => box.overlaps(other))
    )
}

test "labels go around each other, and stay on the canvas" {
  below = find_room((100.0, 100.0), 40.0, [], 400.0) else panic("there's room")
  expect below.y > 100.0
  expect find_room((110.0, 100.0), 40.0, [below], 400.0)?.y == 79.5
  expect find_room((395.0, 100.0), 40.0, [], 400.0)?.x == 363.0
  expect find_room((100.0, 100.0), 40.0, [Box.around((100.0, 100.0), 99.0, 99.0)], 400.0) is none
}
