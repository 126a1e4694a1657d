// The stairs zigzag up each side of the shaft. From every gallery, one flight leads away from the
// shaft, and another comes back to it at the gallery above.
import ../rules/grid { Side }
import ./layout { Point, gallery_y, room_height, shaft_x }

// How far the ends of each flight are from the middle of the shaft.
pub const inner_end = 33.0
pub const outer_end = 54.0

pub const flight_height = room_height / 2.0

// Where someone's feet go at this height, on one side's stairs.
pub fn tread(side: Side, y: F64) -> Point {
  from_turn = ((gallery_y(0) - y).floor_mod(room_height) - flight_height).abs()
  distance = outer_end - (outer_end - inner_end) * from_turn / flight_height
  Point(if side == :left { shaft_x - distance } else { shaft_x + distance }, y)
}

test "the stairs meet every gallery beside the shaft, and turn short of the homes" {
  y = gallery_y(each(0..9))
  expect tread(:left, y) == Point(1167.0, y) and tread(:right, y) == Point(1233.0, y)
  expect tread(:left, y - 50.0).x == 1146.0 and tread(:right, y - 50.0).x == 1254.0
}
