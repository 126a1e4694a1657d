// Where things are on the flat cloth, in units from its top left corner.
import ../rules/grid { Cell, column_count, floor_count, shaft_column }

pub const room_width = 120.0
pub const room_height = 100.0

// A room's floor is this far below its ceiling. Under it is the gallery that leads to the shaft.
pub const headroom = 86.0

// The cable runs this far below the ceilings.
const cable_depth = 17.0

pub const margin = 60.0
pub const roof_y = 170.0
pub const street_y = roof_y + F64(floor_count) * room_height
pub const cloth_width = 2.0 * margin + F64(column_count) * room_width
pub const cloth_height = street_y + 130.0
pub const shaft_x = margin + (F64(shaft_column) + 0.5) * room_width

pub data Point { x: F64 = 0.0, y: F64 = 0.0 }
pub Point is vector

pub fn Point.new(x: F64, y: F64) -> Point { Point { x, y } }
pub fn Point.length(self) -> F64 { (@x * @x + @y * @y).sqrt() }

// Goes at most `step` toward `goal`.
pub fn Point.toward(self, goal: Point, step: F64) -> Point {
  distance = (goal - self).length()
  if distance <= step { goal } else { self + (goal - self) * (step / distance) }
}

pub fn left_of(column: Int) -> F64 { margin + F64(column) * room_width }
pub fn top_of(floor: Int) -> F64 { street_y - F64(floor + 1) * room_height }
pub fn corner(cell: Cell) -> Point { Point(left_of(cell.column), top_of(cell.floor)) }
pub fn middle(cell: Cell) -> Point { corner(cell) + Point(room_width, room_height) / 2.0 }

// The height of the feet of those who are on a gallery.
pub fn gallery_y(floor: Int) -> F64 { top_of(floor) + room_height - 1.0 }

// Where the cable goes through a cell.
pub fn eyelet(cell: Cell) -> Point { corner(cell) + Point(room_width / 2.0, cable_depth) }

pub fn is_in_building(point: Point) -> Bool {
  margin <= point.x < cloth_width - margin and roof_y < point.y <= street_y
}

pub fn within_building(point: Point) -> Point {
  Point(point.x.clamp(margin, cloth_width - margin), point.y.clamp(roof_y, street_y))
}

pub fn nearest_cell(point: Point) -> Cell {
  Cell {
    column: ((point.x - margin) / room_width).floor().to_int_clamped(0, column_count - 1),
    floor: ((street_y - point.y) / room_height).floor().to_int_clamped(0, floor_count - 1),
  }
}

// The share of the remaining way to go in this time, for a motion that slows as it arrives.
pub fn easing(rate: F64, seconds: F64) -> F64 { 1.0 - (-rate * seconds).exp() }

expect grid.rooms.all(room => nearest_cell(middle(room)) == room)
expect nearest_cell(Point(-500.0, 5000.0)) == Cell { column: 0, floor: 0 }
