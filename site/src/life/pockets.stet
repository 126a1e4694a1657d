// Those who are inside a fold look out of pockets in its seam. Each floor's lies along its gallery,
// under the feet of those above and over the heads of those below. A crowd gets smaller faces.
import ../rules/cloth { Cloth }
import ../rules/grid { Floor }
import ../rules/pleats { Pleat }
import ./drape { Drape }
import ./layout { Point, headroom, left_of, room_width, top_of }
import ./needle { berth }

// Any deeper, and it would cover the face of someone who's jumping in the room below.
const greatest_depth = 28.0

const largest_face = 17.0

// These are in faces. They overlap, but not as far as each other's eyes.
const seat_spacing = 0.68
const row_spacing = 0.76

const hem_spacing = 10.0

// `hem` is the upper edge, from left to right. `seats` has the middle of each face.
pub data Pocket { hem: List<Point>, depth: F64, seats: List<Point>, face_size: F64 }

// `share` is how far the pocket has opened, from 0 to 1.
pub fn Pocket.new(
  pleat: Pleat,
  floor: Floor,
  crowd: Int,
  cloth: Cloth,
  drape: Drape,
  share: F64,
) -> Pocket {
  to_left = reach(cloth, pleat.left.column, floor)
  to_right = reach(cloth, pleat.right.column, floor + pleat.right.floor - pleat.left.floor)
  seating = Seating(crowd, to_left + to_right)
  size = seating.extent()
  left = max(-to_left, min(-size.x / 2.0, to_right - size.x))
  top = top_of(floor) + headroom + 2.0
  pieces = (size.x / hem_spacing).ceil().to_int_clamped(1)
  Pocket {
    hem: List.filled_by(
      pieces + 1,
      i => beside_seam(pleat, drape, Point((left + size.x * F64(i) / F64(pieces)) * share, top)),
    ),
    depth: size.y * share,
    seats: List.filled_by(
      crowd,
      i => beside_seam(pleat, drape, Point(left, top) + seating.seat(i)),
    ),
    face_size: seating.face_size,
  }
}

// How far a pocket on this floor may reach into a column that's beside its seam. It stops short
// of the needle's cabin, and leaves half for another seam's pocket.
fn reach(cloth: Cloth, column: Int, floor: Int) -> F64 {
  is_over_cabin = berth(cloth) is some(cell) and cell.column == column and cell.floor == floor - 1
  seams = cloth.pleats.count(pleat => column == pleat.left.column or column == pleat.right.column)
  if is_over_cabin { room_width / 2.0 - 22.0 } else { room_width / F64(seams) - 3.0 }
}

// Where a point hangs, if its x is counted from the seam. So a pocket ripples with the cloth. Until
// the seam shuts, its right half is held level with its left.
fn beside_seam(pleat: Pleat, drape: Drape, point: Point) -> Point {
  (start, end) =
    (Point(left_of(pleat.left.column + 1), 0.0), Point(left_of(pleat.right.column), 0.0))
  if point.x <= 0.0 { return drape.place(start + point) }
  drape.place(end + point) - drape.place(end) + drape.place(start)
}

data Seating { crowd: Int, rows: Int, face_size: F64 }

// Chooses the number of rows that allows the largest faces, and then the fewest rows.
fn Seating.new(crowd: Int, width: F64) -> Seating {
  var best = Seating { crowd, rows: 1, face_size: 0.0 }
  for rows in 1..=crowd {
    faces = Seating { crowd, rows, face_size: 1.0 }.extent()
    face_size = min(largest_face, min(width / faces.x, greatest_depth / faces.y))
    if face_size > best.face_size { best = Seating { crowd, rows, face_size } }
  }

  best
}

fn Seating.row_size(self) -> Int { @crowd.ceil_div(@rows) }

fn Seating.extent(self) -> Point {
  Point(1.0 + F64(@row_size() - 1) * seat_spacing, 1.0 + F64(@rows - 1) * row_spacing) * @face_size
}

// This is from the pocket's top left corner. A short last row is in the middle.
fn Seating.seat(self, index: Int) -> Point {
  row = index / @row_size()
  spare = max(0, (row + 1) * @row_size() - @crowd)
  column = index % @row_size() + spare / 2
  Point(0.5 + F64(column) * seat_spacing, 0.5 + F64(row) * row_spacing) * @face_size
}

test "a crowd of any size fits its pocket, with a seat each" {
  width = each(95.0, 114.0, 234.0)
  for crowd in 1..=431 {
    seating = Seating(crowd, width)
    seats = List.filled_by(crowd, i => seating.seat(i))
    half = seating.face_size / 2.0 - 0.001
    expect seats.all(seat => half <= seat.x <= width - half and half <= seat.y <= 28.0 - half)
    expect half > 1.5 and Set.of(seats.map(seat => "{seat.x} {seat.y}")).size == crowd
  }
}
