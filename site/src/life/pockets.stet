// Those who are inside a fold look out of pockets in its seam, one for each floor.
import ../rules/cloth { Cloth }
import ../rules/grid { Floor }
import ../rules/pleats { Pleat }
import ./drape { Drape }
import ./layout { Point, headroom, left_of, top_of }

const face_spacing = 10.0

// `hem` is the upper edge, from left to right. `seats` has the middle of each face.
pub data Pocket { hem: List<Point>, depth: F64, seats: List<Point>, face_size: F64 }

// `share` is how far the pocket has opened, from 0 to 1.
pub fn Pocket.new(
  pleat: Pleat,
  floor: Floor,
  crowd: Int,
  cloth: Cloth,
  drape: Drape,
  share: F64,
) -> Pocket {
  // A pocket can be wider if there's no other seam beside it.
  row_size = if cloth.pleats.size == 1 { 22 } else { 11 }
  at = drape.place(Point(left_of(pleat.left.column + 1), top_of(floor) + headroom + 11.0))
  half = 8.0 + F64(min(row_size, crowd) - 1) / 2.0 * face_spacing
  Pocket {
    hem: [-half, half].map(x => at + Point(x, -5.0) * share),
    depth: (5.0 + F64(crowd.ceil_div(row_size)) * face_spacing) * share,
    seats: List.filled_by(crowd, i => {
      in_row = min(row_size, crowd - i / row_size * row_size)
      at + Point(F64(i % row_size) - F64(in_row - 1) / 2.0, F64(i / row_size)) * face_spacing
    }),
    face_size: 17.0,
  }
}
