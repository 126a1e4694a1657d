// Draws what appears along a pleat's seam: the doorways, and the faces of those who are in the
// fold.
import browser
import ../life/drape { Drape }
import ../life/figures { Figure, tucked_in }
import ../life/households { household_in }
import ../life/layout { Point, corner, headroom, left_of, room_width, top_of }
import ../rules/cloth { Cloth }
import ../rules/grid { Room }
import ./dyes { cream, gold, lamplight, orange, rust, scarlet }
import ./residents { Troupe }
import ./tools { Pen, line, placed, stamp }

// Faces start to pop out of a fold when the cloth is this tight.
const peeking_tightness = 0.6
const face_spacing = 10.0

fn foot_of_seam(drape: Drape, left: Room) -> Point {
  drape.place(corner(left) + Point(room_width, headroom))
}

pub fn draw_doorways(pen: Pen, cloth: Cloth, drape: Drape) {
  for (left, _) in cloth.doorways() {
    at = foot_of_seam(drape, left)
    placed(pen, at.x, at.y, 1.0, () => {
      arch = "M-17 1V-48Q-17-63 0-69Q17-63 17-48V1Z"
      line(pen, "rgb(255 220 130 / 0.3)", 14.0, arch)
      stamp(pen, [(scarlet, arch), (lamplight, "M-13 1V-47Q-13-59 0-64Q13-59 13-47V1Z")])
    })
  }
}

// One long tablecloth runs through the doorway between two tables for one.
pub fn draw_joined_tables(pen: Pen, cloth: Cloth, drape: Drape) {
  for (left, right) in cloth.doorways() {
    if household_in(left) != :diner or household_in(right) != :diner { continue }
    seam = foot_of_seam(drape, left) - Point(0.0, 22.0)
    from = drape.place(corner(left) + Point(42.0, 62.0)) - seam
    to = drape.place(corner(right) + Point(78.0, 62.0)) - seam
    tablecloth = "M{from.x} {from.y}Q0 4 {to.x} {to.y}v11Q0 15 {from.x} {from.y + 11.0}Z"
    placed(pen, seam.x, seam.y, 1.0, () => {
      stamp(pen, [(cream, tablecloth), (rust, "M-1.5 4v-13h3v13Z"), (gold, "M0-19q6 9 0 9t0-9Z")])
    })
  }
}

// Nobody vanishes in a fold. They put their heads out through a pocket in the seam.
pub fn draw_faces(pen: Pen, troupe: Troupe, figures: [Figure], cloth: Cloth, drape: Drape) {
  share = (cloth.tightness() - peeking_tightness) / (1.0 - peeking_tightness)
  if share <= 0.0 { return }

  // A pocket can be wider if there's no other seam beside it.
  row_size = if cloth.pleats.size == 1 { 22 } else { 11 }
  for pleat in cloth.pleats {
    for floor, ids in tucked_in(figures, pleat) {
      if ids.is_empty() { continue }
      pocket = Pocket { faces: ids.size, row_size }
      at = drape.place(Point(left_of(pleat.left.column + 1), top_of(floor) + headroom + 11.0))
      placed(pen, at.x, at.y, share, () => pocket.draw(pen))
      for i, id in ids {
        head = drape.place(figures[id].feet - Point(0.0, 40.0))
        troupe.draw_face(pen, id, head + (at + pocket.seat(i) - head) * share, 9.0 + 8.0 * share)
      }
    }
  }
}

data Pocket { faces: Int, row_size: Int }

fn Pocket.draw(self, pen: Pen) {
  (half, depth) = (8.0 - @seat(0).x, @seat(@faces - 1).y + 10.0)
  outline = "M{-half} -5H{half}V{depth - 6.0}q0 6-8 6H{8.0 - half}q-8 0-8-6Z"
  stamp(pen, [(orange, outline)])
}

fn Pocket.seat(self, index: Int) -> Point {
  row = index / @row_size
  in_row = min(@row_size, @faces - row * @row_size)
  Point(F64(index % @row_size) - F64(in_row - 1) / 2.0, F64(row)) * face_spacing
}
