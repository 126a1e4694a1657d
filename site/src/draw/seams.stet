// Draws what appears along a pleat's seam: the doorways, and the faces of those who are in the
// fold.
import browser
import ../life/drape { Drape }
import ../life/households { address, household_in }
import ../life/layout { Point, corner, headroom, room_width }
import ../life/picture { Picture, lifted_plates, plate_size }
import ../rules/cloth { Cloth }
import ../rules/grid { Room }
import ./dyes { cream, gold, ink, lamplight, orange, rust, scarlet }
import ./fabric { on_cloth }
import ./residents { Troupe }
import ./tools { Pen, box, line, placed, stamp, write }

fn foot_of_seam(drape: Drape, left: Room) -> Point {
  drape.place(corner(left) + Point(room_width, headroom))
}

pub fn draw_doorways(pen: Pen, cloth: Cloth, drape: Drape) {
  for (left, _) in cloth.doorways() {
    at = foot_of_seam(drape, left)
    placed(pen, at.x, at.y, 1.0, () => {
      arch = "M-17 1V-48Q-17-63 0-69Q17-63 17-48V1Z"
      line(pen, "rgb(255 220 130 / 0.3)", 14.0, arch)
      stamp(pen, [(scarlet, arch), (lamplight, "M-13 1V-47Q-13-59 0-64Q13-59 13-47V1Z")])
    })
  }
}

pub fn draw_addresses(pen: Pen, cloth: Cloth, drape: Drape) {
  (width, height) = (plate_size.x, plate_size.y)
  for plate in lifted_plates(cloth) {
    to_gallery = corner(plate.home).y + headroom - plate.center.y
    on_cloth(pen, drape, plate.center, () => {
      // This blots out the printed one.
      box(pen, ink, -11.0, to_gallery + 2.0, 22.0, 11.0)
      box(pen, ink, -width / 2.0, -height / 2.0, width, height)
      box(pen, cream, 1.0 - width / 2.0, 1.0 - height / 2.0, width - 2.0, height - 2.0)
      write(pen, ink, 11.0, address(plate.home), 0.0, 0.5)
    })
  }
}

// One long tablecloth runs through the doorway between two tables for one.
pub fn draw_joined_tables(pen: Pen, cloth: Cloth, drape: Drape) {
  for (left, right) in cloth.doorways() {
    if household_in(left) != :diner or household_in(right) != :diner { continue }
    seam = foot_of_seam(drape, left) - Point(0.0, 22.0)
    from = drape.place(corner(left) + Point(42.0, 62.0)) - seam
    to = drape.place(corner(right) + Point(78.0, 62.0)) - seam
    tablecloth = "M{from.x} {from.y}Q0 4 {to.x} {to.y}v11Q0 15 {from.x} {from.y + 11.0}Z"
    placed(pen, seam.x, seam.y, 1.0, () => {
      stamp(pen, [(cream, tablecloth), (rust, "M-1.5 4v-13h3v13Z"), (gold, "M0-19q6 9 0 9t0-9Z")])
    })
  }
}

// Nobody vanishes in a fold. They put their heads out through a pocket in the seam.
pub fn draw_faces(pen: Pen, troupe: Troupe, picture: Picture) {
  for pocket in picture.pockets {
    corners = pocket.hem + pocket.hem.reversed().map(at => at + Point(0.0, pocket.depth))
    outline = corners.map(at => "{at.x.to_fixed(1)} {at.y.to_fixed(1)}").join("L")
    stamp(pen, [(orange, "M{outline}Z")])
  }

  troupe.draw_faces(pen, picture.at_seams)
}
