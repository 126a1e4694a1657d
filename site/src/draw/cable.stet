// Draws the cable: its stitches, its knots, and the tassel to pull it by.
import browser
import ../life/drape { Drape, strip_at }
import ../life/layout { Point, cloth_height, corner, eyelet, left_of, room_width, shaft_x }
import ../rules/cloth { Cloth }
import ../rules/grid { Cell }
import ../rules/pleats { Pleat }
import ./dyes { cream, gold, ink, scarlet }
import ./fabric { on_cloth }
import ./surround { spool_y }
import ./tools { Pen, dot, line, placed, stamp, stroke }

const spool = Point(shaft_x, spool_y + 34.0)

pub fn draw_cord(pen: Pen, points: [Point], width: F64 = 4.5) {
  pen.begin_path()
  for point in points { pen.line_to(point.x, point.y) }
  stroke(pen, cream, width * 1.6)
  stroke(pen, scarlet, width)
}

// Draws the stitches that are in the folds, or else those that aren't.
pub fn draw_stitches(pen: Pen, cloth: Cloth, drape: Drape, is_folded: Bool) {
  first = cloth.stitches.first() else return
  if cloth.stitches.size > 1 and drape.is_folded(strip_at(shaft_x)) == is_folded {
    draw_cord(pen, [drape.place(spool), drape.place(eyelet(first.cell))])
  }

  for i in 1..cloth.stitches.size - 1 {
    (a, b) = (eyelet(cloth.stitches[i - 1].cell), eyelet(cloth.stitches[i].cell))

    // A stitch crosses a wall, and each half goes wherever its own room does.
    for (from, to) in [(a, b), (b, a)] {
      if drape.is_folded(strip_at(from.x)) == is_folded { draw_half_stitch(pen, drape, from, to) }
    }
  }
}

fn draw_half_stitch(pen: Pen, drape: Drape, from: Point, to: Point) {
  points = [0.14, 0.26, 0.38, 0.505].map(share => drape.place(from + (to - from) * share))
  dot(pen, ink, points[0].x, points[0].y, 5.0)
  pen.line_cap = :butt
  draw_cord(pen, points)
  pen.line_cap = :round
}

// Draws the loose end of the cable, which runs to the needle's eye.
pub fn draw_end(pen: Pen, cloth: Cloth, drape: Drape, eye: Point) {
  last_hole =
    cloth.stitches.get(cloth.stitches.size - 2).map(stitch => eyelet(stitch.cell)) else spool
  if not drape.is_folded(strip_at(last_hole.x)) { draw_cord(pen, [drape.place(last_hole), eye]) }
}

// Shows what a pull will do, by dimming the cloth that will fold and framing the knotted rooms.
pub fn draw_pleats(pen: Pen, pleats: [Pleat], cloth: Cloth, drape: Drape) {
  for pleat in pleats {
    if cloth.is_flat() {
      dim(pen, drape, left_of(pleat.left.column + 1), left_of(pleat.right.column))
    } else {
      draw_cord(
        pen,
        [drape.place(eyelet(pleat.left)), drape.place(eyelet(pleat.right))],
        width: 2.5,
      )
    }

    for knot in [pleat.left, pleat.right] { draw_knot(pen, drape, knot, cloth.tightness()) }
  }
}

fn dim(pen: Pen, drape: Drape, from: F64, to: F64) {
  ribs = drape.ribs[strip_at(from)..strip_at(to) + 1]
  pen.begin_path()
  for rib in ribs { pen.line_to(rib.top.x, rib.top.y) }
  for rib in reverse ribs { pen.line_to(rib.top.x, rib.top.y + cloth_height) }
  pen.fill_style = dyes.shadow(0.4)
  pen.fill()
}

fn draw_knot(pen: Pen, drape: Drape, knot: Cell, pull: F64) {
  pen.global_alpha = 1.0 - pull
  frame(pen, drape, knot, scarlet)
  pen.global_alpha = 1.0
  on_cloth(pen, drape, eyelet(knot), () => stamp(pen, [
    (scarlet, "M0 0C-16-13-16 13 0 0C16-13 16 13 0 0Z"),
  ]))
}

pub fn frame(pen: Pen, drape: Drape, cell: Cell, dye: Str) {
  points = [(0.0, 0.0), (0.5, 0.0), (1.0, 0.0), (1.0, 88.0), (0.5, 88.0), (0.0, 88.0), (0.0, 0.0)]
  pen.begin_path()
  for (across, y) in points {
    point = drape.place(corner(cell) + Point(across * room_width, y))
    pen.line_to(point.x, point.y)
  }

  stroke(pen, cream, 7.0)
  stroke(pen, dye, 4.0)
}

// The tassel is drawn in the screen's pixels, so that it's always big enough to grab.
pub fn draw_tassel(pen: Pen, from: Point, at: Point) {
  draw_cord(pen, [from, at - Point(0.0, 18.0)], width: 3.0)
  placed(pen, at.x, at.y, 1.0, () => {
    stamp(pen, [
      (scarlet, "M-6-8Q-14 6-14 22Q0 27 14 22Q14 6 6-8Z"),
      (gold, "M0-23a8 8 0 1 0 .1 0Z"),
      (gold, "M-8-9h16v5h-16Z"),
    ])
    line(pen, "#a3122f", 1.2, "M-4-2L-8 21M0-2V23M4-2L8 21")
  })
}
