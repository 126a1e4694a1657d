// Draws in tailor's chalk.
import browser
import math { tau }
import ../life/chalk { Chalk, Mark }
import ../life/drape { Drape }
import ../life/households { address }
import ../life/layout { Point, corner, eyelet, headroom, room_width }
import ../life/quest { Ring }
import ../rules/knots { Clash }
import ./dyes { bullion, chalk_blue, chalk_green, chalk_pink, chalk_white, cream, ink, scarlet }
import ./fabric { on_cloth }
import ./tools { Pen, line, stroke, write }

pub fn draw(pen: Pen, drape: Drape, chalk: Chalk, tightness: F64) {
  for ring in chalk.rings { draw_ring(pen, drape, ring, tightness) }
  draw_marks(pen, drape, chalk.marks, tightness)
  for clash in chalk.clashes { draw_undone_knot(pen, drape, clash) }
}

// Strokes the pen's path. A dark edge sets it off from the print, which shows through in specks.
fn rub(pen: Pen, dye: Str, width: F64) {
  stroke(pen, dyes.shadow(0.75), width + 5.0)
  stroke(pen, dye, width)
  pen.save()
  pen.set_line_dash([0.1, 7.0, 2.0, 13.0, 0.1, 4.0, 4.0, 17.0])
  stroke(pen, dyes.shadow(0.3), 0.35 * width)
  pen.restore()
}

// The chalk has gone by the time that the cloth is this tight.
const fading_tightness = 0.7

// Joins each pair of homes with a line.
fn draw_marks(pen: Pen, drape: Drape, marks: [Mark], tightness: F64) {
  if tightness >= fading_tightness { return }
  pen.global_alpha = 1.0 - tightness / fading_tightness
  for mark in marks.sorted_by(it => it.is_wish) { draw_mark(pen, drape, mark) }
  pen.global_alpha = 1.0
}

fn draw_mark(pen: Pen, drape: Drape, mark: Mark) {
  stands_out = mark.is_wish or mark.new_encounter is not none
  (dye, sign) = if mark.is_wish {
    (bullion, "★ ")
  } else if stands_out {
    (chalk_green, "✦ ")
  } else {
    (chalk_white, "")
  }

  from = drape.place(corner(mark.left) + Point(room_width - 8.0, 56.0))
  to = drape.place(corner(mark.right) + Point(8.0, 56.0))
  pen.begin_path()
  trace_line(pen, [from, to])
  for (home, x) in [(mark.left, room_width - 8.0), (mark.right, 8.0)] {
    // A bracket holds the wall that will open, or else a box holds the whole home.
    far = if stands_out { room_width - x } else { x + 0.35 * (room_width / 2.0 - x) }
    corners = [(far, 6.0), (x, 6.0), (x, headroom - 4.0), (far, headroom - 4.0)]
    trace_line(pen, corners.map(it => drape.place(corner(home) + Point(it.0, it.1))))
    if stands_out { pen.close_path() }
  }

  rub(pen, dye, if stands_out { 8.0 } else { 4.0 })

  // A long line is named at both ends, since a phone may show only one.
  is_long = to.x - from.x > 3.5 * room_width
  places: List<Point> = if is_long {
    [from.toward(to, 85.0), to.toward(from, 85.0)]
  } else {
    [(from + to) / 2.0]
  }

  for at in places {
    draw_tag(pen, "{sign}{address(mark.left)}–{address(mark.right)}", at, dye)
  }
}

// It goes a little more than once round, as a hand would. It thins as the cloth gathers, to leave
// the doorways in view.
fn draw_ring(pen: Pen, drape: Drape, ring: Ring, tightness: F64) {
  if not drape.shows(ring.home) { return }
  dye = if ring.is_dashed { chalk_blue } else { chalk_white }
  center = drape.place(corner(ring.home) + Point(room_width, headroom) / 2.0)
  pen.begin_path()
  trace_line(pen, List.filled_by(36, i => {
    angle = tau * (0.55 + F64(i) / 32.0)
    center + Point(68.0 * angle.cos(), 54.0 * angle.sin()) * (0.93 + 0.003 * F64(i))
  }))

  pen.save()
  if ring.is_dashed { pen.set_line_dash([20.0, 19.0]) }
  rub(pen, dye, 10.0 - 7.0 * tightness)
  pen.restore()

  // The ring covers the printed address.
  if tightness == 0.0 {
    draw_tag(pen, address(ring.home), center + Point(0.0, 59.0), dye)
  }
}

// A slack loop with two frayed ends hangs where the knot was.
fn draw_undone_knot(pen: Pen, drape: Drape, clash: Clash) {
  if not drape.shows(clash.undone) { return }
  slack = "M-42 46C-44 14-14 44 8 22C30-8-30-8-8 22C12 42 40 16 42 48"
  frays = "M-42 46l-8 10M-42 46v13M-42 46l8 10M42 48l-8 10M42 48v13M42 48l8 10"
  on_cloth(pen, drape, eyelet(clash.undone), () => {
    for (dye, width) in [(ink, 14.0), (cream, 10.0), (scarlet, 6.0)] {
      line(pen, dye, width, slack)
      line(pen, dye, width / 2.0, frays)
    }

    draw_tag(pen, "too close to {address(clash.held)}", Point(0.0, 76.0), chalk_pink)
  })
}

fn trace_line(pen: Pen, points: [Point]) {
  pen.move_to(points[0].x, points[0].y)
  for point in points[1..] { pen.line_to(point.x, point.y) }
}

fn draw_tag(pen: Pen, text: Str, at: Point, dye: Str) {
  pen.font = "bold 24px Georgia, serif"
  half = pen.measure_text(text).width / 2.0 + 6.0
  pen.begin_path()
  pen.round_rect(at.x - half, at.y - 15.0, 2.0 * half, 30.0, 8.0)
  pen.fill_style = ink
  pen.fill()
  write(pen, dye, 24.0, text, at.x, at.y + 1.0)
}
