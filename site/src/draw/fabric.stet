// Hangs the print on the drape, a strip at a time.
import browser
import ../life/drape { Drape, strip_at, strip_count, strip_width }
import ../life/layout { Point, cloth_height }
import ./print { Print, density }
import ./tools { Pen }

// Draws as if on the flat cloth, with the origin at `at`, so that it bends with the strip there.
pub fn on_cloth(pen: Pen, drape: Drape, at: Point, draw: fn()) {
  (origin, slant) = (drape.place(at), drape.slant(strip_at(at.x)))
  pen.save()
  pen.transform(slant.x, slant.y, 0, 1, origin.x, origin.y)
  draw()
  pen.restore()
}

// Draws the folds from the back forward, or else the cloth that stays in front of them. Each strip
// runs `overlap` units under the next, or a hairline would show between them.
pub fn draw(pen: Pen, print: Print, drape: Drape, is_folded: Bool, overlap: F64) {
  strips = List.filled_by(strip_count, i => i).filter(strip => drape.is_folded(strip) == is_folded)
  (sheet, width) = (print.sheet.canvas, strip_width + overlap)
  for strip in strips.sorted_by(strip => -drape.depth(strip)) {
    x = F64(strip) * strip_width
    on_cloth(pen, drape, Point(x, 0.0), () => {
      pen.draw_image(
        sheet,
        x * density,
        0,
        width * density,
        sheet.height,
        0,
        0,
        width,
        cloth_height,
      )
    })

    if is_folded { shade(pen, drape, [strip]) }
  }

  if not is_folded { shade(pen, drape, strips) }
}

// Shades strips that don't overlap, all at once.
fn shade(pen: Pen, drape: Drape, strips: [Int]) {
  (from, to) = (drape.ribs[strips[0]].top.x, drape.ribs[strips[strips.size - 1] + 1].top.x)
  if from == to { return }
  shadow = pen.create_linear_gradient(from, 0, to, 0)
  pen.begin_path()
  for strip in strips {
    (left, right) = (drape.ribs[strip], drape.ribs[strip + 1])
    for rib in [left, right] {
      along = ((rib.top.x - from) / (to - from)).clamp(0.0, 1.0)
      shadow.add_color_stop(along, "rgb(8 6 36 / {rib.shade.round_to(3)})")
    }

    pen.move_to(left.top.x, left.top.y)
    pen.line_to(right.top.x, right.top.y)
    pen.line_to(right.top.x, right.top.y + cloth_height)
    pen.line_to(left.top.x, left.top.y + cloth_height)
  }

  pen.fill_style = shadow
  pen.fill()
}
