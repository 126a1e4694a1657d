// Hangs the print on the drape, a strip at a time.
import browser
import ../life/drape { Drape, strip_at, strip_count, strip_width }
import ../life/layout { Point, cloth_height }
import ./dyes { shadow }
import ./print { Print, density }
import ./tools { Pen }

// Draws as if on the flat cloth, with the origin at `at`, so that it bends with the strip there.
pub fn on_cloth(pen: Pen, drape: Drape, at: Point, draw: fn()) {
  (origin, slant) = (drape.place(at), drape.slant(strip_at(at.x)))
  pen.save()
  pen.transform(slant.x, slant.y, 0, 1, origin.x, origin.y)
  draw()
  pen.restore()
}

// Draws the folds from the back forward. `pixel` is the size of one, in units of cloth.
pub fn draw_folds(pen: Pen, print: Print, drape: Drape, pixel: F64) {
  strips = List.filled_by(strip_count, i => i).filter(strip => drape.is_folded(strip))
  for strip in strips.sorted_by(strip => -drape.depth(strip)) {
    copy_band(pen, print, drape, strip, strip + 1, pixel)
    on_cloth(pen, drape, Point(F64(strip) * strip_width, 0.0), () => {
      gradient = pen.create_linear_gradient(0, 0, strip_width, 0)
      for end in 0..=1 {
        gradient.add_color_stop(end, shadow(drape.ribs[strip + end].shade))
      }

      pen.fill_style = gradient
      pen.fill_rect(0, 0, strip_width + pixel, cloth_height)
    })
  }
}

// Draws the cloth that stays in front of the folds. Narrow bands are slow to copy, so strips that
// lie in line are copied together.
pub fn draw_front(pen: Pen, print: Print, drape: Drape, pixel: F64) {
  var first = 0
  for strip in 0..strip_count {
    next = strip + 1
    if drape.is_folded(strip) {
      first = next
    } else if next == strip_count or drape.is_folded(next) or bends(drape, first, next + 1, pixel) {
      copy_band(pen, print, drape, first, next, pixel)
      first = next
    }
  }

  shade_front(pen, drape)
}

// Whether any rib between these two is visibly out of line with them.
fn bends(drape: Drape, first: Int, last: Int, pixel: F64) -> Bool {
  (from, to) = (drape.ribs[first].top, drape.ribs[last].top)
  slope = (to.y - from.y) / (to.x - from.x)
  drape.ribs[first..last].any(
    rib => (from.y + slope * (rib.top.x - from.x) - rib.top.y).abs() > 0.3 * pixel
  )
}

// Copies the print between two ribs, and a pixel more, or a hairline would show before the next
// band.
fn copy_band(pen: Pen, print: Print, drape: Drape, first: Int, last: Int, pixel: F64) {
  (from, span) = (drape.ribs[first].top, F64(last - first) * strip_width)
  slant = (drape.ribs[last].top - from) / span
  (sheet, x, width) = (print.sheet.canvas, F64(first) * strip_width, span + pixel)
  pen.save()
  pen.transform(slant.x, slant.y, 0, 1, from.x, from.y)
  pen.draw_image(sheet, x * density, 0, width * density, sheet.height, 0, 0, width, cloth_height)
  pen.restore()
}

fn shade_front(pen: Pen, drape: Drape) {
  (left, right) = (drape.ribs[0].top.x, drape.ribs[strip_count].top.x)
  gradient = pen.create_linear_gradient(left, 0, right, 0)
  for i in 0..=strip_count by 2 {
    rib = drape.ribs[i]
    if rib.depth == 0.0 {
      gradient.add_color_stop((rib.top.x - left) / (right - left), shadow(rib.shade))
    }
  }

  pen.fill_style = gradient
  pen.global_composite_operation = :source_atop
  pen.fill_rect(left, -3.0 * cloth_height, right - left, 7.0 * cloth_height)
  pen.global_composite_operation = :source_over
}
