// Hangs the print on the drape, a strip at a time.
import browser
import ../life/drape { Drape, strip_at, strip_width }
import ../life/layout { Point, cloth_height }
import ./print { Print, density }
import ./tools { Pen }

// Draws as if on the flat cloth, with the origin at `at`, so that it bends with the strip there.
pub fn on_cloth(pen: Pen, drape: Drape, at: Point, draw: fn()) {
  (origin, slant) = (drape.place(at), drape.slant(strip_at(at.x)))
  pen.save()
  pen.transform(slant.x, slant.y, 0, 1, origin.x, origin.y)
  draw()
  pen.restore()
}

// Each strip runs `overlap` units under the next, or a hairline would show between them.
pub fn draw_strip(pen: Pen, print: Print, drape: Drape, strip: Int, overlap: F64) {
  x = F64(strip) * strip_width
  width = strip_width + overlap
  on_cloth(pen, drape, Point(x, 0.0), () => {
    sheet = print.sheet.canvas
    pen.draw_image(sheet, x * density, 0, width * density, sheet.height, 0, 0, width, cloth_height)
    shadow = pen.create_linear_gradient(0, 0, strip_width, 0)
    shadow.add_color_stop(0, "rgb(8 6 36 / {drape.ribs[strip].shade})")
    shadow.add_color_stop(1, "rgb(8 6 36 / {drape.ribs[strip + 1].shade})")
    pen.fill_style = shadow
    pen.fill_rect(0, 0, width, cloth_height)
  })
}
