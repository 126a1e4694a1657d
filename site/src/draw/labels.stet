// Labels like those sewn into a hem. They're drawn in the screen's pixels, to be legible at any
// zoom.
import browser
import ../life/layout { Point }
import ./dyes { cream, ink, scarlet }
import ./tools { Pen, stroke, write }

// The label is moved sideways if that keeps it on a screen that's `screen_width` wide.
pub fn draw(pen: Pen, text: Str, at: Point, screen_width: F64, dye: Str = cream) {
  pen.font = "bold 15px Georgia, serif"
  half = pen.measure_text(text).width / 2.0 + 11.0
  x = max(half + 4.0, min(at.x, screen_width - half - 4.0))
  pen.begin_path()
  pen.round_rect(x - half, at.y - 14.0, 2.0 * half, 28.0, 5.0)
  stroke(pen, ink, 5.0)
  pen.fill_style = dye
  pen.fill()
  pen.set_line_dash([4.0, 4.0])
  stroke(pen, scarlet, 1.5)
  pen.set_line_dash(List<F64>())
  write(pen, ink, 15.0, text, x, at.y + 1.0)
}
