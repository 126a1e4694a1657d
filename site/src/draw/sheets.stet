// A sheet is a canvas that isn't on the page. What doesn't move is drawn on one just once, and
// copied to the page in each frame.
import browser
import ./tools { Pen }

// What draws on a sheet. A browser uses its GPU, if it has one, unless it's told not to.
pub type Painter = gpu | cpu

// When a browser resets its graphics, it gives each sheet back blank, with a new canvas's settings.
// So each sheet is marked by one setting, which nothing else may change. It's the miter limit,
// since that has no effect on the round joins that everything is drawn with.
const mark = 7.0

pub fn is_wiped(sheet: Pen) -> Bool { sheet.miter_limit != mark }

// It has `density` pixels to each unit.
pub fn new_sheet(width: F64, height: F64, density: F64, painter: Painter = :gpu) -> Pen {
  canvas = document.create_element("canvas")
  canvas.width = (width * density).ceil()
  canvas.height = (height * density).ceil()

  // Nothing reads a sheet back, but promising to is the way to keep a canvas off the GPU.
  pen = canvas.get_context("2d", will_read_frequently: if painter == :cpu { true } else { none })
    else panic("the browser has no 2D canvas")
  pen.scale(density, density)
  pen.line_cap = :round
  pen.line_join = :round
  pen.miter_limit = mark
  pen
}
