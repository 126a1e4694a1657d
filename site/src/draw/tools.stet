// Small helpers for drawing on a canvas. Outlines are written as SVG path data.
import browser
import math { tau }
import ./dyes { cream, ink }

// Change any of its settings but `miter_limit`, by which sheets.stet notices a graphics reset.
pub type Pen = CanvasRenderingContext2D

// A dye, and the outline that it fills.
pub type Shape = (Str, Str)

pub fn fill(pen: Pen, dye: Str, outline: Str) {
  pen.fill_style = dye
  pen.fill(Path2D(outline), :evenodd)
}

pub fn line(pen: Pen, dye: Str, width: F64, outline: Str) {
  pen.stroke_style = dye
  pen.line_width = width
  pen.stroke(Path2D(outline))
}

// Strokes the pen's current path.
pub fn stroke(pen: Pen, dye: Str, width: F64) {
  pen.stroke_style = dye
  pen.line_width = width
  pen.stroke()
}

pub fn box(pen: Pen, dye: Str, x: F64, y: F64, width: F64, height: F64) {
  pen.fill_style = dye
  pen.fill_rect(x, y, width, height)
}

pub fn dot(pen: Pen, dye: Str, x: F64, y: F64, radius: F64) {
  pen.fill_style = dye
  pen.begin_path()
  pen.arc(x, y, radius, 0, tau)
  pen.fill()
}

// Prints shapes as a wax block does, with dark outlines and a pale rim where the wax kept the dye
// off.
pub fn stamp(pen: Pen, shapes: [Shape]) {
  for (_, outline) in shapes { line(pen, cream, 3.2, outline) }
  for (dye, outline) in shapes {
    fill(pen, dye, outline)
    line(pen, ink, 1.0, outline)
  }
}

// Draws with the origin moved to a point, and everything scaled.
pub fn placed(pen: Pen, x: F64, y: F64, scale: F64, draw: fn()) {
  pen.save()
  pen.transform(scale, 0, 0, scale, x, y)
  draw()
  pen.restore()
}

pub fn write(pen: Pen, dye: Str, size: F64, text: Str, x: F64, y: F64) {
  pen.font = "bold {size}px Georgia, serif"
  pen.text_align = :center
  pen.text_baseline = :middle
  pen.fill_style = dye
  pen.fill_text(text, x, y)
}
