// Draws the elevator, which is a needle with a cabin in its middle.
import browser
import math { pi }
import ../life/drape { Drape }
import ../life/layout { Point }
import ../life/needle { Needle }
import ./dyes { gold, ink, scarlet }
import ./tools { Pen, line, placed, stamp }

const steel = "#e9eef7"

// It shrinks as the cloth gathers, to leave the knotted rooms in view.
fn size(needle: Needle) -> F64 { 1.0 - 0.5 * needle.cloth.tightness() }

pub fn eye(needle: Needle, drape: Drape) -> Point {
  needle.hanging_at(drape)
    - Point(needle.heading.cos(), needle.heading.sin()) * (60.0 * size(needle))
}

// `draw_riders` draws in the cabin's window, whose middle is at the origin.
pub fn draw(pen: Pen, needle: Needle, drape: Drape, draw_riders: fn()) {
  at = needle.hanging_at(drape)
  placed(pen, at.x, at.y, size(needle), () => {
    pen.rotate(needle.heading - pi / 2.0)
    body = "M0-76Q12-76 11-56L9-40Q25-38 25-26V26Q25 36 10 38L0 96L-10 38Q-25 36-25 26V-26Q-25-38-9-40L-11-56Q-12-76 0-76Z"
    line(pen, dyes.shadow(0.55), 10.0, body)
    stamp(pen, [
      (steel, body),
      (ink, "M0-69a4 11 0 1 0 .1 0Z"),
      (scarlet, "M-25-29h50v6h-50ZM-25 23h50v6h-50Z"),
      (gold, "M-20-20h40v40h-40Z"),
    ])
    draw_riders()
  })
}
