// The shape that the cloth hangs in. It bends only along upright ribs, so placing those places
// everything.
import math { pi, tau }
import ../rules/cloth { Cloth }
import ../rules/grid { Cell }
import ../rules/pleats { Pleat, Tension, full_tension }
import ./layout { Point, cloth_height, left_of, room_height, room_width }

// Every wall is on a rib.
pub const strip_width = 15.0
pub const strip_count = 160

// The cloth is seen from a little above, so what's further back is drawn this much higher.
const tilt = 0.36

// `top` is where the rib's upper end hangs, and `depth` is how far back it has been folded.
pub data Rib { top: Point, depth: F64, shade: F64 }

pub type Drape { pub readonly ribs: List<Rib> }

// `breeze` is the height of the ripples that run along the cloth.
pub fn Drape.new(cloth: Cloth, time: F64, breeze: F64) -> Drape {
  Drape {
    ribs: List.filled_by(strip_count + 1, i => hang(F64(i) * strip_width, cloth, time, breeze)),
  }
}

fn hang(x: F64, cloth: Cloth, time: F64, breeze: F64) -> Rib {
  var rib = Rib { top: Point(x, 0.0), depth: 0.0, shade: 0.0 }
  for pleat in cloth.pleats { rib.gather(x, pleat, cloth.tension) }

  // The ripples go by where a rib has ended up, so two ribs that touch move together.
  phase = rib.top.x / 70.0 - time * 0.8 + (rib.top.x / 190.0 + time * 0.3).sin()
  rib.top.y += breeze * phase.sin() - tilt * rib.depth
  rib.shade += min(0.07, 0.02 * breeze) * (1.0 + phase.cos())
  rib
}

// Adds what one pleat does to the rib that's at `x` on the flat cloth. Each side moves half the
// way.
fn Rib.gather(edit self, x: F64, pleat: Pleat, tension: Tension) {
  (start, end) = (left_of(pleat.left.column + 1), left_of(pleat.right.column))
  pull = F64(tension) / F64(full_tension)
  along = ((x - start) / (end - start)).clamp(0.0, 1.0)
  gap = F64(pleat.gap(tension)) / F64(full_tension) * room_width
  drop = F64(pleat.drop(tension)) / F64(full_tension) * room_height
  @top += Point(gap - (end - start), drop) * (along - 0.5)

  // The cloth on each side curls in toward the seam. That ends within the room, so that it can't
  // disturb the next seam.
  curl = pull * (1.0 - (max(start - x, x - end) / 60.0).clamp(0.0, 1.0)).powi(3)
  @top.y -= 7.0 * curl
  if x <= start or x >= end {
    @shade += 0.3 * curl
    return
  }

  // Between them it first buckles, once for each room, and then bags out behind the seam.
  slack = min(end - start, 480.0)
  wave = tau * (x - start) / room_width
  buckle = pull.sqrt() * (1.0 - 0.6 * pull * pull)
  @top.x += 14.0 * pull * (1.0 - pull) * wave.sin()
    - 0.17 * slack * pull.powi(3) * (tau * along).sin()
  @depth = 32.0 * buckle * (1.0 - wave.cos()) + 0.32 * slack * pull * pull * (pi * along).sin()
  @shade += buckle * (0.18 * (1.0 - wave.cos()) + 0.14 * wave.sin())
}

// The strip that's at `x` on the flat cloth. Strip n lies between ribs n and n + 1.
pub fn strip_at(x: F64) -> Int { (x / strip_width).to_int_clamped(0, strip_count - 1) }

pub fn Drape.breadth(self) -> F64 { @ribs[strip_count].top.x - @ribs[0].top.x }
pub fn Drape.depth(self, strip: Int) -> F64 { @ribs[strip].depth + @ribs[strip + 1].depth }
pub fn Drape.is_folded(self, strip: Int) -> Bool { @depth(strip) > 0.0 }
pub fn Drape.shows(self, cell: Cell) -> Bool { not @is_folded(strip_at(layout.middle(cell).x)) }

// Where one unit to the right on the flat cloth leads, in this strip.
pub fn Drape.slant(self, strip: Int) -> Point {
  (@ribs[strip + 1].top - @ribs[strip].top) / strip_width
}

// Where a point of the flat cloth hangs.
pub fn Drape.place(self, point: Point) -> Point {
  strip = strip_at(point.x)
  @ribs[strip].top + @slant(strip) * (point.x - F64(strip) * strip_width) + Point(0.0, point.y)
}

// The point of the flat cloth that hangs here, leaving out the folds.
pub fn Drape.point_at(self, point: Point) -> Point? {
  for strip in 0..strip_count {
    (left, right) = (@ribs[strip].top, @ribs[strip + 1].top)
    if @is_folded(strip) or not (left.x <= point.x < right.x) { continue }
    x = F64(strip) * strip_width + point.x - left.x
    y = point.y - @place(Point(x, 0.0)).y
    if 0.0 <= y <= cloth_height { return Point(x, y) }
  }

  none
}

expect F64(strip_count) * strip_width == layout.cloth_width
