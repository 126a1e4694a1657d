// The finish that makes the print look like cloth: the veins where dye seeped through cracks in the
// wax, the specks where wax clung, and the weave.
import browser
import math { tau }
import random { Rng }
import ./sheets { new_sheet }
import ./tools { Pen, box, dot, line, placed }

// This isn't a multiple of a room's size, so that no two rooms crack alike.
const tile_size = 530.0

// Returns a tile that repeats without a join.
pub fn finish(density: F64) -> Pen {
  tile = new_sheet(tile_size, tile_size, density)
  var rng = random.new(1846)
  for _ in 0..60 { draw_vein(tile, "rgb(14 20 84 / 0.42)", edit rng) }
  for _ in 0..26 { draw_vein(tile, "rgb(255 236 200 / 0.3)", edit rng) }
  for _ in 0..420 {
    (x, y) = (rng.float() * tile_size, rng.float() * tile_size)
    dot(tile, "rgb(255 240 210 / 0.25)", x, y, 0.4 + 1.5 * rng.float() * rng.float())
  }

  for thread in 0..265 {
    box(tile, "rgb(0 0 30 / 0.07)", F64(thread) * 2.0, 0.0, 0.5, tile_size)
    box(tile, "rgb(255 250 235 / 0.07)", 0.0, F64(thread) * 2.0, tile_size, 0.5)
  }

  tile
}

fn draw_vein(tile: Pen, dye: Str, edit rng: Rng) {
  var outline = "M{rng.float() * tile_size} {rng.float() * tile_size}"
  var heading = rng.float() * tau
  for _ in 0..rng.between(8, 34) {
    heading += 0.5 * rng.normal()
    (x, y) = (7.0 * heading.cos(), 7.0 * heading.sin())
    outline.add("l{x} {y}")
    if rng.chance(0.15) { outline.add("l{x - y} {x + y}m{y - x} {-x - y}") }
  }

  width = 0.3 + 0.8 * rng.float() * rng.float()
  for x in [-tile_size, 0.0, tile_size] {
    for y in [-tile_size, 0.0, tile_size] {
      placed(tile, x, y, 1.0, () => line(tile, dye, width, outline))
    }
  }
}
