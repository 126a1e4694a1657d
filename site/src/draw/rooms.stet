// Prints one cell of the building, with its top left corner at the origin.
import browser
import ../life/households { address, household_in }
import ../life/keepsakes { patch_places }
import ../life/layout { headroom, room_height, room_width }
import ../life/patterns { Pattern, pattern_of }
import ../life/stairs { flight_height, inner_end, outer_end }
import ../rules/grid { Floor, Room, floor_count }
import ./dyes { blue, cream, dyes_of, gold, indigo, ink, orange, rust, scarlet }
import ./furniture
import ./goldwork
import ./motifs
import ./tools { Pen, box, dot, fill, line, placed, stamp, write }

pub fn draw_room(pen: Pen, room: Room, patches: [Pattern], is_embroidered: Bool) {
  pattern = pattern_of(room)
  dyes = dyes_of(pattern.colorway)
  pen.clip(Path2D("M0 0H{room_width}V{room_height}H0Z"), :nonzero)
  box(pen, dyes.wall, 0.0, 0.0, room_width, room_height)
  motifs.repeat(pen, pattern.motif, dyes.tone, room_width, headroom, 24.0)

  // The patches make way for the embroidery, so that it hides none.
  (x, y, scale) = if is_embroidered { (16.0, 23.0, 0.73) } else { (0.0, 0.0, 1.0) }
  placed(pen, x, y, scale, () => draw_patches(pen, patches))
  wash(pen, dyes.wall, patches.size)
  furniture.draw(pen, household_in(room))
  draw_walls(pen)
  if is_embroidered { goldwork.embroider(pen) }
  box(pen, ink, 49.0, headroom + 2.0, 22.0, 11.0)
  write(pen, cream, 9.0, address(room), 60.0, headroom + 7.5)
}

// A wall that fills with patches is dipped in its own dye again, which its residents' clothes were
// chosen to stand out from. The first few are above their heads, and can stay bright.
fn wash(pen: Pen, dye: Str, patch_count: Int) {
  pen.global_alpha = (0.1 * F64(patch_count - 4)).clamp(0.0, 0.72)
  box(pen, dye, 0.0, 0.0, room_width, headroom)
  pen.global_alpha = 1.0
}

fn draw_patches(pen: Pen, patches: [Pattern]) {
  for i, place in patch_places(patches.size) {
    placed(pen, place.center.x, place.center.y, place.scale, () => draw_patch(pen, patches[i], i))
  }
}

fn draw_patch(pen: Pen, pattern: Pattern, number: Int) {
  dyes = dyes_of(pattern.colorway)
  pen.rotate(0.09 * F64(number % 3 - 1))
  stamp(pen, [(dyes.ground, "M-11-11h22v22h-22Z")])
  line(pen, scarlet, 1.2, "M-5-13v4M5-13v4M-5 9v4M5 9v4M-13-5h4M-13 5h4M9-5h4M9 5h4")
  pen.scale(0.8, 0.8)
  fill(pen, dyes.figure, motifs.outline(pattern.motif))
}

pub fn draw_landing(pen: Pen, floor: Floor) {
  box(pen, cream, 0.0, 0.0, room_width, room_height)
  is_top = floor == floor_count - 1
  if is_top {
    for y in 6..80 by 12 { line(pen, orange, 3.5, "M7 {y}l9 6 9-6M95 {y}l9 6 9-6") }
  }

  draw_walls(pen)
  box(pen, ink, 31.0, 0.0, 58.0, room_height)
  line(pen, indigo, 2.5, "M36 2L84 98M84 2L36 98")
  line(pen, blue, 2.0, "M35 0V100M85 0V100")
  dot(pen, indigo, 60.0, 50.0, 13.0)
  write(pen, gold, 17.0, "{floor + 1}", 60.0, 51.0)
  if is_top { return }
  for outward in [-1.0, 1.0] {
    draw_flight(pen, rust, 60.0 + outward * inner_end, room_height, outward)
    draw_flight(pen, orange, 60.0 + outward * outer_end, flight_height, -outward)
  }
}

// A ribbon of five steps, with a spot of wax on each. It rises to the right if `way` is 1, and to
// the left if it's -1.
fn draw_flight(pen: Pen, dye: Str, x: F64, y: F64, way: F64) {
  (run, rise) = ((outer_end - inner_end) / 5.0, flight_height / 5.0)
  outline = "M-3 0{"v{-rise}h{run}".repeat(5)}h6v{2.0 * rise}L{3.0 * run} 0Z"
  placed(pen, x, y, 1.0, () => {
    pen.scale(way, 1.0)
    fill(pen, dye, outline)
    line(pen, ink, 1.2, outline)
    for step in 0..5 {
      dot(pen, cream, run * F64(step) + 2.0, -rise * (F64(step) + 0.5), 1.6)
    }
  })
}

fn draw_walls(pen: Pen) {
  box(pen, ink, 0.0, headroom, room_width, room_height - headroom)
  box(pen, ink, 0.0, 0.0, 2.5, room_height)
  box(pen, ink, room_width - 2.5, 0.0, 2.5, room_height)
  line(pen, cream, 1.0, "M3 .5H117V{headroom}H3Z")
  for x in 5..120 by 10 {
    dot(pen, if x % 20 == 5 { orange } else { cream }, F64(x), headroom + 7.0, 1.6)
  }
}
