// A doll is a resident's head and clothes, printed on a small sheet of its own. Their limbs are
// drawn afresh in each frame. It faces right, with the origin between its feet.
import browser
import ../life/census { Body, people }
import ../life/layout { Point }
import ../life/patterns { Pattern }
import ./dyes { brown, cream, dyes_of, gold, ink, scarlet }
import ./motifs
import ./sheets { Painter, new_sheet }
import ./tools { Pen, box, dot, line, placed, stamp }

const density = 3.0
const half_width = 26.0
const height = 70.0

// The bands of friends' patterns, below their own.
const most_bands = 3

const skins: List<Text> = ["#8a4b26", "#6b3a1e", "#a9642f", "#7a4122", "#97562b"]

// A head tie, a cap, a round head of hair, two puffs, and a close crop.
const headwear: List<Text> = [
  "M-8-49Q-15-61-6-63L-2-60Q6-68 13-60Q11-53 7-51Q0-54-8-49Z",
  "M-7.5-51L-6-59H6L7.5-51Q0-54-7.5-51Z",
  "M-8-45A10.5 10.5 0 1 1 8-48Q3-56-5-51Z",
  "M-8-47A8 8 0 0 1 7-51Q0-54-8-47ZM-7-61a4 4 0 1 0 .1 0ZM6-62a4 4 0 1 0 .1 0Z",
  "M-8-46A8 8 0 0 1 7-51Q-3-54-8-46Z",
]

pub fn skin(id: Int) -> Str { skins[id * 3 / 2 % skins.size] }

// The outline of the part that takes a pattern, and where its top and bottom are.
fn garment(body: Body, id: Int) -> (Str, F64, F64) {
  match body {
    :hen => ("M-15-28L-7-22H5L11-22Q15-6 0-6Q-14-6-15-28Z", -24.0, -6.0)
    :goat => ("M-20-34L-14-30H11Q17-14 10-13H-14Q-20-16-18-26Z", -31.0, -13.0)
    _ if id % 2 == 0 => ("M-7-39Q0-42 7-39L10-33L7-30L13-8Q0-5-13-8L-7-30L-10-33Z", -40.0, -7.0)
    else => ("M-7-40H7L13-31L10-28V-11H-10V-28L-13-31Z", -40.0, -11.0)
  }
}

fn face_at(body: Body) -> Point {
  match body {
    :adult | :child => Point(0.0, -50.0)
    :hen => Point(9.0, -27.0)
    :goat => Point(15.0, -37.0)
  }
}

pub type Doll { id: Int, sheet: Pen, worn: List<Pattern> = [] }

pub fn Doll.new(id: Int, painter: Painter) -> Doll {
  sheet = new_sheet(2.0 * half_width, height, density, painter: painter)
  sheet.translate(half_width, height)
  Doll { id, sheet }
}

pub fn Doll.is_wiped(self) -> Bool { sheets.is_wiped(@sheet) }

// Where one of `count` patterns goes: its band from the top, and how far across that it starts,
// from 0 to 1. Once each band has a pattern, they're cut into patchwork.
fn panel(index: Int, count: Int) -> (Int, F64) {
  if index == 0 { return (0, 0.0) }
  band = 1 + (index - 1) % most_bands
  (band, F64((index - 1) / most_bands) / F64((count - band).ceil_div(most_bands)))
}

expect List.filled_by(6, i => panel(i, 6))
  == [(0, 0.0), (1, 0.0), (2, 0.0), (3, 0.0), (1, 0.5), (2, 0.5)]

pub fn Doll.dress(edit self, patterns: [Pattern]) {
  if @worn == patterns { return }
  @worn = patterns
  @sheet.clear_rect(-half_width, -height, 2.0 * half_width, height)
  (outline, top, bottom) = garment(people[@id].body, @id)
  stamp(@sheet, [(dyes_of(patterns[0].colorway).ground, outline)])
  depth = (bottom - top) / F64(min(patterns.size, 1 + most_bands))
  for i, pattern in patterns {
    dyes = dyes_of(pattern.colorway)
    (band, start) = panel(i, patterns.size)
    placed(@sheet, 0.0, 0.0, 1.0, () => {
      @sheet.clip(Path2D(outline), :nonzero)
      @sheet.translate(-20.0, top + depth * F64(band))
      if start > 0.0 {
        @sheet.clip(Path2D("M{10.0 + 20.0 * start} 0h30v{depth}h-30Z"), :nonzero)
      }

      box(@sheet, dyes.ground, 0.0, 0.0, 40.0, 40.0)
      motifs.repeat(@sheet, pattern.motif, dyes.figure, 40.0, 32.0, 9.0)
    })
  }

  line(@sheet, ink, 1.0, outline)
  @draw_head(dyes_of(patterns[patterns.size - 1].colorway).ground)
}

fn Doll.draw_head(self, hat_dye: Str) {
  match people[@id].body {
    :hen => {
      stamp(@sheet, [
        (scarlet, "M4-30q-1-7 3-4q2-5 4 0q5-2 2 4Z"),
        (gold, "M13-29l6 3-6 2Z"),
        (cream, "M9-32a5.5 5.5 0 1 0 .1 0Z"),
      ])
      dot(@sheet, ink, 10.5, -27.5, 1.1)
    }
    :goat => {
      stamp(@sheet, [
        (gold, "M11-39q-1-7-7-8q10-1 11 7Z"),
        (brown, "M17-31l1 8 4-8Z"),
        (cream, "M8-36q4-8 10-3l6 7q-9 6-16-4ZM10-38l-8 3 7 1Z"),
      ])
      dot(@sheet, ink, 16.0, -36.0, 1.1)
    }
    :adult | :child => {
      style = @id % headwear.size
      stamp(@sheet, [
        (skin(@id), "M0-55a8 8 0 1 0 .1 0Z"),
        (if style < 2 { hat_dye } else { ink }, headwear[style]),
      ])
      for x in [-1.0, 4.5] {
        dot(@sheet, cream, x, -47.5, 1.9)
        dot(@sheet, ink, x + 0.5, -47.5, 1.1)
      }

      line(@sheet, cream, 1.0, "M-.5-43.2q2 1.6 4.2 0")
    }
  }
}

// Leaves out whatever is lower than `hidden` units above the feet.
pub fn Doll.draw(self, pen: Pen, hidden: F64) {
  (width, shown) = (2.0 * half_width, height - hidden)
  pen.draw_image(
    @sheet.canvas,
    0,
    0,
    width * density,
    shown * density,
    -half_width,
    -height,
    width,
    shown,
  )
}

// Draws just the face, in a square of this size.
pub fn Doll.draw_face(self, pen: Pen, center: Point, size: F64) {
  from = (face_at(people[@id].body) + Point(half_width - 13.0, height - 15.0)) * density
  to = center - Point(size, size) / 2.0
  pen.draw_image(
    @sheet.canvas,
    from.x,
    from.y,
    26.0 * density,
    26.0 * density,
    to.x,
    to.y,
    size,
    size,
  )
}
