// Prints the cloth around the building: the sky, the roof, the street and the selvages.
import browser
import math { tau }
import ../life/layout { cloth_height, cloth_width, margin, roof_y, shaft_x, street_y }
import ./dyes { blue, brown, cream, gold, green, indigo, ink, orange, rust, sky }
import ./motifs
import ./tools { Pen, box, dot, fill, line, placed, stamp, write }

const selvage_height = 26.0

// The elevator's cable hangs from a spool at this height.
pub const spool_y = roof_y - 62.0

pub fn draw(pen: Pen) {
  box(pen, indigo, 0.0, 0.0, cloth_width, cloth_height)
  motifs.repeat(pen, :records, "#263a8e", cloth_width, cloth_height, 40.0)
  for x in 120..2400 by 240 {
    placed(pen, F64(x), roof_y - 30.0, 1.0, () => draw_sunburst(pen))
  }

  draw_roof(pen)
  draw_street(pen)
  for y in 200..1060 by 50 {
    for x in [margin / 2.0, cloth_width - margin / 2.0] {
      dye = if y % 100 == 0 { orange } else { cream }
      placed(pen, x, F64(y), 1.9, () => fill(pen, dye, motifs.outline(:diamonds)))
    }
  }

  draw_selvage(pen, 0.0, "VERITABLE WAX  ✦  GUARANTEED REAL NEIGHBORS")
  draw_selvage(pen, cloth_height - selvage_height, "DESIGN Nº 431  ✦  COLORS MAY RUN NEXT DOOR")
}

fn draw_sunburst(pen: Pen) {
  pen.rotate(-tau / 4.0)
  for petal in 0..=12 {
    stamp(pen, [(if petal % 2 == 0 { orange } else { gold }, "M0-52Q15-76 0-104Q-15-76 0-52Z")])
    pen.rotate(tau / 24.0)
  }

  for ring, dye in [cream, rust, cream, blue, gold, ink] {
    dot(pen, dye, 0.0, 0.0, 50.0 - 8.0 * F64(ring))
  }
}

fn draw_roof(pen: Pen) {
  for x in [240.0, 960.0, 1680.0] {
    placed(pen, x, roof_y - 16.0, 1.0, () => stamp(pen, [
      (brown, "M-18 0l3-22h30l3 22h-4l-3-17h-22l-3 17Z"),
      (sky, "M-20-22v-34h40v34ZM-20-33h40M-20-45h40"),
      (rust, "M-24-56l24-16 24 16Z"),
    ]))
  }

  for x in [480.0, 720.0, 1440.0, 1920.0, 2160.0] {
    placed(pen, x, roof_y - 16.0, 1.0, () => stamp(pen, [
      (green, "M0-16Q-26-30-22-56Q-4-46 0-16Q-12-52 0-78Q12-52 0-16Q4-46 22-56Q26-30 0-16Z"),
      (rust, "M-13-18h26l-4 18h-18Z"),
    ]))
  }

  placed(pen, shaft_x, spool_y, 1.0, () => {
    stamp(pen, [
      (dyes.scarlet, "M-30-34h60v70h-60Z"),
      (cream, "M-42-46h84v12h-84ZM-42 34h84v12h-84Z"),
    ])
    for y in -28..32 by 7 { line(pen, "#a3122f", 1.5, "M-29 {y}l58 4") }
  })

  draw_zigzag(pen, roof_y - 16.0)
}

fn draw_street(pen: Pen) {
  for x in 0..=2400 by 120 {
    outer = if x % 240 == 0 { orange } else { blue }
    for ring, dye in [cream, outer, outer, ink, gold, gold, ink, rust, rust, cream] {
      dot(pen, dye, F64(x), cloth_height - selvage_height, 60.0 - 5.5 * F64(ring))
    }

    placed(pen, F64(x) + 60.0, street_y + 46.0, 2.0, () => fill(pen, gold, motifs.outline(:swirls)))
  }

  draw_zigzag(pen, street_y)
}

fn draw_zigzag(pen: Pen, y: F64) {
  box(pen, cream, 0.0, y, cloth_width, 16.0)
  for x in 0..2400 by 20 { fill(pen, rust, "M{x} {y + 14.0}l10-12 10 12Z") }
}

fn draw_selvage(pen: Pen, y: F64, words: Str) {
  box(pen, cream, 0.0, y, cloth_width, selvage_height)
  for x in 300..2400 by 600 { write(pen, indigo, 15.0, words, F64(x), y + 14.0) }
}
