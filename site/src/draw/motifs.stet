// The households' motifs. Each is about 20 units across, and is centered on the origin.
import browser
import ../life/households { Motif }
import ./tools { Pen, placed }

pub table outline(motif: Motif) -> Str {
  :fish     => "M-10 0Q-3-9 5-1L10-6V6L5 1Q-3 9-10 0ZM-6-1a1.2 1.2 0 1 0 0-.1Z"
  :moons    => "M3-9A9 9 0 1 0 9 4A7.5 7.5 0 0 1 3-9Z"
  :records  => "M0-9a9 9 0 1 0 .1 0ZM0-6a6 6 0 1 0 .1 0ZM0-3.5a3.5 3.5 0 1 0 .1 0Z"
  :ripples  => "M-10-5q5-6 10 0t10 0v4q-5 6-10 0t-10 0ZM-10 3q5-6 10 0t10 0v4q-5 6-10 0t-10 0Z"
  :keys     => "M-1-1.5A5 5 0 1 0-1 1.5H3V6H5.5V1.5H7.5V6H10V-1.5ZM-5.7-2a2 2 0 1 0 .1 0Z"
  :eggs     => "M0-10C7-9 11 9 0 9S-7-9 0-10ZM0-1a3.2 3.2 0 1 0 .1 0Z"
  :swirls   => "M0 0Q-8-6 0-10Q4-5 0 0Q6-8 10 0Q5 4 0 0Q8 6 0 10Q-4 5 0 0Q-6 8-10 0Q-5-4 0 0Z"
  :spoons   => "M-6-1C-13-12 3-12-4-1V9H-6ZM4 1C-3 12 13 12 6 1V-9H4Z"
  :leaves   => "M-8 9Q-11-8 9-9Q10 8-8 9ZM-5 6L5-5L-3 1Z"
  :diamonds => "M0-10L9 0L0 10L-9 0ZM0-5.5L5 0L0 5.5L-5 0ZM0-2L2 0L0 2L-2 0Z"
  :combs    => "M-2-10H2V-5L8-2V9H5.5V1H3.5V9H1V1H-1V9H-3.5V1H-5.5V9H-8V-2L-2-5Z"
  :suns     => "M0-10L2-5L7-7L5-2L10 0L5 2L7 7L2 5L0 10L-2 5L-7 7L-5 2L-10 0L-5-2L-7-7L-2-5ZM0-2.5a2.5 2.5 0 1 0 .1 0Z"
  :stars    => "M0-10L2.7-3.5L9.5-3L4.3 1.5L6 8.5L0 4.7L-6 8.5L-4.3 1.5L-9.5-3L-2.7-3.5Z"
  :horns    => "M-2 9C-1-8-8-6-6 1C-15-3-5-15 0-3C5-15 15-3 6 1C8-6 1-8 2 9Z"
}

// Repeats a motif over an area, in rows that are offset like bricks.
pub fn repeat(pen: Pen, motif: Motif, dye: Str, width: F64, height: F64, spacing: F64) {
  path = Path2D(outline(motif))
  pen.fill_style = dye
  for row in 0..=(height / spacing).to_int_clamped(0, 99) {
    for column in 0..=(width / spacing).ceil().to_int_clamped(0, 99) {
      x = (F64(column) + F64(row % 2) / 2.0) * spacing
      placed(pen, x, (F64(row) + 0.5) * spacing, spacing / 25.0, () => pen.fill(path, :evenodd))
    }
  }
}
