// Chooses which of the stitched rooms stay in view and meet when the cable is pulled.
import ./grid { Cell, Room }

// A plain run of stitches gathers into pleats this many columns wide. The last may be narrower.
const gather_width = 4

// A stitch is tied if the needle was put down there.
pub data Stitch { cell: Cell, is_tied: Bool = false }

// The tied rooms come first, and meet each other directly. If two are too close to fold any cloth
// between them, the later one wins. The rest of the cable then gathers by itself.
pub fn choose(stitches: [Stitch]) -> List<Room> {
  var knots = List<Room>()
  for stitch in reverse stitches {
    is_clear = knots.all(knot => (knot.column - stitch.cell.column).abs() >= 2)
    if stitch.is_tied and stitch.cell.is_room() and is_clear { knots.push(stitch.cell) }
  }

  gather(edit knots, stitches, gather_width)
  gather(edit knots, stitches, gather_width - 1)

  // Even a short seam should make one pleat.
  if knots.size < 2 { gather(edit knots, stitches, 2) }
  knots
}

// Works back along the cable, and knots each room that's `width` columns beyond all the knots.
fn gather(edit knots: List<Room>, stitches: [Stitch], width: Int) {
  for stitch in reverse stitches {
    column = stitch.cell.column
    is_beyond = knots.all(knot => column <= knot.column - width)
      or knots.all(knot => column >= knot.column + width)
    if stitch.cell.is_room() and is_beyond { knots.push(stitch.cell) }
  }
}
