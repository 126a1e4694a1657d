// Chooses which of the stitched rooms stay in view and meet when the cable is pulled.
import ./grid { Cell, Room }
import ./pleats { are_consecutive, are_far_enough_to_fold, narrowest_pleat }

// A plain run of stitches gathers into pleats this many columns wide. The last may be narrower.
const gather_width = 4

// A stitch is tied if the needle was put down there.
pub data Stitch { cell: Cell, is_tied: Bool = false }

pub spec fn is_on_cable(stitches: [Stitch], cell: Cell) -> Bool {
  any stitch in stitches { stitch.cell == cell }
}

spec fn is_tied_in(stitches: [Stitch], room: Room) -> Bool {
  stitches.has(Stitch { cell: room, is_tied: true })
}

// Whether the needle was put down in this room, and hasn't since been put down in any room in the
// same column or the next.
spec fn is_held(stitches: [Stitch], room: Room) -> Bool {
  any at, stitch in stitches {
    stitch == Stitch { cell: room, is_tied: true } and is_clear_after(stitches, at, room)
  }
}

spec fn is_clear_after(stitches: [Stitch], at: Size, room: Cell) -> Bool {
  every later in at + 1..stitches.size {
    cell = stitches[later].cell
    if stitches[later].is_tied and cell.is_room() { (cell.column - room.column).abs() >= 2 }
  }
}

// Whether both rooms are held, and the needle wasn't put down in a room between their columns.
pub spec fn are_paired(stitches: [Stitch], left: Room, right: Room) -> Bool {
  left.column + 2 <= right.column
    and is_held(stitches, left)
    and is_held(stitches, right)
    and every stitch in stitches {
      not (stitch.is_tied
        and stitch.cell.is_room()
        and left.column < stitch.cell.column < right.column)
    }
}

// The tied rooms come first, and meet each other directly. The rest of the cable then gathers by
// itself.
pub fn choose(stitches: [Stitch]) -> List<Room> {
  claim every knot in result { is_on_cable(stitches, knot) }
  claim every left: Room {
    every right: Room {
      if are_paired(stitches, left, right) { are_consecutive(result, left, right) }
    }
  }

  var knots = tied_rooms(stitches)
  gather(edit knots, stitches, gather_width)
  gather(edit knots, stitches, gather_width - 1)

  // Even a short seam should make one pleat.
  if knots.size < 2 { gather(edit knots, stitches, narrowest_pleat) }
  knots
}

// If two are too close to fold any cloth between them, the later one wins.
fn tied_rooms(stitches: [Stitch]) -> List<Room> {
  claim every knot in result { is_tied_in(stitches, knot) }
  claim every room: Room {
    if is_held(stitches, room) { result.has(room) }
  }

  claim every a in result {
    every b in result {
      if a.column == b.column { a == b }
    }
  }

  var knots = List<Room>()
  for at, stitch in reverse stitches {
    invariant every knot in knots { is_tied_in(stitches[at..], knot) }

    is_clear = knots.all(knot => are_far_enough_to_fold(knot, stitch.cell))
    if stitch.is_tied and stitch.cell.is_room() and is_clear { knots.push(stitch.cell) }
  }

  knots
}

// A knot that came undone, and the later one that it's too close to.
pub data Clash { undone: Room, held: Room }

// Those of the latest knot come first. A room that was tied more than once is listed once, or else
// holds.
pub fn clashes(stitches: [Stitch]) -> List<Clash> {
  tied = stitches.filter(it => it.is_tied).filter_map(it => Room.of(it.cell))
  var found = List<Clash>()
  for held in tied_rooms(stitches) {
    for undone in reverse tied {
      is_close = undone != held and not are_far_enough_to_fold(undone, held)
      if is_close and not found.any(it => it.undone == undone) {
        found.push(Clash { undone, held })
      }
    }
  }

  found
}

// Works back along the cable, and knots each room that's `width` columns beyond all the knots.
fn gather(edit knots: List<Room>, stitches: [Stitch], width: Int) {
  require width > 0
  claim every knot in knots { (old knots).has(knot) or is_on_cable(stitches, knot) }

  // It never comes between two knots.
  claim every left: Room {
    every right: Room {
      if are_consecutive(old knots, left, right) { are_consecutive(knots, left, right) }
    }
  }

  for stitch in reverse stitches {
    column = stitch.cell.column
    is_beyond = knots.all(knot => column <= knot.column - width)
      or knots.all(knot => column >= knot.column + width)
    if stitch.cell.is_room() and is_beyond { knots.push(stitch.cell) }
  }
}
