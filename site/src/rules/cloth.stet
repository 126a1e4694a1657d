// The cable that's sewn through the cloth, and how hard it's pulled. A Cloth holds no residents, so
// no fold can do anything to one.
import ./grid { Cell, Room, Side }
import ./knots { Stitch, are_paired, is_on_cable }
import ./pleats { Pleat, Tension, are_in_order, full_tension, leads }

pub type Cloth {
  // The cable's path, from where it left the shaft to the needle.
  pub readonly stitches: List<Stitch> = [],
  pub readonly pleats: List<Pleat> = [],
  pub readonly tension: Tension = 0,
}
  claim are_in_order(@pleats)
  // The cable skips no home on its way.
  claim every i in 1..@stitches.size { @stitches[i].cell.is_beside(@stitches[i - 1].cell) }
  claim if @stitches.is_empty() or @pleats.is_empty() { @tension == 0 }
  claim every pleat in @pleats {
    is_on_cable(@stitches, pleat.left) and is_on_cable(@stitches, pleat.right)
  }
  claim every pleat: Pleat {
    if are_paired(@stitches, pleat.left, pleat.right) { @pleats.has(pleat) }
  }
  // From the first tug until it lies flat again, the cable and its pleats stay as they are.
  claim every method {
    if old @tension > 0 or @tension > 0 { @stitches == old @stitches and @pleats == old @pleats }
  }

pub fn Cloth.new() -> Cloth { Cloth {} }

pub fn Cloth.is_sewn(self) -> Bool { not @stitches.is_empty() }
pub fn Cloth.is_flat(self) -> Bool { @tension == 0 }
pub fn Cloth.is_tight(self) -> Bool { @tension == full_tension }
pub fn Cloth.can_gather(self) -> Bool { @is_sewn() and not @pleats.is_empty() }

// The tension as a share, from 0 to 1.
pub fn Cloth.tightness(self) -> F64 { F64(@tension) / F64(full_tension) }

// Takes the needle into a neighboring cell. Going straight back unpicks the last stitch, unless
// it's tied. Gathered cloth can't be sewn.
pub fn Cloth.sew(edit self, cell: Cell) {
  // Sewing neither unties a knot nor ties one.
  claim @stitches.filter(stitch => stitch.is_tied)
    == (old @stitches).filter(stitch => stitch.is_tied)

  if not @is_flat() { return }
  size = @stitches.size
  if size > 0 and not cell.is_beside(@stitches[size - 1].cell) { return }

  if size > 1 and @stitches[size - 2].cell == cell and not @stitches[size - 1].is_tied {
    @stitches.truncate(size - 1)
  } else {
    @stitches.push(Stitch { cell })
  }

  @pleats = pleats.between(knots.choose(@stitches))
}

// Ties a knot where the needle is.
pub fn Cloth.tie(edit self) {
  claim @stitches.size == old @stitches.size
  claim every at, was in old @stitches {
    is_at_needle = old @is_flat() and at == @stitches.size - 1
    @stitches[at] == Stitch { cell: was.cell, is_tied: was.is_tied or is_at_needle }
  }

  if not @is_flat() or not @is_sewn() { return }
  @stitches[@stitches.size - 1].is_tied = true
  @pleats = pleats.between(knots.choose(@stitches))
}

// Takes out the last stitch, tied or not.
pub fn Cloth.unpick(edit self) {
  claim if old @is_flat() and old @is_sewn() { @stitches.size == old @stitches.size - 1 }

  if not @is_flat() { return }
  _ = @stitches.pop()
  @pleats = pleats.between(knots.choose(@stitches))
}

pub fn Cloth.pull(edit self, tension: Tension) {
  claim if tension == 0 or @can_gather() { @tension == tension }

  @tension = if @can_gather() { tension } else { 0 }
}

pub spec fn are_touching(cloth: Cloth, from: Cell, side: Side, to: Cell) -> Bool {
  any pleat in cloth.pleats { leads(pleat, cloth.tension, from, side, to) }
}

// The room that shares a doorway with this side of `from` just now.
pub fn Cloth.doorway(self, from: Cell, side: Side) -> Room? {
  claim if result is some(to) { are_touching(self, from, side, to) }
  claim every to: Cell {
    if are_touching(self, from, side, to) { result == to }
  }

  // No doorway opens into a fold.
  claim if result is some(to) {
    every pleat in @pleats { not pleat.folds(to.column) }
  }

  if not @is_tight() { return none }
  for pleat in @pleats {
    if pleat.across(from, side) is some(to) { return to }
  }

  none
}

// Each pair of rooms that share a doorway, with the left one first.
pub fn Cloth.doorways(self) -> List<(Room, Room)> {
  grid.rooms.filter_map(left => @doorway(left, :right).map(right => (left, right)))
}

// Whoever goes through a doorway can come straight back.
pub proof fn doorways_open_both_ways(cloth: Cloth, from: Room, side: Side) {
  claim if cloth.doorway(from, side) is some(to) { cloth.doorway(to, side.opposite()) == from }
}

// Two rooms where the needle was put down share a doorway once the cable is tight, if they're far
// enough apart and no other knot gets in their way.
pub proof fn paired_rooms_meet(cloth: Cloth, left: Room, right: Room) {
  require are_paired(cloth.stitches, left, right)
  claim cloth.can_gather()
  claim if cloth.is_tight() { cloth.doorway(left, :right) == right }
}
