// What a pleat is, and which rooms it brings together.
import ./grid { Cell, Floor, Room, Side, column_count }

// The central rule of sewing: two knots need a column of cloth between them to fold, so they're at
// least this many columns apart. The types and spec functions that check it have their own words.
pub const narrowest_pleat = 2

pub fn are_far_enough_to_fold(a: Cell, b: Cell) -> Bool {
  (a.column - b.column).abs() >= narrowest_pleat
}

pub const full_tension = 1000

// How hard the cable is pulled. The cloth is flat at 0.
pub type Tension = Int where 0 <= it <= full_tension

// A fold from the top of the cloth to the bottom, which swallows the columns between two knots. If
// the knots are on different floors, one side also slides up until they're level.
pub data Pleat { left: Room, right: Room } where left.column + 2 <= right.column

pub fn Pleat.folds(self, column: Int) -> Bool { @left.column < column < @right.column }

// How far apart the pleat's two sides are, in thousandths of a room's width.
pub fn Pleat.gap(self, tension: Tension) -> Int {
  claim (result == 0) == (tension == full_tension)

  (@right.column - @left.column - 1) * (full_tension - tension)
}

// How far the right side has slid down past the left, in thousandths of a floor.
pub fn Pleat.drop(self, tension: Tension) -> Int { (@right.floor - @left.floor) * tension }

// Whether these rooms are on the two sides of the pleat, with no gap and no step between them.
pub spec fn touch(pleat: Pleat, tension: Tension, left: Cell, right: Cell) -> Bool {
  left.column == pleat.left.column
    and right.column == pleat.right.column
    and pleat.gap(tension) == 0
    and left.floor * full_tension == right.floor * full_tension - pleat.drop(tension)
}

// Whether the wall on this side of `from` touches `to`.
pub spec fn leads(pleat: Pleat, tension: Tension, from: Cell, side: Side, to: Cell) -> Bool {
  if side == :right { touch(pleat, tension, from, to) } else { touch(pleat, tension, to, from) }
}

// The room that will be on this side of `from` once the pleat is shut.
pub fn Pleat.across(self, from: Cell, side: Side) -> Room? {
  claim if result is some(to) { leads(self, full_tension, from, side, to) }
  claim every to: Cell {
    if leads(self, full_tension, from, side, to) { result == to }
  }

  (near, far) = if side == :right { (@left, @right) } else { (@right, @left) }
  if from.column != near.column { return none }
  Cell { column: far.column, floor: try Floor.of(from.floor + far.floor - near.floor) }
}

// Pleats go from left to right, and none swallows a side of another.
pub spec fn are_in_order(pleats: [Pleat]) -> Bool {
  every later in 0..pleats.size {
    every earlier in 0..later { pleats[earlier].right.column <= pleats[later].left.column }
  }
}

// Whether these are both knots, with no other in their columns or between them.
pub spec fn are_consecutive(knots: [Room], left: Room, right: Room) -> Bool {
  knots.has(left) and knots.has(right) and every knot in knots {
    knot == left or knot == right or not (left.column <= knot.column <= right.column)
  }
}

// Makes a pleat from each knot to the next one on its right, if there's cloth between them to fold.
pub fn between(knots: [Room]) -> List<Pleat> {
  claim are_in_order(result)
  claim every pleat in result { knots.has(pleat.left) and knots.has(pleat.right) }
  claim every pleat: Pleat {
    if are_consecutive(knots, pleat.left, pleat.right) { result.has(pleat) }
  }

  var pleats = List<Pleat>()
  var previous: Room? = none
  for column in 0..column_count {
    invariant every pleat in pleats { previous is some(last) and pleat.right.column <= last.column }
    invariant if previous is some(last) { knots.has(last) and last.column < column }
    invariant every knot in knots {
      if knot.column < column { previous is some(last) and knot.column <= last.column }
    }

    invariant every pleat: Pleat {
      if are_consecutive(knots, pleat.left, pleat.right) and pleat.right.column < column {
        pleats.has(pleat)
      }
    }

    right = knots.first_where(knot => knot.column == column) else continue
    if previous is some(left) and are_far_enough_to_fold(left, right) {
      pleats.push(Pleat { left, right })
    }

    previous = right
  }

  pleats
}
