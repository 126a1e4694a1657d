import ./cloth { Cloth }
import ./grid { Cell, Room, shaft_column }

// The homes to knot, for tests that try many seams.
pub type Stops = List<Room> where 1 <= it.size <= 5

pub fn room(column: Int, floor: Int) -> Room { Cell { column, floor } }

// Sews from the shaft to each room in turn, and ties a knot in each.
pub fn sewn_through(stops: [Room]) -> Cloth {
  var cloth = Cloth()
  var at = Cell { column: shaft_column, floor: stops[0].floor }
  cloth.sew(at)
  for stop in stops {
    while at != stop {
      at = Cell {
        column: at.column + (stop.column - at.column).clamp(-1, 1),
        floor: at.floor + (stop.floor - at.floor).clamp(-1, 1),
      }

      cloth.sew(at)
    }

    cloth.tie()
  }

  cloth
}
