// The apartment block is a grid of homes, with the elevator's shaft up the middle.
import json { Json }

pub const column_count = 19
pub const floor_count = 9
pub const shaft_column = 9
pub const cell_count = column_count * floor_count

pub type Column = Int where 0 <= it < column_count
pub type Floor = Int where 0 <= it < floor_count
pub type Side = left | right

pub data Cell { column: Column, floor: Floor }

pub Cell is Json

// A cell that someone can live in.
pub type Room = Cell where it.column != shaft_column

pub fn Side.opposite(self) -> Side {
  if self == :left { :right } else { :left }
}

pub fn Cell.is_room(self) -> Bool { @column != shaft_column }

// The cell's position in a list that has an item for every cell.
pub fn Cell.index(self) -> Int { @floor * column_count + @column }

// Whether the two cells share a wall or a corner.
pub fn Cell.is_beside(self, other: Cell) -> Bool {
  max((@column - other.column).abs(), (@floor - other.floor).abs()) == 1
}

pub type Step = Int where -1 <= it <= 1

// The next room to the right and up. It steps over the shaft, and stops at the building's edge.
pub fn Cell.next_room(self, across: Step, up: Step) -> Room {
  column = (@column + across).clamp(0, column_count - 1)
  past_shaft = if across < 0 { shaft_column - 1 } else { shaft_column + 1 }
  Cell {
    column: if column == shaft_column { past_shaft } else { column },
    floor: (@floor + up).clamp(0, floor_count - 1),
  }
}

// Every room, from left to right and then from the ground up.
pub const rooms: List<Room> = list_rooms()

fn list_rooms() -> List<Room> {
  var found = List<Room>()
  for floor in 0..floor_count {
    for column in 0..column_count {
      if column != shaft_column { found.push(Cell { column, floor }) }
    }
  }

  found
}

expect rooms.size == 162
