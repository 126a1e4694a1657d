// Everything that doesn't move is printed once, on a sheet that each frame copies from.
import browser
import ../life/layout { cloth_height, cloth_width, corner }
import ../rules/grid { Cell, floor_count, shaft_column }
import ./rooms
import ./tools { Pen, new_sheet, placed }

// The sheet's pixels to each unit of cloth.
pub const density = 2.0

pub type Print { pub readonly sheet: Pen }

pub fn Print.new() -> Print {
  sheet = new_sheet(cloth_width, cloth_height, density)
  for floor in 0..floor_count {
    at = corner(Cell { column: shaft_column, floor })
    placed(sheet, at.x, at.y, 1.0, () => rooms.draw_landing(sheet, floor))
  }

  for room in grid.rooms {
    placed(sheet, corner(room).x, corner(room).y, 1.0, () => rooms.draw_room(sheet, room))
  }

  Print { sheet }
}
