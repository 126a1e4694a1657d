// Everything that doesn't move is printed once, on a sheet that each frame copies from.
import browser
import ../life/layout { Point, cloth_height, cloth_width, corner }
import ../rules/grid { Cell, floor_count, shaft_column }
import ./rooms
import ./surround
import ./tools { Pen, new_sheet, placed }
import ./wax

// The sheet's pixels to each unit of cloth.
pub const density = 2.0

pub type Print { pub readonly sheet: Pen, finish: CanvasPattern }

pub fn Print.new() -> Print {
  sheet = new_sheet(cloth_width, cloth_height, density)
  surround.draw(sheet)
  for floor in 0..floor_count {
    at = corner(Cell { column: shaft_column, floor })
    placed(sheet, at.x, at.y, 1.0, () => rooms.draw_landing(sheet, floor))
  }

  for room in grid.rooms {
    placed(sheet, corner(room).x, corner(room).y, 1.0, () => rooms.draw_room(sheet, room))
  }

  finish =
    sheet.create_pattern(wax.finish(density).canvas, "repeat") else panic("the tile is empty")
  print = Print { sheet, finish }
  print.crackle(Point {}, cloth_width, cloth_height)
  print
}

fn Print.crackle(self, at: Point, width: F64, height: F64) {
  placed(@sheet, 0.0, 0.0, 1.0 / density, () => {
    @sheet.fill_style = @finish
    @sheet.fill_rect(at.x * density, at.y * density, width * density, height * density)
  })
}
