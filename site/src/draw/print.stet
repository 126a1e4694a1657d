// Everything that doesn't move is printed on one sheet, which each frame copies from.
import browser
import ../life/keepsakes
import ../life/layout { Point, cloth_height, cloth_width, corner, room_height, room_width }
import ../life/patterns { Pattern }
import ../life/wishes { Wishes }
import ../rules/friendships { Friendships }
import ../rules/grid { Cell, Room, floor_count, shaft_column }
import ./rooms
import ./surround
import ./sheets { new_sheet }
import ./tools { Pen, placed }
import ./wax

// The sheet's pixels to each unit of cloth.
pub const density = 2.0

pub type Print {
  pub readonly sheet: Pen,
  finish: CanvasPattern,
  // The patches that each room was last printed with, and whether it was embroidered.
  trimmings: Map<Room, (List<Pattern>, Bool)> = Map(),
}

// The rooms are left for `update` to print.
pub fn Print.new() -> Print {
  sheet = new_sheet(cloth_width, cloth_height, density)
  surround.draw(sheet)
  for floor in 0..floor_count {
    at = corner(Cell { column: shaft_column, floor })
    placed(sheet, at.x, at.y, 1.0, () => rooms.draw_landing(sheet, floor))
  }

  tile = wax.finish(density).canvas
  print = Print {
    sheet,
    finish: sheet.create_pattern(tile, "repeat") else panic("the tile is empty"),
  }

  print.crackle(Point {}, cloth_width, cloth_height)
  print
}

pub fn Print.is_wiped(self) -> Bool { sheets.is_wiped(@sheet) }

// Reprints the rooms whose patches or embroidery have changed.
pub fn Print.update(edit self, friendships: Friendships, wishes: Wishes) {
  for room in grid.rooms {
    patches = keepsakes.patches(room, friendships)
    is_embroidered = not wishes.granted_to(room).is_empty()
    if @trimmings.get(room) == (patches, is_embroidered) { continue }
    at = corner(room)
    placed(@sheet, at.x, at.y, 1.0, () => rooms.draw_room(@sheet, room, patches, is_embroidered))
    @crackle(at, room_width, room_height)
    @trimmings[room] = (patches, is_embroidered)
  }
}

fn Print.crackle(self, at: Point, width: F64, height: F64) {
  placed(@sheet, 0.0, 0.0, 1.0 / density, () => {
    @sheet.fill_style = @finish
    @sheet.fill_rect(at.x * density, at.y * density, width * density, height * density)
  })
}
