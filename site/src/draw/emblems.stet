// The bubbles, notes, hearts and so on that float through the rooms.
import browser
import ../life/crazes { Craze, own_craze }
import ../life/drape { Drape }
import ../life/households { household_in }
import ../life/layout { Point, corner }
import ../life/world { World }
import ../rules/grid
import ./dyes { cream, gold, green, ink, orange, rust, scarlet, sky }
import ./motifs { outline }
import ./sheets { new_sheet }
import ./tools { Pen, Shape, stamp }

const sheet_size = 26.0
const swarm_size = 7

fn shapes(craze: Craze) -> List<Shape> {
  match craze {
    :feast => [
      (orange, "M-8 8V-1H8V8Z"),
      (cream, "M-9 1q0-6 9-6t9 6q-3 3-6 0-3 3-6 0-3 3-6 0Z"),
      (scarlet, "M0-10a2.5 2.5 0 1 0 .1 0Z"),
    ]
    :yawns => [(sky, "M-7-8H7V-4L-1 4H7V8H-7V4L1-4H-7Z")]
    :music => [(ink, "M-3-7L8-10V4A3.5 3.5 0 1 1 6 1V-5L-1-3V7A3.5 3.5 0 1 1-3 3.5Z")]
    :suds => [(sky, "M0-9a9 9 0 1 0 .1 0Z"), (cream, "M-6 0Q-6-6 0-6Q-3-3-6 0Z")]
    :paperwork => [(cream, "M-7-9H7V9H-7ZM-4-4H4M-4 0H4M-4 4H1")]
    :eggs => [(cream, "M0-9C6-8 10 8 0 8S-6-8 0-9Z")]
    :dancing => [(scarlet, outline(:swirls))]
    :sighs => [(sky, "M-6 5A4 4 0 0 1-6-3A6 6 0 0 1 5-2A3.5 3.5 0 0 1 6 5Z")]
    :blooms => [(green, outline(:leaves)), (scarlet, outline(:suns))]
    :ribbons => [(green, "M0 0C-13-14-13 10 0 0C13-14 13 10 0 0L6 9H2L0 3L-2 9H-6Z")]
    :gossip => [(cream, "M-9-8H9V4H0L-6 9V4H-9Z"), (rust, "M-1-6H1V-1H-1ZM-1 .5H1V2H-1Z")]
    :giggles => [(gold, "M0-9a9 9 0 1 0 .1 0ZM-3-4v2M3-4v2"), (rust, "M-5 1H5Q0 10-5 1Z")]
    :stardust => [(gold, outline(:stars))]
    :romance => [(scarlet, "M0 9C-17-3-5-14 0-4C5-14 17-3 0 9Z")]
  }
}

pub type Emblems { sheets: List<Pen> }

pub fn Emblems.new() -> Emblems { Emblems { sheets: Craze.all.map(print_emblem) } }

pub fn Emblems.is_wiped(self) -> Bool { @sheets.any(sheets.is_wiped) }

fn print_emblem(craze: Craze) -> Pen {
  sheet = new_sheet(sheet_size, sheet_size, 3.0)
  sheet.translate(sheet_size / 2.0, sheet_size / 2.0)
  stamp(sheet, shapes(craze))
  sheet
}

// A room with a craze is full of them, and some quiet rooms give off one at a time.
pub fn Emblems.draw(self, pen: Pen, world: World, drape: Drape) {
  var has_someone_home = [false; grid.cell_count]
  for resident in world.block.residents {
    if resident.is_home() { has_someone_home[resident.home.index()] = true }
  }

  for room in grid.rooms {
    if not drape.shows(room) { continue }
    time = world.time * 0.4 + F64(room.index()) * 0.37
    if world.commotion.outbreaks.get(room) is some(outbreak) {
      for i in 0..swarm_size {
        start = corner(room) + Point(12.0 + 16.0 * F64(i), 34.0)
        @float_up(pen, outbreak.craze, drape.place(start), time + 0.38 * F64(i), 20.0)
      }
    } else if has_someone_home[room.index()]
        and household_in(room) is :nap | :band | :bath | :diner {
      @float_up(
        pen,
        own_craze(household_in(room)),
        drape.place(corner(room) + Point(46.0, 36.0)),
        time,
        15.0,
      )
    }
  }
}

fn Emblems.float_up(self, pen: Pen, craze: Craze, start: Point, time: F64, largest: F64) {
  rise = time.floor_mod(1.0)
  size = largest * min(1.0, 6.0 * rise * (1.0 - rise))
  at = start + Point(4.0 * (time * 7.0).sin(), -34.0 * rise)
  pen.draw_image(@sheets[Int(craze)].canvas, at.x - size / 2.0, at.y - size / 2.0, size, size)
}
