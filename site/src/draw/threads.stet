// Picks out a home, with a thread to each home where it has friends.
import browser
import ../life/census { living_in }
import ../life/drape { Drape }
import ../life/keepsakes { homes_met }
import ../life/layout { Point, eyelet }
import ../life/world { World }
import ../rules/grid { Room }
import ./cable { frame }
import ./dyes { cream, green, ink }
import ./tools { Pen, dot, stroke }

pub fn draw(pen: Pen, world: World, drape: Drape, room: Room) {
  if drape.shows(room) { frame(pen, drape, room, green) }
  from = drape.place(eyelet(room))
  for home in homes_met(living_in(room), world.block.friendships) {
    if not drape.shows(home) or not drape.shows(room) { continue }
    to = drape.place(eyelet(home))
    bend = (from + to) / 2.0 - Point(0.0, 0.25 * (to - from).length())
    pen.begin_path()
    pen.move_to(from.x, from.y)
    pen.quadratic_curve_to(bend.x, bend.y, to.x, to.y)
    stroke(pen, ink, 8.0)
    pen.set_line_dash([12.0, 10.0])
    stroke(pen, cream, 4.0)
    pen.set_line_dash(List<F64>())
    dot(pen, cream, to.x, to.y, 10.0)
    dot(pen, green, to.x, to.y, 7.0)
  }
}
