// The signposts at the screen's edge, which lead to a chosen wish's homes.
import ../rules/grid { Room }
import ./camera { Camera }
import ./drape { Drape }
import ./layout { Point, middle }
import ./wishes { Wish }

// The room that one needs, in the screen's pixels.
const footprint = Point(72.0, 46.0)

// `heading` is in radians clockwise from the right.
pub data Signpost { home: Room, at: Point, heading: F64 }

pub fn signposts(wish: Wish, drape: Drape, camera: Camera) -> List<Signpost> {
  var posts = List<Signpost>()
  for home in wish.homes() {
    place = drape.place(middle(home))
    if not drape.shows(home) or camera.sees(place, 0.0) { continue }
    goal = camera.to_screen(place)
    var at = nearest_spot(goal, camera.size)
    if posts.first() is some(other) and overlap(at, other.at) {
      at.y = other.at.y + footprint.y.copysign(camera.size.y / 2.0 - other.at.y)
    }

    posts.push(Signpost { home, at, heading: (goal.y - at.y).atan2(goal.x - at.x) })
  }

  posts
}

fn overlap(a: Point, b: Point) -> Bool {
  (a.x - b.x).abs() < footprint.x - 1.0 and (a.y - b.y).abs() < footprint.y - 1.0
}

// It keeps clear of the legend in the middle of the top, and the zoom buttons at the bottom right.
fn nearest_spot(goal: Point, screen: Point) -> Point {
  half = footprint / 2.0
  x = max(half.x, min(goal.x, screen.x - half.x))
  top = if (x - screen.x / 2.0).abs() < 120.0 { 60.0 } else { 0.0 }
  bottom = screen.y - (if x > screen.x - 160.0 { 44.0 } else { 0.0 })
  Point(x, max(top + half.y, min(goal.y, bottom - half.y)))
}
