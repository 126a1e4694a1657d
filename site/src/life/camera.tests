import ../rules/grid { Room }
import ../rules/helpers { Stops, sewn_through }

test "zooming keeps the point under the pointer where it is" {
  var camera = Camera(Point(1200.0, 600.0))
  before = camera.from_screen(Point(800.0, 200.0))
  camera.follow(Motion { x: 800.0, y: 200.0, scale: 3.0 })
  expect camera.shot.zoom == 3.0
  expect (camera.to_screen(before) - Point(800.0, 200.0)).length() < 0.001
}

test "the cloth can't be dragged off the screen" {
  var camera = Camera(Point(390.0, 600.0))
  camera.follow(Motion { x: 0.0, y: 0.0, dx: each(-99999.0, 99999.0), dy: 99999.0 })
  expect 0.0 < camera.shot.center.x < cloth_width and 0.0 < camera.shot.center.y < cloth_height
}

test "a close-up ends where the person had left the camera, even if another interrupts its return" {
  var camera = Camera(Point(1200.0, 600.0))
  for _ in 0..2 {
    camera.close_up(Point(1500.0, 300.0), 400.0)
    camera.advance(9.0)
    expect camera.shot.zoom > 2.0
    camera.end_close_up()
    camera.advance(0.1)
  }

  camera.advance(9.0)
  expect camera.shot.zoom.is_near(1.0, 0.001)
}

test "the cloth stays in the middle while all of it is in view" {
  var camera = Camera(Point(1000.0, 600.0))
  camera.follow(Motion { x: 0.0, y: 0.0, dx: 100.0, dy: 100.0 })
  expect (camera.shot.center - Shot {}.center).length() < 0.001
}

type Pixels = Int where 250 <= it <= 2500
type Zoom = Int where 1 <= it <= 8

test "wherever the camera was, a pull shows a knot, and every home that's showing can be dragged to" (
  stops: Stops,
  width: Pixels,
  height: Pixels,
  zoom: Zoom,
  watched: Room,
  is_still: Bool,
) {
  var camera = Camera(Point(F64(width), F64(height))), cloth = sewn_through(stops)
  camera.follow(Motion { x: 0.0, y: 0.0, scale: F64(zoom) })
  drag_to(edit camera, middle(watched))
  for tension in [300, 600, 900, 1000] {
    cloth.pull(tension)
    camera.watch(cloth, is_still)
    camera.advance(9.0)
    expect (camera.shot.center.x - cloth_width / 2.0).abs() < Drape(cloth, 0.0, 0.0).breadth() / 2.0
  }

  hanging = Drape(cloth, 0.0, 0.0)
  knots = cloth.pleats.flat_map(pleat => [pleat.left, pleat.right])
  expect knots.is_empty()
    or knots.any(knot => camera.sees(hanging.place(middle(knot)), room_width / 4.0))
  for home in grid.rooms.filter(room => hanging.shows(room)) {
    drag_to(edit camera, hanging.place(middle(home)))
    expect camera.sees(hanging.place(middle(home)), 0.0)
  }
}

fn drag_to(edit camera: Camera, point: Point) {
  way = camera.size / 2.0 - camera.to_screen(point)
  camera.follow(Motion { x: 0.0, y: 0.0, dx: way.x, dy: way.y })
}
