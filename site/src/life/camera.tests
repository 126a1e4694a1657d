test "zooming keeps the point under the pointer where it is" {
  var camera = Camera(Point(1200.0, 600.0))
  before = camera.from_screen(Point(800.0, 200.0))
  camera.follow(Motion { x: 800.0, y: 200.0, scale: 3.0 })
  expect camera.shot.zoom == 3.0
  expect (camera.to_screen(before) - Point(800.0, 200.0)).length() < 0.001
}

test "the cloth can't be dragged off the screen" {
  var camera = Camera(Point(390.0, 600.0))
  camera.follow(Motion { x: 0.0, y: 0.0, dx: each(-99999.0, 99999.0), dy: 99999.0 })
  expect 0.0 < camera.shot.center.x < cloth_width and 0.0 < camera.shot.center.y < cloth_height
}

test "a close-up ends where the person had left the camera, even if another interrupts its return" {
  var camera = Camera(Point(1200.0, 600.0))
  for _ in 0..2 {
    camera.close_up(Point(1500.0, 300.0), 400.0, 2000.0)
    camera.advance(9.0)
    expect camera.shot.zoom > 2.0
    camera.end_close_up()
    camera.advance(0.1)
  }

  camera.advance(9.0)
  expect camera.shot.zoom.is_near(1.0, 0.001)
}

test "the cloth stays in the middle while all of it is in view" {
  var camera = Camera(Point(1000.0, 600.0))
  camera.follow(Motion { x: 0.0, y: 0.0, dx: 100.0, dy: 100.0 })
  expect (camera.shot.center - Shot {}.center).length() < 0.001
}
