// The page's state, and the ways to change it.
import extra/gestures { Motion }
import ./life/camera { Camera }
import ./life/drape { Drape }
import ./life/layout { Point }
import ./rules/cloth { Cloth }

var time = 0.0
pub var camera = Camera(Point(1200.0, 600.0))
pub live drape = Drape(Cloth(), @time, 2.5)

pub fn start(size: Point) { @camera = Camera(size) }

pub fn advance(seconds: F64, size: Point) {
  @time += seconds
  @camera.size = size
  @camera.advance(seconds)
}

pub fn move_camera(motion: Motion) { @camera.follow(motion) }

pub fn zoom(scale: F64) {
  move_camera(Motion { x: @camera.size.x / 2.0, y: @camera.size.y / 2.0, scale })
}
