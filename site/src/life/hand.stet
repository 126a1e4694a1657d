// What a press on the canvas takes hold of, and what dragging it does.
import ./camera { Camera }
import ./drape { Drape }
import ./layout { Point, is_in_building, nearest_cell }
import ./needle { Needle }

// These are in the screen's pixels.
const full_pull = 110.0
const tassel_drop = 62.0
const reach = 30.0
const tap_slack = 6.0

pub type Grip = shaft | needle | tassel

pub data Hand { grip: Grip, pointer: Int, start: Point, at: Point, has_moved: Bool = false }

// Where the tassel hangs on the screen, when there's something to pull.
pub fn tassel(needle: Needle, drape: Drape, camera: Camera) -> Point? {
  if needle.phase != :resting or not needle.can_pull() or needle.effort > 0.0 { return none }
  camera.to_screen(needle.hanging_at(drape)) + Point(0.0, tassel_drop)
}

// The elevator is a moving target, so a press anywhere in its shaft catches it.
pub fn grip_at(pixel: Point, needle: Needle, drape: Drape, camera: Camera) -> Grip? {
  if tassel(needle, drape, camera) is some(at) and (pixel - at).length() < reach { return :tassel }
  if not needle.can_steer() { return none }

  point = camera.from_screen(pixel)
  is_on_needle = (point - needle.position).length() < max(85.0, reach / camera.scale())
  is_on_shaft =
    needle.phase == :in_shaft and is_in_building(point) and not nearest_cell(point).is_room()
  if is_on_shaft { :shaft } else if is_on_needle { :needle } else { none }
}

pub fn Hand.move(edit self, to: Point) {
  @at = to
  if (to - @start).length() > tap_slack { @has_moved = true }
}

// The needle can be picked up from the homes around it. Until that's a drag, it's a tap on a home.
pub fn Hand.is_tapping_home(self) -> Bool { @grip == :needle and not @has_moved }

pub fn Hand.work(self, edit needle: Needle, camera: Camera) {
  if @is_tapping_home() { return }
  match @grip {
    :shaft | :needle => needle.steer(camera.from_screen(@at))
    :tassel => needle.pull((@at - @start).length() / full_pull)
  }
}

// A tap on the tassel pulls it tight and leaves it so.
pub fn Hand.release(self, edit needle: Needle, is_canceled: Bool) {
  if @is_tapping_home() { return }
  match @grip {
    :shaft | :needle => needle.put_down()
    :tassel => if @has_moved or is_canceled { needle.let_go() } else { needle.pull(1.0) }
  }
}

// How fast to slide the cloth, in pixels a second, while the needle is held near the screen's edge.
pub fn Hand.scrolling(self, screen: Point) -> Point? {
  edge = 48.0
  inside = Point(max(edge, min(@at.x, screen.x - edge)), max(edge, min(@at.y, screen.y - edge)))
  if @grip != :tassel and @has_moved and inside != @at { (inside - @at) * 8.0 } else { none }
}
