// Which part of the cloth is on the screen.
import extra/gestures { Motion }
import ../rules/cloth { Cloth }
import ./drape { Drape }
import ./layout { Point, cloth_height, cloth_width, easing, middle, room_width }

const largest_scale = 3.0

// The share of the screen that the whole cloth takes.
const fullness = 0.97

// Below this scale the residents are too small to make out, so a phone starts with part of the
// cloth.
const legible_scale = 0.35

// `zoom` is 1 when the whole cloth just fits.
pub data Shot { center: Point = Point(cloth_width / 2.0, cloth_height / 2.0), zoom: F64 = 1.0 }

pub type Camera {
  // The canvas's size, in CSS pixels.
  pub size: Point,
  pub readonly shot: Shot = Shot {},
  goal: Shot? = none,
  before_close_up: Shot? = none,
  was_tight: Bool = false,
  // How wide the cloth hangs, and how far slanted pleats have slid any of it up and down.
  breadth: F64 = cloth_width,
  rise: F64 = 0.0,
  drop: F64 = 0.0,
}

pub fn Camera.new(size: Point) -> Camera {
  var camera = Camera { size }
  if camera.fitting_scale() < legible_scale {
    camera.shot.zoom = max(legible_scale, 0.94 * size.y / cloth_height) / camera.fitting_scale()
  }

  camera
}

fn Camera.fitting_scale(self) -> F64 {
  max(0.01, fullness * min(@size.x / cloth_width, @size.y / cloth_height))
}

pub fn Camera.scale(self) -> F64 { @fitting_scale() * @shot.zoom }
pub fn Camera.can_zoom_in(self) -> Bool { @scale() < largest_scale - 0.01 }
pub fn Camera.can_zoom_out(self) -> Bool { @shot.zoom > 1.01 }

pub fn Camera.to_screen(self, point: Point) -> Point {
  (point - @shot.center) * @scale() + @size / 2.0
}

pub fn Camera.from_screen(self, pixel: Point) -> Point {
  (pixel - @size / 2.0) / @scale() + @shot.center
}

// Whether a point is on the screen, or within `reach` units of it.
pub fn Camera.sees(self, point: Point, reach: F64) -> Bool {
  (offset, half) = (point - @shot.center, @size / (2.0 * @scale()))
  offset.x.abs() < half.x + reach and offset.y.abs() < half.y + reach
}

// Keeps what was under a gesture under it.
pub fn Camera.follow(edit self, motion: Motion) {
  held = @from_screen(Point(motion.x - motion.dx, motion.y - motion.dy))
  @shot = @limited(Shot { ..@shot, zoom: @shot.zoom * motion.scale })
  @shot.center += held - @from_screen(Point(motion.x, motion.y))
  @shot = @limited(@shot)
  @goal = none
}

// Cuts to a point, unless it's well in view already.
pub fn Camera.show(edit self, point: Point) {
  if @sees(point, -room_width) { return }
  @shot = @limited(Shot { ..@shot, center: point })
  @goal = none
}

// The nearest shot that doesn't lose the cloth.
fn Camera.limited(self, shot: Shot) -> Shot {
  zoom = max(1.0, min(shot.zoom, largest_scale / @fitting_scale()))
  whole = Shot {}.center
  reach = (Point(@breadth, cloth_height) - @size * (fullness / (zoom * @fitting_scale()))) / 2.0
  (across, up, down) = (max(0.0, reach.x), max(0.0, reach.y + @rise), max(0.0, reach.y + @drop))
  offset = shot.center - whole
  Shot { center: whole + Point(offset.x.clamp(-across, across), offset.y.clamp(-up, down)), zoom }
}

// Keeps the cloth in view as it gathers, and looks at the knots as it comes tight.
pub fn Camera.watch(edit self, cloth: Cloth, is_still: Bool) {
  drape = Drape(cloth, 0.0, 0.0)
  (@breadth, @rise, @drop) = (drape.breadth(), 0.0, 0.0)
  for rib in drape.ribs {
    if rib.depth == 0.0 {
      (@rise, @drop) = (max(@rise, -rib.top.y), max(@drop, rib.top.y))
    }
  }

  @shot = @limited(@shot)
  has_just_shut = cloth.is_tight() and not @was_tight
  @was_tight = cloth.is_tight()
  if not has_just_shut { return }

  left = drape.place(middle(cloth.pleats[0].left))
  right = drape.place(middle(cloth.pleats[cloth.pleats.size - 1].right))
  row = (left + right) / 2.0
  if is_still { @show(row) } else { @close_up(row, right.x - left.x + 1.2 * room_width) }
}

// Glides in on a row of rooms that's `width` units long.
fn Camera.close_up(edit self, row: Point, width: F64) {
  @before_close_up = @before_close_up else @goal else @shot
  scale = min(@size.x / width, max(1.0, @size.y / 560.0))
  @goal = @limited(Shot { center: row, zoom: scale / @fitting_scale() })
}

pub fn Camera.end_close_up(edit self) {
  if @before_close_up.take() is some(shot) { @goal = shot }
}

pub fn Camera.advance(edit self, seconds: F64) {
  goal = @goal else return
  share = easing(if @before_close_up is none { 4.0 } else { 1.3 }, seconds)
  @shot.center += (goal.center - @shot.center) * share
  @shot.zoom += (goal.zoom - @shot.zoom) * share
}
