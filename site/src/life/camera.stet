// Which part of the cloth is on the screen.
import extra/gestures { Motion }
import ../rules/cloth { Cloth }
import ./drape { Drape }
import ./layout { Point, cloth_height, cloth_width, easing, middle, room_width }

const largest_scale = 3.0

// The share of the screen that the whole cloth takes.
const fullness = 0.97

// Below this scale the residents are too small to make out, so a phone starts with part of the
// cloth.
const legible_scale = 0.35

// `zoom` is 1 when the whole cloth just fits.
pub data Shot { center: Point = Point(cloth_width / 2.0, cloth_height / 2.0), zoom: F64 = 1.0 }

pub type Camera {
  // The canvas's size, in CSS pixels.
  pub size: Point,
  pub readonly shot: Shot = Shot {},
  goal: Shot? = none,
  before_close_up: Shot? = none,
  was_tight: Bool = false,
}

pub fn Camera.new(size: Point) -> Camera {
  var camera = Camera { size }
  if camera.fitting_scale() < legible_scale {
    camera.shot.zoom = max(legible_scale, 0.94 * size.y / cloth_height) / camera.fitting_scale()
  }

  camera
}

fn Camera.fitting_scale(self) -> F64 {
  max(0.01, fullness * min(@size.x / cloth_width, @size.y / cloth_height))
}

pub fn Camera.scale(self) -> F64 { @fitting_scale() * @shot.zoom }
pub fn Camera.can_zoom_in(self) -> Bool { @scale() < largest_scale - 0.01 }
pub fn Camera.can_zoom_out(self) -> Bool { @shot.zoom > 1.01 }

pub fn Camera.to_screen(self, point: Point) -> Point {
  (point - @shot.center) * @scale() + @size / 2.0
}

pub fn Camera.from_screen(self, pixel: Point) -> Point {
  (pixel - @size / 2.0) / @scale() + @shot.center
}

// Whether a point is on the screen, or within `reach` units of it.
pub fn Camera.sees(self, point: Point, reach: F64) -> Bool {
  (offset, half) = (point - @shot.center, @size / (2.0 * @scale()))
  offset.x.abs() < half.x + reach and offset.y.abs() < half.y + reach
}

// Keeps what was under a gesture under it.
pub fn Camera.follow(edit self, motion: Motion) {
  held = @from_screen(Point(motion.x - motion.dx, motion.y - motion.dy))
  @shot = @limited(Shot { ..@shot, zoom: @shot.zoom * motion.scale })
  @shot.center += held - @from_screen(Point(motion.x, motion.y))
  @shot = @limited(@shot)
  @goal = none
}

// The nearest shot that doesn't lose the cloth. Slanted pleats make it taller, so the camera can go
// further up and down than sideways.
fn Camera.limited(self, shot: Shot) -> Shot {
  zoom = max(1.0, min(shot.zoom, largest_scale / @fitting_scale()))
  whole = Shot {}.center
  reach = whole - @size * (fullness / (2.0 * zoom * @fitting_scale()))
  across = max(0.0, reach.x)
  down = if @before_close_up is none { max(0.0, reach.y) } else { cloth_height * 0.8 }
  offset = shot.center - whole
  Shot { center: whole + Point(offset.x.clamp(-across, across), offset.y.clamp(-down, down)), zoom }
}

// Looks at the knots as the cloth comes tight.
pub fn Camera.watch(edit self, cloth: Cloth, is_still: Bool) {
  drape = Drape(cloth, 0.0, 0.0)
  has_just_shut = cloth.is_tight() and not @was_tight
  @was_tight = cloth.is_tight()
  if not has_just_shut or is_still { return }

  left = drape.place(middle(cloth.pleats[0].left))
  right = drape.place(middle(cloth.pleats[cloth.pleats.size - 1].right))
  @close_up((left + right) / 2.0, right.x - left.x + 1.2 * room_width, drape.breadth())
}

// Glides in on a row of rooms that's `width` units long, in a cloth that's gathered to `breadth`.
pub fn Camera.close_up(edit self, row: Point, width: F64, breadth: F64) {
  @before_close_up = @before_close_up else @goal else @shot
  scale = min(@size.x / width, max(1.0, @size.y / 560.0))
  leeway = max(0.0, breadth - fullness * @size.x / scale) / 2.0
  center = Point(row.x.clamp(cloth_width / 2.0 - leeway, cloth_width / 2.0 + leeway), row.y)
  @goal = @limited(Shot { center, zoom: scale / @fitting_scale() })
}

pub fn Camera.end_close_up(edit self) {
  if @before_close_up.take() is some(shot) { @goal = shot }
}

pub fn Camera.advance(edit self, seconds: F64) {
  goal = @goal else return
  share = easing(if @before_close_up is none { 4.0 } else { 1.3 }, seconds)
  @shot.center += (goal.center - @shot.center) * share
  @shot.zoom += (goal.zoom - @shot.zoom) * share
}
