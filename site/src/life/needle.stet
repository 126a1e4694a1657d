// The elevator as a needle: steering it, putting it down, pulling its cable and winding it back in.
import math { pi, tau }
import ../rules/cloth { Cloth }
import ../rules/grid { Cell, Side }
import ../rules/knots { Stitch }
import ../rules/pleats { full_tension }
import ./drape { Drape }
import ./layout { Point, easing, eyelet, nearest_cell, room_height, room_width }

// After this many seconds with no sign of anyone, the cable slips and winds back, so that nobody is
// left without an elevator for good.
pub const patience = 40.0

// These are in units of cloth a second.
const sewing_speed = 2400.0
const shaft_speed = 600.0

// A step this short can't jump over a room.
const longest_step = 30.0

// These are in full pulls a second.
const gathering_rate = 0.6
const falling_rate = 1.8

pub type Phase = in_shaft | steered(goal: Point) | settling(goal: Point) | resting | rewinding

pub type Needle {
  pub readonly cloth: Cloth = Cloth(),
  pub readonly phase: Phase = :in_shaft,
  pub readonly position: Point,
  // The way that it points, in radians clockwise from the right.
  pub readonly heading: F64 = pi / 2.0,
  // How far the hand has pulled, from 0 to 1. The cloth takes a moment to follow.
  pub readonly effort: F64 = 0.0,
  has_joined_rooms: Bool = false,
  unattended: F64 = 0.0,
}
  // An elevator that's back in its shaft has left no stitch behind, so it runs. Until then, the
  // cloth has a stitch in it.
  claim (@phase == :in_shaft) == not @cloth.is_sewn()
  // Once it has started to wind back, nothing stops that or sews any more until it's in its shaft.
  claim every method {
    if old @phase == :rewinding {
      @phase is :rewinding | :in_shaft and @cloth.stitches.size <= old @cloth.stitches.size
    }
  }

pub fn Needle.new(position: Point) -> Needle { Needle { position } }

pub fn Needle.can_steer(self) -> Bool {
  @cloth.is_flat() and @effort == 0.0 and @phase != :rewinding
}

// Whether the seam has a pleat to shut as it lies, before any knot that a pull would tie.
pub fn Needle.can_pull(self) -> Bool { @cloth.can_gather() and @phase != :rewinding }

// The stitches, unless they're on their way out.
pub fn Needle.seam(self) -> [Stitch] {
  if @phase == :rewinding { [] } else { @cloth.stitches }
}

// Notes that someone is still there.
pub fn Needle.attend(edit self) { @unattended = 0.0 }

pub fn Needle.steer(edit self, goal: Point) {
  // A quick hand can pick the needle up again before it has tied its knot.
  @finish_settling()
  if not @can_steer() { return }
  @phase = :steered(layout.within_building(goal))
  if not @cloth.is_sewn() { @cloth.sew(nearest_cell(@position)) }
  @attend()
}

// Steers by whole rooms, to the right and down.
pub fn Needle.nudge(edit self, across: F64, down: F64) {
  from = if @phase is :steered(goal) | :settling(goal) { goal } else { @position }
  @steer(eyelet(nearest_cell(from + Point(across * room_width, down * room_height))))
}

// The needle ties a knot if it's put down in a home, and goes back to work if it's in the shaft.
pub fn Needle.put_down(edit self) {
  if @phase is :steered(goal) { @phase = :settling(eyelet(nearest_cell(goal))) }
}

pub fn Needle.pull(edit self, effort: F64) {
  // If there's a pleat to shut, the pull takes hold.
  claim if effort == 1.0 and @phase == :resting and @cloth.can_gather() { @effort == 1.0 }

  // A needle that's still on its way may yet sew enough to gather.
  @put_down()
  if not @can_pull() and @phase is not :settling(_) { return }
  @effort = effort.clamp(0.0, 1.0)

  // Left to the frames, the corners that it cut would depend on their lengths, and no forecast
  // could say where the seam will gather.
  @finish_settling()
  @attend()
}

// The cloth as it would be if the cable were pulled tight now.
pub fn Needle.forecast(self) -> Cloth {
  var pulled = copy self
  pulled.pull(1.0)
  var cloth = if pulled.phase == :resting { copy pulled.cloth } else { Cloth() }
  cloth.pull(full_tension)
  cloth
}

spec fn keeps_seam(before: Needle, after: Needle) -> Bool {
  is_same = after.cloth.pleats == before.cloth.pleats
  match after.phase {
    :resting => before.phase == :resting and is_same
    :rewinding | :in_shaft => after.cloth.is_flat() or (is_same and not before.cloth.is_flat())
    else => false
  }
}

pub type Handiwork = pull(effort: F64) | let_go | frame(seconds: F64)

// Starts a pull, and goes on with it in any way. Nothing calls this. It's here for its claim.
pub fn cloth_after_pull(needle: Needle, steps: [Handiwork], car: Point) -> Cloth {
  require needle.cloth.is_flat()

  // Whenever the cloth comes tight, it has just the doorways that were forecast.
  claim if result.is_tight() {
    every room: Cell {
      every side: Side {
        result.doorway(room, side) == needle.forecast().doorway(room, side)
      }
    }
  }

  var pulled = copy needle
  pulled.pull(1.0)
  spec start = pulled
  for step in steps {
    invariant pulled.phase is :resting | :rewinding | :in_shaft
    invariant if pulled.phase == :resting or not pulled.cloth.is_flat() {
      start.phase == :resting and pulled.cloth.pleats == start.cloth.pleats
    }

    match step {
      :pull(effort) => pulled.pull(effort)
      :let_go => pulled.let_go()
      :frame(seconds) => pulled.advance(seconds, car)
    }
  }

  prove if pulled.cloth.is_tight() {
    needle.forecast().is_tight() and pulled.cloth.pleats == needle.forecast().pleats
  }

  pulled.cloth
}

// The stitches come out if they've done their work. After a halfhearted pull they stay for another.
pub fn Needle.let_go(edit self) {
  @effort = 0.0
  if @has_joined_rooms { @rewind() }
}

pub fn Needle.rewind(edit self) {
  @effort = 0.0
  @has_joined_rooms = false
  if @phase != :in_shaft { @phase = :rewinding }
}

// `car` is where the elevator's timetable would have it.
pub fn Needle.advance(edit self, seconds: F64, car: Point) {
  // Only a hand takes it out of its shaft.
  claim if old @phase == :in_shaft { @phase == :in_shaft }

  // Once it's been put down, the seam stays as it is until it winds back.
  claim if old @phase is :resting | :rewinding | :in_shaft { keeps_seam(old self, self) }

  // Left alone, it starts to wind back.
  claim identical(@unattended, old @unattended + seconds)
  claim if @unattended > patience { @phase is :rewinding | :in_shaft }

  @unattended += seconds
  if @unattended > patience { @rewind() }

  match @phase {
    :in_shaft => {
      @position = @position.toward(car, shaft_speed * seconds)
      @turn(Point(0.0, 1.0), easing(8.0, seconds))
    }
    :steered(goal) => @sew_toward(goal, sewing_speed * seconds)
    :settling(goal) => {
      @sew_toward(goal, sewing_speed * seconds)
      if @position == goal { @settle() }
    }
    :resting => @follow_effort(seconds)
    :rewinding => if @cloth.is_flat() { @wind_in(seconds) } else { @follow_effort(seconds) }
  }
}

fn Needle.sew_toward(edit self, goal: Point, reach: F64) {
  proved require @phase is :steered(_) | :settling(_)

  var left = reach
  while left > 0.0 and @position != goal {
    next = @position.toward(goal, min(left, longest_step))
    @turn(next - @position, min(1.0, (next - @position).length() / 45.0))
    @position = next
    @cloth.sew(nearest_cell(next))
    left -= longest_step
  }
}

fn Needle.finish_settling(edit self) {
  if @phase is :settling(knot) {
    @sew_toward(knot, F64.infinity())
    @settle()
  }
}

fn Needle.settle(edit self) {
  proved require @phase is :settling(_)

  // The knot may make the seam's only pleat, or undo it.
  @cloth.tie()
  if not @cloth.can_gather() { @effort = 0.0 }
  if @effort == 0.0 and not nearest_cell(@position).is_room() { return @rewind() }
  @phase = :resting
}

fn Needle.follow_effort(edit self, seconds: F64) {
  // It lies along the ceiling, where it doesn't hide anyone.
  @turn(Point(@heading.cos(), 0.0), easing(8.0, seconds))
  now = @cloth.tightness()
  next = @effort.clamp(now - falling_rate * seconds, now + gathering_rate * seconds)
  @cloth.pull((next * F64(full_tension)).round().to_int_clamped(0, full_tension))
  if @cloth.is_tight() { @has_joined_rooms = true }
}

// A longer cable winds in faster, so that none takes more than a few seconds.
fn Needle.wind_in(edit self, seconds: F64) {
  var reach = (700.0 + 150.0 * F64(@cloth.stitches.size)) * seconds
  while @cloth.stitches.last() is some(stitch) {
    hole = eyelet(stitch.cell)
    distance = (hole - @position).length()
    if distance > 0.0 { @turn(@position - hole, easing(20.0, seconds)) }
    @position = @position.toward(hole, reach)
    if distance > reach { return }
    reach -= distance
    @cloth.unpick()
  }

  @phase = :in_shaft
}

fn Needle.turn(edit self, direction: Point, share: F64) {
  @heading += share * ((direction.y.atan2(direction.x) - @heading + pi).floor_mod(tau) - pi)
}

// The cell where the needle lies once the cloth is tight. If it was over a part of the shaft that
// folds away, that's the room beside the seam.
pub fn berth(cloth: Cloth) -> Cell? {
  cell = try cloth.stitches.last()?.cell
  pleat = cloth.pleats.first_where(it => it.folds(cell.column)) else return cell
  Cell { column: pleat.left.column, floor: cell.floor }
}

pub fn Needle.hanging_at(self, drape: Drape) -> Point {
  at = drape.place(@position)
  cell = berth(@cloth) else return at
  at + (drape.place(eyelet(cell)) - at) * @cloth.tightness()
}
