// Draws the residents, wherever they are.
import browser
import math
import ../life/camera { Camera }
import ../life/census { Body, people }
import ../life/doings
import ../life/drape { Drape }
import ../life/keepsakes { outfit }
import ../life/layout { Point }
import ../life/picture { Face }
import ../life/world { World }
import ../rules/friendships { Friendships }
import ./dolls { Doll, skin }
import ./dyes { cream, gold, ink, lamplight, orange, scarlet }
import ./fabric { on_cloth }
import ./poses { Pose }
import ./sheets { Painter }
import ./tools { Pen, dot, line, placed, stamp, stroke }

pub type Troupe { dolls: List<Doll> }

pub fn Troupe.new(painter: Painter) -> Troupe {
  Troupe { dolls: census.ids.map(id => Doll(id, painter)) }
}

pub fn Troupe.is_wiped(self) -> Bool { @dolls.any(doll => doll.is_wiped()) }

pub fn Troupe.dress(edit self, friendships: Friendships) {
  for id in census.ids { @dolls[id].dress(outfit(id, friendships)) }
}

// Draws each of these who's on the screen. The small ones are in front. `draw_fronts` draws in
// front of those who are indoors, and behind those on the galleries.
pub fn Troupe.draw(
  self,
  pen: Pen,
  world: World,
  drape: Drape,
  camera: Camera,
  cast: [Int],
  draw_fronts: fn(),
) {
  ids = cast.filter(id => camera.sees(drape.place(world.figures[id].feet), 80.0))
  outdoors = ids.filter(id => world.block.residents[id].room() is none)
  @draw_each(pen, world, drape, ids.filter(id => world.block.residents[id].room() is not none))
  draw_fronts()

  // A pool of lamplight sets those on the galleries apart from the rooms behind them.
  for (dye, rim) in [(scarlet, 2.5), (lamplight, 0.0)] {
    for id in outdoors {
      draw_glow(pen, drape.place(world.figures[id].feet), people[id].body, dye, rim)
    }
  }

  @draw_each(pen, world, drape, outdoors)
}

table height_of(body: Body) -> F64 {
  :adult          => 70.0
  :child or :goat => 52.0
  :hen            => 38.0
}

fn draw_glow(pen: Pen, feet: Point, body: Body, dye: Str, rim: F64) {
  half_height = height_of(body) / 2.0
  pen.fill_style = dye
  pen.begin_path()
  pen.ellipse(feet.x, feet.y + 3.0 - half_height, 20.0 + rim, half_height + rim, 0, 0, math.tau)
  pen.fill()
}

// On the stairs, a lower head is in front, or the clothes of those above would hide it.
fn layer(world: World, id: Int) -> (F64, Int) {
  (figure, body) = (world.figures[id], people[id].body)
  (if figure.climbing_to is none { 0.0 } else { figure.feet.y - height_of(body) }, Int(body))
}

fn Troupe.draw_each(self, pen: Pen, world: World, drape: Drape, ids: [Int]) {
  for id in ids.sorted_by(id => layer(world, id)) {
    on_cloth(pen, drape, world.figures[id].feet, () => @draw_resident(pen, world, id))
  }
}

fn Troupe.draw_resident(self, pen: Pen, world: World, id: Int) {
  body = people[id].body
  pose = pose_of(world, id)
  size = size_of(body)
  pen.scale(if world.figures[id].facing == :left { -size } else { size }, size)
  pen.translate(pose.shift.x, pose.shift.y)
  pen.rotate(if body == :goat { 0.3 * pose.lean } else { pose.lean })
  draw_limbs(pen, id, pose)
  @dolls[id].draw(pen, pose.sunk)
  if body.is_animal() { return }

  if doings.pastime(world, id) is some(:sleep | :doze) { close_eyes(pen, id) }
  if pose.prop is some(outline) {
    placed(pen, pose.front_hand.x, pose.front_hand.y, 1.0, () => stamp(pen, [(gold, outline)]))
  }
}

table size_of(body: Body) -> F64 {
  :child          => 0.72
  :hen            => 0.85
  :adult or :goat => 1.0
}

fn pose_of(world: World, id: Int) -> Pose {
  own_time = world.time * (0.85 + F64(id % 7) / 20.0) + F64(id) * 1.7
  match doings.pastime(world, id) {
    // Dancers keep time with each other.
    some(:dance) => poses.of(:dance, world.time)
    some(pastime) => poses.of(pastime, own_time)
    none => if doings.is_sneaking(world, id) {
      poses.sneaking(own_time)
    } else {
      poses.walking(own_time)
    }
  }
}

fn draw_limbs(pen: Pen, id: Int, pose: Pose) {
  body = people[id].body
  pen.begin_path()
  if pose.sunk == 0.0 {
    for i, hip in hips(body) {
      pen.move_to(hip, -14)
      pen.line_to(hip + (if i % 2 == 0 { pose.stride } else { -pose.stride }), -1.5)
    }
  }

  if not body.is_animal() {
    for (shoulder, hand) in [(-7.0, pose.back_hand), (7.0, pose.front_hand)] {
      pen.move_to(shoulder, -36)
      pen.quadratic_curve_to(0.8 * hand.x + 0.5 * shoulder, -31, hand.x, hand.y)
    }
  }

  stroke(pen, cream, 5.0)
  stroke(pen, if body == :hen { orange } else { skin(id) }, 3.2)
}

fn hips(body: Body) -> List<F64> {
  if body == :goat { [-14.0, -9.0, 5.0, 10.0] } else { [-3.5, 3.5] }
}

fn close_eyes(pen: Pen, id: Int) {
  for x in [-1.0, 4.5] { dot(pen, skin(id), x, -47.5, 2.3) }
  line(pen, ink, 1.0, "M-3-47.5q2 2 4 0M2.5-47.5q2 2 4 0")
}

pub fn Troupe.draw_faces(self, pen: Pen, faces: [Face]) {
  for face in faces { @dolls[face.id].draw_face(pen, face.center, face.size) }
}
