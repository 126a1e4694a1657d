import ../rules/grid
import ../rules/helpers { Stops, room, sewn_through }
import ./census { Body, people }
import ./households
import ./playing { pulled, run }
import ./world { World }

// How far above their feet the chin and the eyes are, and the forehead at the top of a jump.
table head(body: Body) -> (F64, F64, F64) {
  :adult => (39.0, 47.5, 68.0)
  :child => (28.0, 34.0, 49.0)
  :hen   => (18.0, 23.0, 38.0)
  :goat  => (30.0, 36.0, 55.0)
}

fn covers(pocket: Pocket, point: Point) -> Bool {
  for i in 1..pocket.hem.size {
    (from, to) = (pocket.hem[i - 1], pocket.hem[i])
    if not (from.x <= point.x < to.x) { continue }
    top = from.y + (to.y - from.y) * (point.x - from.x) / (to.x - from.x)
    return top <= point.y <= top + pocket.depth
  }

  false
}

// Says who or what can't be seen in the picture of a tight cloth, and why.
fn faults(world: World) -> List<Text> {
  drape = world.drape(is_still: false)
  picture = Picture(world.figures, world.needle.cloth, drape)
  cabin = world.needle.hanging_at(drape)
  var found = List<Text>()
  if not world.needle.cloth.is_tight() { found.push("the cloth is slack") }
  for id in picture.in_front {
    feet = drape.place(world.figures[id].feet)
    (chin, eyes, forehead) = head(people[id].body)
    for height in [chin, eyes, forehead] {
      if picture.pockets.any(pocket => covers(pocket, feet - Point(0.0, height))) {
        found.push("a pocket covers {id}")
      }
    }

    if is_behind(cabin, feet - Point(0.0, eyes)) { found.push("the cabin covers {id}") }
  }

  for i, face in picture.at_seams {
    eye = face.center + Point(0.17, 0.17) * face.size
    if picture.pockets.count(pocket => covers(pocket, eye)) != 1 {
      found.push("{face.id} isn't in just one pocket")
    }

    if picture.at_seams[i + 1..].any(later => (later.center - eye).length() < later.size / 2.0) {
      found.push("another face covers {face.id}")
    }

    if is_behind(cabin, eye) { found.push("the cabin covers {face.id}") }
    if face.size < 8.5 { found.push("{face.id} is less than half size") }
  }

  plates = lifted_plates(world.needle.cloth)
  for (left, right) in world.needle.cloth.doorways() {
    for home in [left, right] {
      if not plates.any(plate => plate.home == home and is_clear(plate, picture, drape)) {
        found.push("a pocket covers the address of {households.address(home)}")
      }
    }
  }

  for x in [-9.5, 9.5] {
    if picture.pockets.any(pocket => covers(pocket, cabin + Point(x, -9.5))) {
      found.push("a pocket covers the window")
    }
  }

  found
}

fn is_clear(plate: Plate, picture: Picture, drape: Drape) -> Bool {
  [(-0.5, -0.5), (0.5, -0.5), (-0.5, 0.5), (0.5, 0.5)].all(((x, y)) => {
    at = drape.place(plate.center + Point(x * plate_size.x, y * plate_size.y))
    not picture.pockets.any(pocket => covers(pocket, at))
  })
}

// On a tight cloth, the needle is drawn at half its size.
fn is_behind(cabin: Point, point: Point) -> Bool {
  (point.x - cabin.x).abs() < 20.0 and (point.y - cabin.y).abs() < 12.5
}

test "with knots at 5A, 5R and 5T, nobody's head is covered" {
  var world = pulled([room(0, 4), room(16, 4), room(18, 4)])
  for _ in 0..15 {
    world.advance(1.0)
    expect faults(world) == []
  }
}

test "the most crowded floor fits the narrowest pocket, between another seam and the cabin" {
  expect faults(pulled([room(0, 0), room(2, 4), room(18, 0)])) == []
}

test "nobody's head is covered by a needle that's pulled while it's over the shaft" {
  var world = World(1)
  for column in [each(0, 6, 8, 12), each(10, 15, 18)] {
    world.needle.steer(layout.middle(room(column, 3)))
    world.needle.put_down()
  }

  world.needle.steer(layout.middle(grid.Cell { column: grid.shaft_column, floor: each(0..9) }))
  world.needle.pull(1.0)
  for _ in 0..3 {
    run(edit world, 4.0)
    expect faults(world) == []
  }
}

test "wherever the knots are, nobody's head is covered" (stops: Stops, seed: u8) {
  set_time_limit(2m)
  var world = pulled(stops, seed: seed)
  if not world.needle.can_pull() { return }
  for _ in 0..3 {
    run(edit world, 4.0)
    expect faults(world) == []
  }
}

test "nobody's head is covered by a second pull, while the galleries and the elevator are busy" {
  var world = pulled([room(0, 4), room(4, 4), room(8, 4), room(12, 4), room(16, 4)])
  run(edit world, 10.0)
  world.needle.let_go()
  run(edit world, each(8.0, 16.0))
  while not world.figures.any(figure => figure.is_aboard) { world.advance(0.5) }
  for stop in each(
    [room(0, 1), room(18, 6)],
    [room(8, 4), room(10, 4)],
    [room(18, 2), room(7, 2)],
  ) {
    world.needle.steer(layout.middle(stop))
    world.needle.put_down()
  }

  world.needle.pull(1.0)
  run(edit world, 2.0)
  expect world.block.headcount().traveling > 20
  for _ in 0..=10 {
    expect faults(world) == []
    world.advance(1.0)
  }

  expect world.figures.any(figure => figure.is_aboard)
}

test "until the faces pop out, no part of a fold is behind another" (stops: Stops) {
  var cloth = sewn_through(stops)
  cloth.pull(each(1, 100, 300, 500, 600))
  ribs = Drape(cloth, 0.0, 0.0).ribs
  expect every i in 1..ribs.size { ribs[i - 1].top.x < ribs[i].top.x }

  cloth.pull(601)
  picture = Picture(figures.at_home(), cloth, Drape(cloth, 0.0, 0.0))
  expect picture.at_seams.map(face => face.id) == picture.in_folds
}
