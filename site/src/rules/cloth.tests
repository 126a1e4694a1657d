import ./helpers { room, sewn_through }

fn columns(cloth: Cloth) -> List<(Int, Int)> {
  cloth.pleats.map(pleat => (Int(pleat.left.column), Int(pleat.right.column)))
}

test "a plain run gathers every fourth room, counting back from the needle" {
  expect columns(sewn_through([room(18, 4)])) == [(10, 14), (14, 18)]
  expect columns(sewn_through([room(17, 4)])) == [(10, 13), (13, 17)]
  expect columns(sewn_through([room(2, 4)])) == [(2, 6)]
}

test "three stitched homes are enough for a pleat, and two aren't" {
  expect columns(sewn_through([room(12, 4)])) == [(10, 12)]

  var cloth = sewn_through([room(11, 4)])
  cloth.pull(full_tension)
  expect cloth.is_flat()
}

test "two tied rooms meet directly, however far apart they are" {
  var cloth = sewn_through([room(0, 0), room(18, 8)])
  cloth.pull(full_tension)
  expect columns(cloth) == [(0, 18)]
  expect cloth.doorway(room(0, 0), :right) == room(18, 8)
}

test "of two knots that are too close, the later one wins" {
  expect columns(sewn_through([room(3, 4), room(13, 4), room(14, 6)])) == [(3, 14)]
}

test "there's no doorway until the last bit of slack has gone" {
  var cloth = sewn_through([room(14, 4)])
  cloth.pull(full_tension - 1)
  expect cloth.doorway(room(10, 4), :right) is none
  cloth.pull(full_tension)
  expect cloth.doorway(room(10, 4), :right) == room(14, 4)
}

test "backing up unpicks a loose stitch, but goes round a knot" {
  var cloth = sewn_through([room(11, 4)])
  cloth.sew(room(12, 4))
  cloth.sew(room(11, 4))
  expect cloth.stitches.map(stitch => Int(stitch.cell.column)) == [9, 10, 11]
  cloth.sew(room(10, 4))
  expect cloth.stitches.map(stitch => Int(stitch.cell.column)) == [9, 10, 11, 10]
}

test "gathered cloth can't be sewn or unpicked" {
  var cloth = sewn_through([room(14, 4)])
  cloth.pull(1)
  before = copy cloth
  cloth.sew(room(15, 4))
  expect cloth == before
  cloth.unpick()
  expect cloth == before
}
