import ./helpers { room, sewn_through }
import ./pleats { full_tension }

// Two residents share the first room of a suite of three, and the others live alone. The last is
// inside a fold.
fn small_block() -> Block {
  Block([room(10, 4), room(10, 4), room(14, 4), room(18, 4), room(12, 4)])
}

fn suite(tension: Int) -> Cloth {
  var cloth = sewn_through([room(18, 4)])
  cloth.pull(tension)
  cloth
}

test "a resident crosses one pleat after another, and befriends only those they meet" {
  var block = small_block()
  expect block.cross(0, :right, suite(full_tension)) == room(14, 4)
  expect block.cross(0, :right, suite(full_tension)) == room(18, 4)
  expect block.friendships.circles == [[2, 3], [], [0], [0], []]
  expect block.friendships.count() == 2
  expect block.headcount() == Headcount { at_home: 4, visiting: 1 }
}

test "nobody crosses a pleat that's nearly shut, or a plain wall, or out of a fold" {
  var block = small_block()
  expect block.cross(0, :right, suite(full_tension - 1)) is none
  expect block.cross(0, :left, suite(full_tension)) is none
  expect block.cross(4, :right, suite(full_tension)) is none
}

test "a guest stays while the needle is out, and then goes home with their friendships" {
  var block = small_block()
  _ = block.cross(2, :left, suite(full_tension))
  for _ in 0..50 { block.beat(suite(0)) }
  expect block.residents[2].room() == room(10, 4)

  for _ in 0..3 { block.beat(Cloth()) }
  expect block.headcount() == Headcount { at_home: 4, traveling: 1 }
  for _ in 0..45 { block.beat(Cloth()) }
  expect block.headcount() == Headcount { at_home: 5 }
  expect block.friendships.circles[2] == [0, 1]
}

test "a visit gets there and back" {
  var block = small_block()
  block.set_out(3, room(0, 8))
  var seen = Set<Room>()
  for _ in 0..longest_way_home {
    block.beat(Cloth())
    if block.residents[3].room() is some(at) { seen.add(at) }
  }

  expect seen == Set.of([room(0, 8), room(18, 4)]) and block.residents[3].is_home()
}

test "two who pass on the stairs count as on the way, and make no friends" {
  var block = Block([room(10, 0), room(10, 4)])
  block.set_out(0, room(12, 4))
  block.set_out(1, room(12, 0))
  for _ in 0..3 { block.beat(suite(full_tension)) }
  expect block.residents.all(resident => resident.place == :on_stairs(2))
  expect block.cross(0, each(Side.left, Side.right), suite(full_tension)) is none
  expect block.headcount() == Headcount { traveling: 2 } and block.friendships.count() == 0
}
