test "left alone, the block keeps its elevator busy, but makes no friendships" {
  var world = World(1)
  var riders = Set<Int>()
  for _ in 0..180 {
    world.advance(1.0)
    for id, figure in world.figures {
      if figure.is_aboard { riders.add(id) }
    }
  }

  expect riders.size >= 10 and world.block.friendships.count() == 0
}
