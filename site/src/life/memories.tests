import ./world { World }

test "whatever encounters a save names, they and its friendships outlast a load and a save" (
  names: List<Text>,
) {
  var saved = json.decode<Memories>(json.fill(`{"friendships": [[0, 50]], "encounters": ?}`, names))
  var world = World(1)
  world.remember(saved)
  saved.merge(world.memories())
  expect world.block.friendships.has(0, 50) and saved.friendships == [(0, 50)]
  expect json.encode(saved.encounters) == json.encode(names)
}
