// Friendships and granted wishes survive a reload. Each function here does what the page does: it
// merges a world's memories into the save, and has a new world remember that. Nothing calls them.
// They're here for their claims.
part of world

pub fn are_friends_after_reload(world: World, saved: Memories, seed: Int, a: Int, b: Int) -> Bool {
  // Unless another tab has cut a fresh cloth, every friendship comes back, and any other was in
  // this cloth's save already.
  require saved.cloth_number <= world.cloth_number
  claim if world.block.friendships.has(a, b) { result }
  claim if result {
    world.block.friendships.has(a, b)
      or (saved.cloth_number == world.cloth_number and lists(saved.friendships, a, b))
  }

  var merged = copy saved, fresh = World(seed, cloth_number: world.cloth_number)
  merged.merge(world.memories())
  prove lists(merged.friendships, a, b)
    == (world.block.friendships.has(a, b)
      or (saved.cloth_number == world.cloth_number and lists(saved.friendships, a, b)))
  prove not fresh.block.friendships.has(a, b)
  prove if world.block.friendships.has(a, b) { block.can_be_friends(fresh.block.residents, a, b) }
  fresh.remember(merged)
  fresh.block.friendships.has(a, b)
}

pub fn is_granted_after_reload(world: World, saved: Memories, seed: Int, wish: Wish) -> Bool {
  require saved.cloth_number <= world.cloth_number
  claim if world.wishes.granted.has(wish) { result }
  claim if result {
    world.wishes.granted.has(wish)
      or (saved.cloth_number == world.cloth_number and saved.granted.has(wish))
  }

  var merged = copy saved, fresh = World(seed, cloth_number: world.cloth_number)
  merged.merge(world.memories())
  prove every a: Int {
    every b: Int {
      if world.block.friendships.has(a, b) {
        lists(merged.friendships, a, b) and block.can_be_friends(fresh.block.residents, a, b)
      }
    }
  }

  fresh.remember(merged)
  prove if world.wishes.granted.has(wish) { wishes.is_met(wish, fresh.block.friendships) }
  fresh.wishes.granted.has(wish)
}
