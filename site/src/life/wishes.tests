import json
import ../rules/helpers { room }
import ./census { living_in }
import ./households { address }
import ./memories { Memories }
import ./playing { friends_for, pull_through, pulled, run }
import ./world { World }

fn reloaded(world: World) -> World {
  var fresh = World(99, cloth_number: world.cloth_number)
  fresh.remember(memories.parse(json.encode(world.memories())) else panic("it can't be read"))
  fresh
}

test "every fresh cloth begins with the same three wishes" {
  wishes = World(1, cloth_number: each(0, 7)).wishes
  expect wishes.open.map(wish => wish.homes().map(address).join(" ")) == ["5K 5P", "8C 2R", "9A 4T"]
  expect wishes.granted == []
}

test "a wish stays open on a tight cloth until its homes meet, and then another opens" {
  wish = first_wishes[1]
  var world = pulled(wish.homes(), effort: 0.5)
  run(edit world, 15.0)
  world.needle.pull(1.0)
  world.advance(1.0)
  expect world.needle.cloth.is_tight() and world.wishes.open == first_wishes
  for _ in 0..150 {
    world.advance(0.1)
    have_met = living_in(wish.left)
      .any(a => living_in(wish.right).any(b => world.block.friendships.has(a, b)))
    expect world.wishes.granted.has(wish) == have_met and world.wishes.open.has(wish) != have_met
  }

  expect world.wishes.granted == [wish] and world.wishes.open.size == 3
  expect world.wishes.open[..2] == [first_wishes[0], first_wishes[2]]
  expect reloaded(world).wishes == world.wishes
}

test "homes that meet in a third one get their wish" {
  var world = pulled([room(10, 4), room(12, 4), room(14, 4)])
  run(edit world, 35.0)
  expect world.wishes.granted == [first_wishes[0]]
}

test "an old save's friendship grants nothing, and its homes don't wish for each other" {
  var world = World(1)
  world.remember(Memories { friendships: [friends_for(first_wishes[0])] })
  expect world.wishes.granted == [] and world.wishes.open[..2] == first_wishes[1..]
  expect world.wishes.open.size == 3 and not world.wishes.open.has(first_wishes[0])
  expect reloaded(world).wishes == world.wishes
}

test "a save can't grant a wish whose homes haven't met, or grant one twice" {
  var world = World(1)
  world.remember(Memories {
    friendships: [friends_for(first_wishes[0])],
    granted: first_wishes + first_wishes,
  })

  expect world.wishes.granted == [first_wishes[0]]
}

test "the last pair is the only wish, even across the shaft, and then there's none" {
  last = Wish { left: room(8, 4), right: room(10, 4) }
  var world = World(1)
  world.remember(Memories { friendships: all_wishes().filter(it => it != last).map(friends_for) })
  expect world.wishes.open == [last] and world.wishes.granted == []
  pull_through(edit world, last.homes())
  run(edit world, 15.0)
  expect world.wishes.open == [] and world.wishes.granted == [last]
  expect reloaded(world).wishes == world.wishes
}

// Of the 153 pairs of columns, 16 are neighbors.
expect Set.of(all_wishes()).size == (153 - 16) * 9 * 9

test "the order of the wishes, which saved cloths rely on, stays as it is" {
  var world = World(each(1, 2))
  world.remember(Memories { friendships: [friends_for(first_wishes[0])] })
  expect world.wishes.open[2].homes().map(address) == ["5A", "1N"]
}

test "later wishes come from every floor and column, and differ from one cloth to the next" {
  runs = [0, 1].map(cloth_number => {
    var wishes = Wishes(cloth_number), friendships = Friendships(people.size)
    for _ in 0..80 {
      (a, b) = friends_for(wishes.open[0])
      friendships.add(a, b)
      _ = wishes.grant(friendships)
    }

    wishes.granted.flat_map(wish => wish.homes())
  })

  expect runs[0] != runs[1]
  for homes in runs {
    expect Set.of(homes.map(it => it.column)).size == 18
    expect Set.of(homes.map(it => it.floor)).size == 9 and Set.of(homes).size > 81
  }
}

test "a wish is granted by another tab that joined its homes before it had heard of it" {
  var world = World(1)
  world.remember(Memories { friendships: [friends_for(first_wishes[0])], granted: first_wishes })
  later = world.wishes.open[2]
  world.remember(Memories { friendships: [friends_for(later)] })
  expect world.wishes.granted == [first_wishes[0], later]
}

test "two tabs that are out of touch both grant a wish, and it counts once" {
  var one = pulled(first_wishes[0].homes()), other = pulled(first_wishes[1].homes(), seed: 2)
  run(edit one, 15.0)
  run(edit other, 15.0)
  other.needle.let_go()
  run(edit other, 6.0)
  pull_through(edit other, first_wishes[0].homes())
  run(edit other, 15.0)
  expect one.wishes.granted.size == 1 and other.wishes.granted.size == 2

  var saved = one.memories()
  saved.merge(other.memories())
  one.remember(saved)
  other.remember(saved)
  expect saved.granted == first_wishes[..2]
  for world in [one, other, reloaded(one), reloaded(other)] {
    expect world.wishes.granted.size == 2 and world.wishes.open == one.wishes.open
  }
}
