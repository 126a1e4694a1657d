import ../rules/helpers { room }
import ./playing

test "clothes and walls show each home that was met, in order" {
  var friendships = Friendships(people.size)
  bather = living_in(room(10, 4))[0]
  expect outfit(bather, friendships).map(it => it.title()) == ["green ripples"]
  for column in [14, 11, 12, 13] {
    for friend in living_in(room(column, 4)) { friendships.add(bather, friend) }
  }

  expect outfit(bather, friendships).map(it => it.title())
    == ["green ripples", "blue keys", "rust combs", "indigo fish", "orange suns"]
  expect patches(room(10, 4), friendships).map(it => it.title())
    == ["blue keys", "rust combs", "indigo fish", "orange suns"]
  expect patches(room(14, 4), friendships).map(it => it.title()) == ["green ripples"]
}

test "after one long pull, the stranded wear the motifs of everyone they met" {
  var world = playing.pulled([room(0, 4), room(4, 4), room(8, 4), room(12, 4), room(16, 4)])
  playing.run(edit world, 35.0)
  friendships = world.block.friendships
  lacking = census.ids.filter(
    id => friendships.circles[id].any(
      friend => not outfit(id, friendships).has(pattern_of(people[friend].home))
    )
  )
  expect friendships.count() > 300 and lacking.size == 0
}

test "however many homes a household has met, each patch is on the wall, and none hides another" {
  for count in 0..grid.rooms.size {
    places = patch_places(count)
    expect places.size == count
    for i, place in places {
      half = 11.0 * place.scale
      expect half < place.center.x < 120.0 - half and half < place.center.y < 89.0 - half
      expect places[..i].all(other => (other.center - place.center).length() > 1.9 * half)
    }
  }
}
