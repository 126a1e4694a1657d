import ../rules/helpers { room }

test "clothes show the latest homes met, and the wall shows them all" {
  var friendships = Friendships(people.size)
  bather = living_in(room(10, 4))[0]
  expect outfit(bather, friendships).map(it => it.title()) == ["green ripples"]
  for column in [14, 11, 12, 13] {
    for friend in living_in(room(column, 4)) { friendships.add(bather, friend) }
  }

  expect outfit(bather, friendships).map(it => it.title())
    == ["green ripples", "rust combs", "indigo fish", "orange suns"]
  expect patches(room(10, 4), friendships).map(it => it.title())
    == ["blue keys", "rust combs", "indigo fish", "orange suns"]
  expect patches(room(14, 4), friendships).map(it => it.title()) == ["green ripples"]
}
