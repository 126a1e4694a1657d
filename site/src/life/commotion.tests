import ../rules/helpers { room, sewn_through }

fn run(edit commotion: Commotion, beats: Int, cloth: Cloth = Cloth()) {
  block = Block(people.map(person => person.home))
  var news = News()
  for _ in 0..beats { commotion.beat(block, cloth, edit news) }
}

fn craze_in(commotion: Commotion, column: Int, floor: Int) -> Craze? {
  commotion.outbreaks.get(room(column, floor))?.craze
}

test "a craze sets off a chain from neighbor to neighbor, which dies out" {
  var commotion = Commotion()
  commotion.erupt(room(10, 8))
  run(edit commotion, 2)
  expect craze_in(commotion, 11, 7) == :eggs and craze_in(commotion, 10, 7) is none
  run(edit commotion, 2)
  expect craze_in(commotion, 10, 7) == :feast
  run(edit commotion, 2)
  expect craze_in(commotion, 11, 6) == :romance and craze_in(commotion, 11, 8) == :yawns
  run(edit commotion, 25)
  expect commotion.outbreaks.size == 0
}

test "a hen who has been dancing brings it home" {
  var commotion = Commotion(), news = News()
  hen = census.living_in(room(10, 5))[0]
  commotion.arrive(hen, room(14, 5), edit news)
  expect craze_in(commotion, 14, 5) == :dancing
  commotion.arrive(hen, room(10, 5), edit news)
  expect commotion.outbreaks.get(room(10, 5)) == Outbreak { craze: :eggs, links: 1 }
}

test "a craze crosses a pleat only when it's shut" {
  var cloth = sewn_through([room(14, 5)])
  cloth.pull(each(999, 1000))
  var commotion = Commotion()
  commotion.erupt(room(10, 5))
  run(edit commotion, 2, cloth: cloth)
  expect (craze_in(commotion, 14, 5) == :dancing) == (cloth.tension == 1000)
}
