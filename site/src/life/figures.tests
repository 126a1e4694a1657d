test "those who wait for the elevator stand in line on their own side, facing it" {
  var figures = at_home()
  var residents = people.map(person => Resident(person.home))
  last = people.size - 1
  for id in [0, 1, 2] { residents[id].place = :queuing(0) }
  residents[last].place = :queuing(8)
  for _ in 0..150 { walk(edit figures, residents, Point {}, 0.1) }

  expect [0, 1, 2].map(id => shaft_x - figures[id].feet.x).sorted() == [42.0, 59.0, 76.0]
  expect figures[last].feet == Point(shaft_x + 42.0, 269.0)
  expect figures[0].facing == :right and figures[last].facing == :left
}
