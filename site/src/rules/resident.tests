import ./helpers { room }

test "a stranded resident walks to the shaft, queues, rides by way of the lobby and walks home" {
  var resident = Resident { ..Resident(room(11, 1)), place: :inside(room(7, 2)) }
  var stop = elevator.pickup(6)
  var places = List<Place>()
  while not resident.is_home() {
    resident = resident.traveled(stop)
    stop = elevator.next(stop)
    places.push(resident.place)
  }

  expect places == [
    :leaving(room(7, 2)), :leaving(room(8, 2)), :queuing(2),
    :riding, :riding, :riding, :riding,
    :arriving(9), :arriving(10), :arriving(11), :inside(room(11, 1)),
  ]
}

test "nobody gets on or off while the elevator is away" {
  waiting = Resident { ..Resident(room(0, 0)), place: each(Place.queuing(3), Place.riding) }
  expect waiting.walked() == waiting
}
