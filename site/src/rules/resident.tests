import ./helpers { room }

test "a stranded resident walks to the shaft, queues, rides by way of the lobby and walks home" {
  var resident = Resident { ..Resident(room(11, 1)), place: :inside(room(7, 2)) }
  var stop = elevator.pickup(6)
  var places = List<Place>()
  while not resident.is_home() {
    resident = resident.after_beat_with_elevator(stop)
    stop = elevator.next(stop)
    places.push(resident.place)
  }

  expect places == [
    :leaving(room(7, 2)), :leaving(room(8, 2)), :queuing(2),
    :riding, :riding, :riding, :riding,
    :arriving(9), :arriving(10), :arriving(11), :inside(room(11, 1)),
  ]
}

test "nobody leaves the elevator or a room while the needle is out" {
  waiting = Resident { ..Resident(room(0, 0)), place: each(Place.inside(room(3, 3)), Place.riding) }
  expect waiting.after_beat_with_needle_out() == waiting
}

// The places that someone from 3K goes through on their way home, while the needle is out.
fn way_on_foot(from: Place) -> List<Place> {
  var resident = Resident { ..Resident(room(10, 2)), place: from }, places = List<Place>()
  while not resident.is_home() {
    resident = resident.after_beat_with_needle_out()
    places.push(resident.place)
  }

  places
}

const last_steps: List<Place> = [:arriving(9), :arriving(10), :inside(room(10, 2))]

test "whoever is in a queue, or comes to one, goes up or down a floor in each beat" {
  for from in [Place.queuing(0), :leaving(room(8, 0))] {
    expect way_on_foot(from) == [Place.on_stairs(0), :on_stairs(1)] + last_steps
  }

  for from in [Place.queuing(5), :leaving(room(10, 5))] {
    expect way_on_foot(from) == [Place.on_stairs(5), :on_stairs(4), :on_stairs(3)] + last_steps
  }
}

test "someone who's already on their floor just walks on" {
  expect way_on_foot(each(Place.queuing(2), Place.leaving(room(8, 2)))) == last_steps
}

test "wherever the elevator is, someone on the stairs goes on as if it were away" {
  climber = Resident { ..Resident(room(10, 2)), place: :on_stairs(each(0..9)) }
  expect climber.after_beat_with_elevator(each(0..stop_count))
    == climber.after_beat_with_needle_out()
}
