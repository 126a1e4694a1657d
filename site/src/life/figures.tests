import ../rules/helpers { room }
import ./census { living_in }

test "those who wait for the elevator stand in line on their own side, facing it" {
  var figures = at_home()
  var residents = people.map(person => Resident(person.home))
  last = people.size - 1
  for id in [0, 1, 2] { residents[id].place = :queuing(0) }
  residents[last].place = :queuing(8)
  for _ in 0..150 { walk(edit figures, residents, Point {}, 0.0, 0.1) }

  expect [0, 1, 2].map(id => shaft_x - figures[id].feet.x).sorted() == [42.0, 59.0, 76.0]
  expect figures[last].feet == Point(shaft_x + 42.0, 269.0)
  expect figures[0].facing == :right and figures[last].facing == :left
}

// Stands these residents in the queues on one floor, waiting to go home.
fn queue_up(ids: [Int], floor: Floor) -> (List<Figure>, List<Resident>) {
  var figures = at_home(), residents = people.map(person => Resident(person.home))
  for id in ids { residents[id].place = :queuing(floor) }
  for _ in 0..300 { walk(edit figures, residents, Point {}, 0.0, 0.1) }
  (figures, residents)
}

// Plays one of the frames that follow a beat, with the needle out.
fn go_on_foot(edit figures: [Figure], edit residents: [Resident], frame: Int, per_beat: Int) {
  if frame % per_beat == 0 {
    for edit resident in residents { resident = resident.after_beat_with_needle_out() }
  }

  seconds = beat_seconds / F64(per_beat)
  walk(edit figures, residents, Point {}, F64(frame % per_beat) * seconds, seconds)
}

test "a queue of hens goes up or down in single file, a floor in each beat" {
  hens = living_in(room(0, 5))
  (floor, drop) = each((0, -100.0), (8, 100.0))
  var (figures, residents) = queue_up(hens, floor)
  for frame in 0..22 { go_on_foot(edit figures, edit residents, frame, 22) }
  heights = hens.map(id => figures[id].feet.y)
  for frame in 0..22 {
    go_on_foot(edit figures, edit residents, frame, 22)
    expect hens.all(id => figures[id].is_walking and 1146.0 <= figures[id].feet.x <= 1167.0)
  }

  for i, id in hens {
    expect (figures[id].feet.y - heights[i] - drop).abs() < 0.001
    expect heights.count(y => (y - heights[i]).abs() < 9.0) == 1
  }
}

test "if the whole block queues on one floor, nobody flies, or is home before leaving the stairs" {
  set_time_limit(2m)
  var (figures, residents) = queue_up(census.ids, each(0, 4, 8))
  per_beat = each(11, 66)
  for frame in 0..20 * per_beat {
    go_on_foot(edit figures, edit residents, frame, per_beat)
    for id, figure in figures {
      cell = layout.nearest_cell(figure.feet)
      is_on_a_floor = gallery_y(cell.floor) - figure.feet.y < 13.5
      expect is_on_a_floor or not cell.is_room()
      if residents[id].is_home() { expect is_on_a_floor and cell.floor == people[id].home.floor }
    }
  }

  expect residents.all(resident => resident.is_home())
}

test "on their own floor, nobody stands about, or goes back to the shaft before walking on" {
  homes = [room(0, 4), room(1, 4), room(14, 4), room(18, 4)]
  ids = homes.flat_map(home => living_in(home))
  var (figures, residents) = queue_up(ids, each(3, 4, 5))
  var still_frames = List.filled(people.size, 0)
  for frame in 0..5 * 22 {
    before = copy figures
    go_on_foot(edit figures, edit residents, frame, 22)
    for id in ids.filter(it => before[it].feet.y == gallery_y(4)) {
      expect (figures[id].feet.x - shaft_x).abs() >= (before[id].feet.x - shaft_x).abs()

      // As those who step out of the elevator do, they may pause until the next beat.
      still_frames[id] = if figures[id].is_walking { 0 } else { still_frames[id] + 1 }
      expect still_frames[id] <= 22
    }
  }
}

test "on their own floor, whoever leaves a queue or comes to one moves off at once" {
  is_queuing = each(true, false)
  var figures = at_home(), residents = people.map(person => Resident(person.home))
  for edit resident in residents {
    floor = resident.home.floor
    resident.place = if is_queuing { :queuing(floor) } else { :leaving(room(10, floor)) }
  }

  // Each stands where they would if they were alone.
  side = each(-1.0, 1.0)
  for id, person in people {
    distance = if is_queuing { queue_start } else { room_width + scatter(id) }
    figures[id].feet = Point(shaft_x + side * distance, gallery_y(person.home.floor))
  }

  var walked = List.filled(people.size, 0.0)
  for frame in 0..4 {
    before = copy figures
    go_on_foot(edit figures, edit residents, frame, 11)
    for id in census.ids { walked[id] += (figures[id].feet - before[id].feet).length() }
  }

  expect walked.all(distance => distance > 10.0)
}
