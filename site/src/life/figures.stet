// The rules say which room or landing a resident is in. A figure is just where they stand there,
// and it walks to wherever the rules have put them.
import ../rules/block { Block }
import ../rules/grid { Floor, Room, Side }
import ../rules/resident { Resident }
import ./census { people }
import ./households { household_in }
import ./layout { Point, corner, gallery_y, headroom, left_of, room_height, room_width, shaft_x }
import ./stairs { tread }
import ./world { beat_seconds }

// These are in units of cloth a second.
const strolling_speed = 48.0
const gallery_speed = 112.0
const boarding_speed = 800.0
const climbing_speed = room_height / beat_seconds

const queue_start = 42.0
const queue_spacing = 17.0

// A guest who's nearer than this to someone's own spot gives way to them.
const elbow_room = 12.0

const guest_spots: List<F64> = List.filled_by(50, i => 11.0 + 2.0 * F64(i))
const spare_chair = 0.72 * room_width

pub data Figure {
  feet: Point,
  facing: Side,
  is_walking: Bool = false,
  is_aboard: Bool = false,
  // The floor that they're taking the stairs to.
  climbing_to: Floor? = none,
  // How far across someone else's room they stand.
  guest_spot: F64,
  // The doorway that they're walking to.
  heading_for: Side? = none,
}

pub fn at_home() -> List<Figure> {
  List.filled_by(people.size, id => Figure {
    feet: corner(people[id].home) + Point(home_spot(id), headroom),
    facing: facing_inward(home_spot(id)),
    guest_spot: room_width / 2.0 + scatter(id),
  })
}

fn home_spot(id: Int) -> F64 { F64(people[id].spot) / 100.0 * room_width }

fn facing_inward(spot: F64) -> Side {
  if spot < 0.55 * room_width { :right } else { :left }
}

// A resident's own offset, which keeps a group from walking in a heap.
fn scatter(id: Int) -> F64 { F64(id * 34 % 89 - 44) }

// On a landing, they keep clear of the stairs and the heads of the queues.
fn gallery_spot(id: Int, column: Int) -> F64 {
  spread = if column == grid.shaft_column { 0.7 } else { 1.0 }
  left_of(column) + room_width / 2.0 + spread * scatter(id)
}

// `car` is where the elevator is.
pub fn walk(
  edit figures: [Figure],
  residents: [Resident],
  car: Point,
  since_beat: F64,
  seconds: F64,
) {
  queue_places = line_up(figures, residents)
  for id, resident in residents {
    edit figure = figures[id]
    if figure.is_aboard and resident.place != :riding { figure.alight(resident.goal.floor) }

    // Someone from the back of a queue is still on the stairs when the rules have them further on.
    if figure.climbing_to is some(floor) {
      figure.take_stairs(floor, seconds)
      continue
    }

    match resident.place {
      :inside(room) => figure.walk_indoors(id, resident, room, seconds)
      :leaving(room) => {
        reached = F64((room.column - grid.shaft_column).abs()) * room_width + scatter(id)
        figure.approach_shaft(room.floor, max(reached, queue_places[id]), seconds)
      }
      :queuing(floor) => figure.approach_shaft(floor, queue_places[id], seconds)
      :riding => figure.ride(car, seconds)
      :on_stairs(_) => figure.take_stairs(resident.goal.floor, seconds)
      :arriving(column) => figure.leave_shaft(id, column, resident.goal, since_beat, seconds)
    }
  }
}

// How far across their present room they stand.
fn Figure.spot(self, id: Int, resident: Resident) -> F64 {
  if resident.is_home() { home_spot(id) } else { @guest_spot }
}

// Finds a spot for a guest who has just come into this room. If it's their own, its guests give
// way.
pub fn make_room(edit figures: [Figure], block: Block, id: Int, room: Room) {
  if not block.residents[id].is_home() { return find_spot(edit figures, block, id, room) }
  for other in block.occupants(room) {
    is_in_the_way = (figures[other].guest_spot - home_spot(id)).abs() < elbow_room
    if is_in_the_way and not block.residents[other].is_home() {
      find_spot(edit figures, block, other, room)
    }
  }
}

fn find_spot(edit figures: [Figure], block: Block, id: Int, room: Room) {
  others = block.occupants(room).filter(other => other != id)
  taken = spots_of(others, figures, block)
  if household_in(room) == :diner and taken.size == 1 and taken[0] < room_width / 2.0 {
    figures[id].guest_spot = spare_chair
    return
  }

  // In a crowd, it matters most to keep clear of those who are the same size.
  alike = spots_of(others.filter(other => people[other].body == people[id].body), figures, block)
  figures[id].guest_spot = guest_spots.max_by(
    spot => (min(clearance(spot, alike), elbow_room / 2.0), clearance(spot, taken))
  ) else panic("there are no spots")
}

fn spots_of(ids: [Int], figures: [Figure], block: Block) -> List<F64> {
  ids.map(id => figures[id].spot(id, block.residents[id]))
}

fn clearance(spot: F64, taken: [F64]) -> F64 {
  taken.map(x => (x - spot).abs()).min() else room_width
}

// A point on the floor that's just inside one of a room's walls.
pub fn threshold(room: Room, side: Side) -> Point {
  corner(room) + Point(if side == :left { 0.1 } else { room_width - 0.1 }, headroom)
}

fn Figure.walk_indoors(edit self, id: Int, resident: Resident, room: Room, seconds: F64) {
  spot = @spot(id, resident)
  goal = @heading_for.map(side => threshold(room, side)) else (corner(room) + Point(spot, headroom))
  @step(goal, strolling_speed, seconds)
  if not @is_walking { @facing = facing_inward(spot) }
}

// How far from the shaft each resident's place in the queue is. Each floor has a queue on each
// side.
fn line_up(figures: [Figure], residents: [Resident]) -> List<F64> {
  var waiting = List<(Int, Floor)>()
  for id, resident in residents {
    if resident.place is :leaving(room) { waiting.push((id, room.floor)) }
    if resident.place is :queuing(floor) { waiting.push((id, floor)) }
  }

  var places = List.filled(figures.size, 0.0)
  var tails = Map<(Floor, Bool), F64>()
  for (id, floor) in waiting.sorted_by(entry => (figures[entry.0].feet.x - shaft_x).abs()) {
    edit tail = tails.get_or_insert((floor, figures[id].feet.x < shaft_x), queue_start)
    places[id] = tail

    // A very long queue bunches up at the end of the building.
    tail = min(tail + queue_spacing, shaft_x - left_of(0))
  }

  places
}

fn Figure.approach_shaft(edit self, floor: Floor, distance: F64, seconds: F64) {
  @step(
    Point(shaft_x + distance.copysign(@feet.x - shaft_x), gallery_y(floor)),
    gallery_speed,
    seconds,
  )
  if not @is_walking {
    @facing = if @feet.x < shaft_x { :right } else { :left }
  }
}

// Someone on foot may be past `column` already. They stroll on, and only turn back as far as they
// must to avoid being left standing at their door.
fn Figure.leave_shaft(edit self, id: Int, column: Int, goal: Room, since_beat: F64, seconds: F64) {
  (reached, door) = (gallery_spot(id, column), gallery_spot(id, goal.column))
  stroll = strolling_speed * max(0.0, F64((goal.column - column).abs()) * beat_seconds - since_beat)
  x = if door > shaft_x and @feet.x > max(reached, shaft_x) {
    min(door - stroll, @feet.x + strolling_speed * seconds)
  } else if door < shaft_x and @feet.x < min(reached, shaft_x) {
    max(door + stroll, @feet.x - strolling_speed * seconds)
  } else {
    reached
  }

  @step(Point(x, gallery_y(goal.floor)), gallery_speed, seconds)
}

// They get on and off at a landing, even if the needle has just left it or isn't quite back.
fn Figure.ride(edit self, car: Point, seconds: F64) {
  if not @is_aboard {
    @step(Point(shaft_x, @feet.y), boarding_speed, seconds)
    @is_aboard = @feet.x == shaft_x
  }

  if @is_aboard { @feet = car + Point(0.0, 40.0) }
}

fn Figure.alight(edit self, floor: Floor) {
  @is_aboard = false
  @feet = Point(shaft_x, gallery_y(floor))
}

// They go along the gallery to the stairs on their own side, at a run if that's far.
fn Figure.take_stairs(edit self, floor: Floor, seconds: F64) {
  side: Side = if @feet.x < shaft_x { :left } else { :right }
  if @feet == tread(side, @feet.y) {
    reach = climbing_speed * seconds
    next = tread(side, gallery_y(floor).clamp(@feet.y - reach, @feet.y + reach))
    @turn_to(next)
    @feet = next
  } else {
    foot = tread(side, gallery_y(layout.nearest_cell(@feet).floor))
    @step(foot, max(gallery_speed, 2.0 * (foot - @feet).length()), seconds)
  }

  @climbing_to = if @feet.y == gallery_y(floor) { none } else { floor }
}

// Someone who has fallen behind hurries.
fn Figure.step(edit self, goal: Point, speed: F64, seconds: F64) {
  @turn_to(goal)
  if not @is_walking { return }
  @feet = @feet.toward(goal, max(speed, 0.7 * (goal - @feet).length()) * seconds)
}

fn Figure.turn_to(edit self, goal: Point) {
  @is_walking = @feet != goal
  if goal.x != @feet.x {
    @facing = if goal.x < @feet.x { :left } else { :right }
  }
}
