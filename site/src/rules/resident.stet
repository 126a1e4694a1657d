// Where one resident is, and how they get home. Journeys move in beats, and in one beat someone
// walks past a room or takes the stairs for a floor, or the elevator goes to its next stop.
import ./elevator { Stop, stop_count }
import ./grid { Cell, Column, Floor, Room, shaft_column }

pub const longest_stay = 14

// Nobody is ever more than this many beats from home.
pub const longest_way_home = 125

pub type Stay = Int where 0 <= it <= longest_stay

// No place is "in a fold". A fold hides part of the cloth, and whoever is there is still in a room.
pub type Place =
  | inside(Room)
  | leaving(Room)
  | queuing(Floor)
  | riding
  // Between this floor and the next one toward their goal.
  | on_stairs(Floor)
  | arriving(Column)

pub data Resident {
  home: Room,
  place: Place,
  // Where their latest journey ends.
  goal: Room,
  // How many more beats they'll stay, if they're in someone else's room.
  stay: Stay = 0,
}

pub fn Resident.new(home: Room) -> Resident { Resident { home, place: :inside(home), goal: home } }

pub fn Resident.is_home(self) -> Bool { @place == :inside(@home) }

pub fn Resident.room(self) -> Room? {
  if @place is :inside(room) { room } else { none }
}

// An upper limit on the beats that it will take them to get home, when the elevator is at `stop`.
pub spec fn beats_from_home(resident: Resident, stop: Stop) -> Int {
  claim 0 <= result <= longest_way_home
  claim (result == 0) == resident.is_home()

  after_ride = shaft_column + 1
  after_queue = stop_count + after_ride
  after_walk = stop_count + after_queue
  whole_trip = 1 + shaft_column + after_walk
  detour = if resident.goal == resident.home { 0 } else { longest_stay + whole_trip }
  match resident.place {
    :inside(room) => if room == resident.home { 0 } else { resident.stay + whole_trip }
    :leaving(room) => (room.column - shaft_column).abs() + after_walk + detour
    :queuing(floor) => elevator.wait(stop, elevator.pickup(floor)) + after_queue + detour
    :riding => elevator.wait(stop, elevator.drop_off(resident.goal.floor)) + after_ride + detour
    :on_stairs(floor) => (floor - resident.goal.floor).abs() + 1 + after_ride + detour
    :arriving(column) => (column - resident.goal.column).abs() + 1 + detour
  }
}

// Whether they've stayed put, or gone one place further by the galleries, the stairs and the
// elevator. The only way into or out of a room is its own front door.
pub spec fn is_one_move(before: Resident, after: Resident) -> Bool {
  match (before.place, after.place) {
    (:inside(room), :leaving(door)) => door == room
    (:leaving(from), :leaving(to)) =>
      to.floor == from.floor and (to.column - from.column).abs() <= 1
    (:leaving(from), :queuing(floor) | :on_stairs(floor)) =>
      floor == from.floor and (from.column - shaft_column).abs() == 1
    (:leaving(from), :arriving(column)) => column == shaft_column
      and after.goal.floor == from.floor
      and (from.column - column).abs() == 1
    (:queuing(floor), :arriving(column)) => column == shaft_column and after.goal.floor == floor
    (:queuing(from), :on_stairs(to)) => to == from
    (:on_stairs(from), :on_stairs(to)) => (to - from).abs() <= 1
    (:on_stairs(floor), :arriving(column)) =>
      column == shaft_column and (after.goal.floor - floor).abs() <= 1
    (:queuing(_), :riding) => true
    (:riding, :arriving(column)) => column == shaft_column
    (:arriving(from), :arriving(to)) =>
      after.goal.floor == before.goal.floor and (to - from).abs() <= 1
    (:arriving(column), :inside(room)) => room == Cell { column, floor: before.goal.floor }
    else => after.place == before.place
  }
}

// The floor that someone has reached, if they're on the stairs or just going on from the shaft.
pub spec fn floor_on_foot(resident: Resident) -> Int? {
  match resident.place {
    :on_stairs(floor) if floor != resident.goal.floor => floor
    :arriving(column) if column == shaft_column => resident.goal.floor
    else => none
  }
}

// One beat's walk along the gallery or on the stairs, which is the same wherever the elevator is.
fn Resident.after_walking(self) -> Resident {
  claim result.home == @home
  claim if @place is :inside(_) { result == self }

  match @place {
    :leaving(room) => {
      ahead = Cell { column: step_toward(room.column, shaft_column), floor: room.floor }
      Resident {
        ..self,
        place: if ahead.is_room() { :leaving(ahead) } else { :queuing(room.floor) },
      }
    }
    :on_stairs(floor) => @on_foot_from(floor + (@goal.floor - floor).clamp(-1, 1))
    :arriving(column) if column == @goal.column => Resident {
      ..self,
      place: :inside(@goal),
      stay: longest_stay,
    }
    :arriving(column) => Resident { ..self, place: :arriving(step_toward(column, @goal.column)) }
    :inside(_) | :queuing(_) | :riding => self
  }
}

// One beat while the needle is out, in which whoever would be left queuing goes on foot.
pub fn Resident.after_beat_with_needle_out(self) -> Resident {
  claim result.home == @home

  later = @after_walking()
  if later.place is :queuing(floor) { later.on_foot_from(floor) } else { later }
}

fn Resident.on_foot_from(self, floor: Floor) -> Resident {
  Resident {
    ..self,
    place: if floor == @goal.floor { :arriving(shaft_column) } else { :on_stairs(floor) },
  }
}

// One beat while the elevator is running, in which it goes on from `stop`.
pub fn Resident.after_beat_with_elevator(self, stop: Stop) -> Resident {
  claim result.home == @home
  claim beats_from_home(result, elevator.next(stop)) <= max(0, beats_from_home(self, stop) - 1)

  // The only way out of a room is by its own front door.
  claim if @place is :inside(room) { result.place == @place or result.place == :leaving(room) }

  reached = elevator.next(stop)
  match @place {
    :inside(_) if @is_home() => self
    :inside(_) if @stay > 0 => Resident { ..self, stay: @stay - 1 }
    :inside(room) => Resident { ..self, place: :leaving(room), goal: @home }
    :queuing(floor) if reached == elevator.pickup(floor) => Resident { ..self, place: :riding }
    :riding if reached == elevator.drop_off(@goal.floor) => Resident {
      ..self,
      place: :arriving(shaft_column),
    }
    else => @after_walking()
  }
}

fn step_toward(from: Column, to: Column) -> Column { from + (to - from).clamp(-1, 1) }
