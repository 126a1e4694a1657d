// Where the elevator is drawn while it keeps to its timetable.
import ../rules/elevator { Stop }
import ./layout { Point, room_height, shaft_x, top_of }

pub fn landing(stop: Stop) -> Point {
  Point(shaft_x, top_of(elevator.floor_at(stop)) + room_height * 0.55)
}

// It waits at each stop for the first part of a beat, and then goes on to the next.
pub fn car(stop: Stop, share_of_beat: F64) -> Point {
  (from, to) = (landing(stop), landing(elevator.next(stop)))
  share = ((share_of_beat - 0.25) / 0.75).clamp(0.0, 1.0)
  from + (to - from) * (share * share * (3.0 - 2.0 * share))
}
