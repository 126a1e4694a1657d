// The elevator's timetable. By resolution of the committee, every journey goes by way of the lobby:
// it picks up at each floor going down, and drops off at each floor going up. Printed people stack
// flat, so it's never full.
import ./grid { Floor, floor_count }

pub const stop_count = 2 * floor_count

pub type Stop = Int where 0 <= it < stop_count

pub fn pickup(floor: Floor) -> Stop {
  claim floor_at(result) == floor

  floor_count - 1 - floor
}

pub fn drop_off(floor: Floor) -> Stop {
  claim floor_at(result) == floor

  floor_count + floor
}

pub fn floor_at(stop: Stop) -> Floor {
  if stop < floor_count { floor_count - 1 - stop } else { stop - floor_count }
}

pub fn next(stop: Stop) -> Stop {
  claim (floor_at(result) - floor_at(stop)).abs() <= 1

  if stop == stop_count - 1 { 0 } else { stop + 1 }
}

// The number of beats until the elevator next comes to `to`.
pub spec fn wait(from: Stop, to: Stop) -> Int {
  if to > from { to - from } else { to - from + stop_count }
}
