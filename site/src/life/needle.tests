import ../rules/grid { Room }
import ../rules/helpers { room }
import ./layout { middle, shaft_x }

const car = Point(shaft_x, layout.top_of(4) + 50.0)

fn run(edit needle: Needle, seconds: Int) {
  for _ in 0..seconds * 20 { needle.advance(0.05, car) }
}

fn resting_in(column: Int) -> Needle {
  var needle = Needle(car)
  needle.steer(middle(room(column, 4)))
  needle.put_down()
  run(edit needle, 1)
  needle
}

test "a flick across the block stitches every home on the way, and ties the last" {
  stitches = resting_in(14).cloth.stitches
  expect stitches.map(stitch => Int(stitch.cell.column)) == [9, 10, 11, 12, 13, 14]
  expect stitches.filter(stitch => stitch.is_tied).map(stitch => stitch.cell) == [room(14, 4)]
}

test "the stitches stay after half a pull, and come out after a whole one" {
  var needle = resting_in(14)
  needle.pull(0.5)
  run(edit needle, 2)
  expect needle.cloth.tension == 500
  needle.let_go()
  run(edit needle, 2)
  expect needle.cloth.is_flat() and needle.phase == :resting

  needle.pull(1.0)
  run(edit needle, 2)
  expect needle.cloth.is_tight()
  needle.let_go()
  run(edit needle, 2)
  expect not needle.cloth.is_sewn() and needle.position == car
}

test "a needle that's put down in the shaft goes back to work" {
  var needle = resting_in(14)
  needle.steer(car)
  needle.put_down()
  run(edit needle, 2)
  expect needle.phase == :in_shaft and not needle.cloth.is_sewn()
}

test "a knot is tied even if the needle is steered on before it has got there" {
  var needle = Needle(car)
  needle.nudge(3.0, 0.0)
  needle.put_down()
  needle.nudge(5.0, 0.0)
  run(edit needle, 1)
  expect needle.cloth.stitches.filter(stitch => stitch.is_tied).map(stitch => stitch.cell)
    == [room(12, 4)]
}

test "a pull counts even if it comes before the needle has caught up" {
  var needle = Needle(car)
  needle.nudge(5.0, 0.0)
  needle.pull(1.0)
  run(edit needle, 3)
  expect needle.cloth.is_tight()
}

test "pulling while the needle is over the shaft gathers the seam, and doesn't unpick it" {
  var needle = resting_in(14)
  needle.nudge(-5.0, 0.0)
  run(edit needle, 1)
  needle.pull(1.0)
  run(edit needle, 3)
  expect needle.cloth.is_tight()
}

type Frames = Int where 0 <= it < 50
type Handling = steer(i16, i16) | put_down | pull(u8) | let_go | rewind | wait(Frames)

fn handled(steps: [Handling]) -> Needle {
  var needle = Needle(car)
  for step in steps {
    match step {
      :steer(x, y) => needle.steer(Point(F64(x), F64(y)))
      :put_down => needle.put_down()
      :pull(effort) => needle.pull(F64(effort) / 100.0)
      :let_go => needle.let_go()
      :rewind => needle.rewind()
      :wait(frames) => for _ in 0..frames { needle.advance(0.05, car) }
    }
  }

  needle
}

test "however it's handled, the elevator goes back to work once it's left alone" (
  steps: List<Handling>,
) {
  var needle = handled(steps)
  run(edit needle, 46)
  expect not needle.cloth.is_sewn() and needle.position == car
}

fn pulled_between(first: Room, second: Room) -> Cloth {
  var needle = Needle(car)
  for stop in [first, second] {
    needle.steer(middle(stop))
    needle.put_down()
    needle.advance(2.0, car)
  }

  needle.pull(1.0)
  needle.advance(2.0, car)
  needle.cloth
}

test "two homes where it's put down meet, unless they're in the same column or the next" {
  for first in grid.rooms {
    for second in grid.rooms {
      cloth = pulled_between(first, second)
      do_meet = cloth.doorway(first, :left) == second or cloth.doorway(first, :right) == second
      expect do_meet == ((first.column - second.column).abs() >= 2)
    }
  }
}

test "of knots at 1D and then 9D, only the one at 9D holds" {
  knots = pulled_between(room(3, 0), room(3, 8)).pleats.flat_map(pleat => [pleat.left, pleat.right])
  expect knots.has(room(3, 8)) and not knots.has(room(3, 0))
}

fn opens_as_forecast(take needle: Needle, frames_a_second: Int) -> Bool {
  forecast = needle.forecast().doorways()
  needle.pull(1.0)
  for _ in 0..4 * frames_a_second { needle.advance(1.0 / F64(frames_a_second), car) }
  needle.cloth.doorways() == forecast
}

test "however it's been handled, a pull opens the doorways that were forecast" (
  steps: List<Handling>,
) {
  needle = handled(steps)
  if needle.cloth.is_flat() { expect opens_as_forecast(needle, 20) }
}

test "a needle that's pulled in full flight opens what was forecast, at any frame rate" {
  rate = each(10, 60, 144)
  for goal in grid.rooms {
    var needle = Needle(car)
    needle.steer(middle(goal))
    needle.advance(0.03, car)
    expect opens_as_forecast(needle, rate)
  }
}

test "the forecast has the knot that a pull would tie, and nothing once the cable winds back" {
  var needle = resting_in(10)
  needle.nudge(4.0, 0.0)
  needle.put_down()
  expect needle.forecast().doorways() == List.filled_by(9, up => (room(10, up), room(14, up)))
  needle.nudge(2.0, 0.0)
  expect needle.forecast().doorways()
    == List.filled_by(18, i => (room([10, 14][i % 2], i / 2), room([14, 16][i % 2], i / 2)))
  needle.rewind()
  expect needle.forecast().doorways() == []
}

test "every short seam opens what was forecast, even if its last knot makes or undoes the pleat" {
  moves = [(1.0, 0.0), (-1.0, 0.0), (-1.0, 1.0)]
  for number in 0..4.pow(5) {
    var needle = Needle(car)
    for place in 0..5 {
      if moves.get(number / 4.pow(place) % 4) is some((across, down)) {
        needle.nudge(across, down)
      } else {
        needle.put_down()
      }

      needle.advance(0.1, car)
    }

    expect opens_as_forecast(needle, 1)
  }
}
