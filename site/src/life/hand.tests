import ../rules/grid { Room }
import ./layout { middle, shaft_x }

const car = Point(shaft_x, 600.0)

type Offset = Int where -100 <= it <= 100

test "a tap near the needle leaves the cable and its knots as they are" (
  knots: List<Room>,
  is_put_down: Bool,
  across: Offset,
  down: Offset,
) {
  var needle = Needle(car)
  for room in knots {
    needle.put_down()
    needle.steer(middle(room))
  }

  if is_put_down { needle.put_down() }
  needle.advance(2.0, car)
  before = copy needle.cloth

  camera = Camera(each(Point(360.0, 540.0), Point(1600.0, 800.0)))
  at = camera.to_screen(needle.position + Point(F64(across), F64(down)))
  grip = grip_at(at, needle, Drape(needle.cloth, 0.0, 0.0), camera) else return
  hand = Hand { grip, pointer: 1, start: at, at }
  hand.work(edit needle, camera)
  needle.advance(0.1, car)
  hand.release(edit needle, is_canceled: each(false, true))
  for _ in 0..3 { needle.advance(1.0, car) }
  expect needle.cloth.stitches == before.stitches and needle.cloth.pleats == before.pleats
}
