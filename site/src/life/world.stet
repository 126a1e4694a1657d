// Everything that goes on in the block, from one frame to the next.
import random { Rng }
import ./figures { Figure }
import ./outings
import ../rules/block { Block }
import ../rules/elevator
import ./census { Pastime, people }
import ./drape { Drape }
import ./layout { Point, easing, room_height, shaft_x, top_of }
import ./mingling { Mingling }
import ./needle { Needle }

pub const beat_seconds = 1.1

// A slow frame is played out in steps that are no longer than this.
const longest_step = 0.1

const calm_breeze = 2.5

pub type World {
  pub readonly block: Block,
  pub needle: Needle,
  pub readonly figures: List<Figure> = figures.at_home(),
  mingling: Mingling,
  rng: Rng,
  pub readonly time: F64 = 0.0,
  since_beat: F64 = 0.0,
  // The extra ripple in a cloth that has just been let go.
  flutter: F64 = 0.0,
}

pub fn World.new(seed: Int) -> World {
  block = Block(people.map(person => person.home))
  World {
    needle: Needle(landing(block.stop)),
    block,
    mingling: Mingling(random.stream(seed, 0)),
    rng: random.stream(seed, 1),
  }
}

pub fn World.advance(edit self, seconds: F64) {
  steps = (seconds / longest_step).ceil().to_int_clamped(0)
  for _ in 0..steps { @step(seconds / F64(steps)) }
}

fn World.step(edit self, seconds: F64) {
  @time += seconds
  @move_needle(seconds)
  @since_beat += seconds
  if @since_beat >= beat_seconds {
    @since_beat -= beat_seconds
    @beat()
  }

  figures.walk(edit @figures, @block.residents, @needle.position, seconds)
  _ = @mingling.advance(edit @block, edit @figures, @needle.cloth, seconds)
}

fn World.beat(edit self) {
  @block.beat(@needle.cloth)
  if @needle.cloth.is_sewn() { return }
  if outings.pick_errand(edit @rng) is some((id, shop)) { @block.set_out(id, shop) }
  if outings.pick_visit(@block, edit @rng) is some((id, friend)) {
    @block.set_out(id, people[friend].home)
  }
}

fn World.move_needle(edit self, seconds: F64) {
  before = @needle.cloth.tightness()
  @needle.advance(seconds, @car())
  slackening = max(0.0, before - @needle.cloth.tightness())
  @flutter += 22.0 * slackening - @flutter * easing(1.8, seconds)
}

// The elevator waits at each stop for the first part of a beat, and then goes on to the next.
fn World.car(self) -> Point {
  (from, to) = (landing(@block.stop), landing(elevator.next(@block.stop)))
  share = ((@since_beat / beat_seconds - 0.25) / 0.75).clamp(0.0, 1.0)
  from + (to - from) * (share * share * (3.0 - 2.0 * share))
}

fn landing(stop: elevator.Stop) -> Point {
  Point(shaft_x, top_of(elevator.floor_at(stop)) + room_height * 0.55)
}

pub fn World.drape(self, is_still: Bool) -> Drape {
  pucker = 2.5 * @needle.cloth.tightness()
  Drape(@needle.cloth, @time, if is_still { 0.0 } else { calm_breeze + pucker + @flutter })
}

// What a resident is doing, or none if they're walking.
pub fn World.pastime(self, id: Int) -> Pastime? {
  if @figures[id].is_walking { return none }
  if @block.residents[id].is_home() or people[id].body.is_animal() { return people[id].pastime }
  if @block.residents[id].room() is none { :gaze } else { :argue }
}

// Whether a resident is on the way to a friend's home.
pub fn World.is_sneaking(self, id: Int) -> Bool {
  resident = @block.residents[id]
  resident.room() is none
    and @block.friendships.circles[id].any(friend => people[friend].home == resident.goal)
}
