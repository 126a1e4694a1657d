// Nobody is left queuing for an elevator that has become a needle.
part of world

// Plays these frames, with a hand doing whatever it likes to the needle before each one. Nothing
// calls this. It's here for its claim.
pub fn queues_in_vain(
  take world: World,
  id: Int,
  frames: [Milliseconds],
  needles: [Needle],
) -> Bool {
  require 0 <= id < people.size, needles.size == frames.size

  // Nobody goes on queuing for 1.2 seconds with the needle out.
  claim if result { frames.sum() < 1200 }

  for at, frame in frames {
    invariant has_counted(world.since_beat, frames[..at].sum())

    world.needle = needles[at]
    world.advance(F64(frame) / 1000.0)
    is_queuing = world.block.residents[id].place is :queuing(_)
    if world.needle.phase == :in_shaft or not is_queuing { return false }
  }

  true
}

// Whether this many milliseconds have all gone toward the next beat.
spec fn has_counted(since_beat: F64, elapsed: Int) -> Bool {
  0 <= elapsed < 1200 and F64(elapsed) * 0.000999 <= since_beat < beat_seconds
}
