// Everyone can eventually get home.
part of world

// Plays these frames as the page does. Nothing calls this. It's here for its claim.
pub fn is_ever_home(take world: World, id: Int, frames: [Milliseconds]) -> Bool {
  require 0 <= id < people.size

  // Wherever they are, and whoever else goes out, everyone is home at some time within 138 seconds.
  claim if world.needle.phase == :in_shaft and frames.sum() >= 138_000 { result }

  spec is_running = world.needle.phase == :in_shaft
  for at, frame in frames {
    spec elapsed = frames[..at].sum()

    invariant if is_running { world.needle.phase == :in_shaft }
    invariant if is_running and not world.block.residents[id].is_home() {
      is_in_time(seconds_from_home(world, id), elapsed)
    }

    if world.block.residents[id].is_home() { return true }
    spec before = seconds_from_home(world, id)
    world.advance(F64(frame) / 1000.0)
    proof stays_in_time(before, seconds_from_home(world, id), frames[..at].sum(), frame)
  }

  world.block.residents[id].is_home()
}

// An upper limit on how long someone who's away will take to get home, while the elevator runs.
spec fn seconds_from_home(world: World, id: Int) -> F64 {
  require 0 <= id < people.size
  claim world.block.residents[id].is_home() or 0.0 < result <= 137.5

  time_until(beats_from_home(world.block.residents[id], world.block.stop), world.since_beat)
}

// Whether everyone who was away is a beat nearer home.
spec fn are_nearer_home(before: Block, after: Block) -> Bool {
  after.residents.size == before.residents.size and every id, was in before.residents {
    was.is_home()
      or beats_from_home(after.residents[id], after.stop) < beats_from_home(was, before.stop)
  }
}

// Each millisecond counts for a little less than itself, which makes up for rounding.
spec fn is_in_time(limit: F64, elapsed: Int) -> Bool {
  0 <= elapsed < 138_000 and 0.0 < limit <= 137.5 - F64(elapsed) * 0.000999
}

proof fn stays_in_time(before: F64, after: F64, elapsed: Int, frame: Milliseconds) {
  claim if is_in_time(before, elapsed) and 0.0 < after <= before - F64(frame) / 1000.0 + 1e-9 {
    is_in_time(after, elapsed + frame)
  }
}
