// Shows that a frame's steps add up to its length, in spite of rounding, and hold at most one beat.
part of world

// The length of a frame, in claims that add many of them up.
pub type Milliseconds = Int where 1 <= it <= 1000

spec fn time_until(beats: Size, since_beat: F64) -> F64 { F64(beats) * beat_seconds - since_beat }

spec fn has_moved_on(start: F64, seconds: F64, now: F64) -> Bool { now >= start + seconds - 1e-9 }

spec fn part_of(seconds: FrameTime, done: Size, steps: Size) -> F64 {
  if done == 0 { 0.0 } else if done == steps { seconds } else { F64(done) * (seconds / F64(steps)) }
}

// Whether `since_beat` has moved on by `elapsed`, give or take a little for each step.
spec fn keeps_time(
  start: F64,
  elapsed: F64,
  has_beaten: Bool,
  since_beat: F64,
  done: Size,
) -> Bool {
  counted = if has_beaten { since_beat + beat_seconds } else { since_beat }
  (counted - start - elapsed).abs() <= F64(done) * 1e-12
}

proof fn a_step_keeps_time(
  start: F64,
  seconds: FrameTime,
  has_beaten: Bool,
  since_beat: F64,
  done: Size,
  steps: Size,
) {
  require 0.0 <= start < beat_seconds, 0.0 <= since_beat < beat_seconds, done < steps <= 10
  require keeps_time(start, part_of(seconds, done, steps), has_beaten, since_beat, done)

  spec step = seconds / F64(steps)
  spec later = part_of(seconds, done + 1, steps)
  spec due = since_beat + step
  claim 0.0 <= step <= 1.0
  claim if due >= beat_seconds {
    not has_beaten and keeps_time(start, later, true, due - beat_seconds, done + 1)
  } else {
    keeps_time(start, later, has_beaten, due, done + 1)
  }

  steps_add_up(seconds, done, steps)
  one_more_step(start, part_of(seconds, done, steps), step, later, has_beaten, since_beat, done)
}

proof fn steps_add_up(seconds: FrameTime, done: Size, steps: Size) {
  require done < steps <= 10

  spec step = seconds / F64(steps)
  claim 0.0 <= step <= 1.0
  claim 0.0 <= part_of(seconds, done, steps) <= 1.0
  claim 0.0 <= part_of(seconds, done + 1, steps) <= 1.0
  claim (part_of(seconds, done, steps) + step - part_of(seconds, done + 1, steps)).abs() <= 1e-13
}

proof fn one_more_step(
  start: F64,
  elapsed: FrameTime,
  step: FrameTime,
  later: FrameTime,
  has_beaten: Bool,
  since_beat: F64,
  done: Size,
) {
  require 0.0 <= start < beat_seconds, 0.0 <= since_beat < beat_seconds, done < 10
  require (elapsed + step - later).abs() <= 1e-13
  require keeps_time(start, elapsed, has_beaten, since_beat, done)

  spec due = since_beat + step
  claim if due >= beat_seconds {
    not has_beaten and keeps_time(start, later, true, due - beat_seconds, done + 1)
  } else {
    keeps_time(start, later, has_beaten, due, done + 1)
  }
}

proof fn a_frame_counts_down(
  start: F64,
  seconds: FrameTime,
  has_beaten: Bool,
  since_beat: F64,
  steps: Size,
) {
  require 0.0 <= start < beat_seconds, 0.0 <= since_beat < beat_seconds
  require steps <= 10, steps > 0 or seconds < 1e-12
  require keeps_time(start, part_of(seconds, steps, steps), has_beaten, since_beat, steps)
  claim has_beaten or has_moved_on(start, seconds, since_beat)
  claim every before in 0..=longest_way_home {
    every after in 0..=before {
      if after < before or not has_beaten {
        time_until(after, since_beat) <= time_until(before, start) - seconds + 1e-9
      }
    }
  } by {
    counts_down(start, seconds, since_beat, before, after)
  }

  prove if has_beaten {
    (since_beat + beat_seconds - start - seconds).abs() <= 1e-10
  } else {
    (since_beat - start - seconds).abs() <= 1e-10
  }
}

proof fn counts_down(start: F64, seconds: FrameTime, since_beat: F64, before: Size, after: Size) {
  require 0.0 <= start < beat_seconds,
    0.0 <= since_beat < beat_seconds,
    after <= before <= longest_way_home

  spec is_nearer = time_until(after, since_beat) <= time_until(before, start) - seconds + 1e-9
  claim if (since_beat - start - seconds).abs() <= 1e-10 { is_nearer }
  claim if after < before and (since_beat + beat_seconds - start - seconds).abs() <= 1e-10 {
    is_nearer
  }
}
