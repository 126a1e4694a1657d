// Turns the drawing coarse on a device that can't keep up, such as one with no graphics processor.

// This is in seconds.
const slow_frame = 0.045

const tolerated_frames = 15

pub data Pace {
  slow_frames: Size = 0,
  // Whether the tab has been hidden since the last frame, so that the gap isn't the device's fault.
  was_hidden: Bool = false,
}

// The drawing stays coarse, since going back to the finer one would only slow the device again.
pub fn Pace.is_coarse(self) -> Bool { @slow_frames > tolerated_frames }

pub fn Pace.note_frame(edit self, seconds: F64) {
  // Neither a hidden tab nor a frame of a thirtieth of a second brings the coarse drawing any
  // nearer.
  claim if old @was_hidden or seconds <= 0.034 { @slow_frames <= old @slow_frames }

  was_hidden = replace(edit @was_hidden, false)
  if @is_coarse() or was_hidden { return }
  @slow_frames = if seconds > slow_frame { @slow_frames + 1 } else { max(0, @slow_frames - 1) }
}

// Notes these frames as the page does. Nothing calls this. It's here for its claim.
pub fn turns_coarse(start: Pace, frames: [F64]) -> Bool {
  // Twenty frames in a row that each take a twentieth of a second, or any longer, are enough.
  spec are_slow = every seconds in frames { seconds >= 0.05 }
  claim if frames.size >= 20 and are_slow { result }

  var pace = start
  for at, seconds in frames {
    invariant at == 0 or not pace.was_hidden
    invariant if are_slow { pace.is_coarse() or pace.slow_frames >= at - 1 }

    pace.note_frame(seconds)
  }

  pace.is_coarse()
}

test "only a run of slow frames turns the drawing coarse" {
  var pace = Pace {}
  for _ in 0..50 {
    for seconds in [0.1, 0.033] { pace.note_frame(seconds) }
    pace.was_hidden = true
    pace.note_frame(5.0)
  }

  expect not pace.is_coarse()
  for _ in 0..20 { pace.note_frame(0.1) }
  for _ in 0..50 { pace.note_frame(0.016) }
  expect pace.is_coarse()
}

test "frames of 0.7 seconds turn it coarse within half a minute, and those of 2 within a minute" {
  (seconds, frames) = each((0.7, 42), (2.0, 30))
  var pace = Pace {}
  for _ in 0..frames { pace.note_frame(seconds) }
  expect pace.is_coarse()
}
