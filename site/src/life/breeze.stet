// The ripples that run along the cloth.
import ./layout { easing }

const calm = 2.5

pub type Breeze {
  // The extra ripple in a cloth that has just been let go.
  flutter: F64 = 0.0,
}

pub fn Breeze.new() -> Breeze { Breeze {} }

// In this time, the cloth's tightness has gone from `before` to `after`.
pub fn Breeze.advance(edit self, before: F64, after: F64, seconds: F64) {
  slackening = max(0.0, before - after)
  @flutter += 22.0 * slackening - @flutter * easing(1.8, seconds)
}

pub fn Breeze.height(self, tightness: F64) -> F64 {
  pucker = 2.5 * tightness
  calm + pucker + @flutter
}
