// The view of the wall, which the visitor can pan and zoom. scene/framing.stet does its sums.
import shading { Vec2, vec2 }
import extra/gestures { Motion }
import ./panels
import ./play
import ./scene/framing { Framing }

pub var framing = Framing {}

pub fn fit(window: Vec2, seconds: F32) {
  margins = panels.margins(window.y)
  fitted = Framing { ..@framing, window, margins }.making_room(play.limbs, seconds)
  if fitted != @framing { @framing = fitted }
}

// Follows a drag of the wall, a pinch or the wheel.
pub fn follow(motion: Motion) {
  to = vec2(F32(motion.x), F32(motion.y))
  @framing.follow(to - vec2(F32(motion.dx), F32(motion.dy)), to, F32(motion.scale))
}

// Zooms about the middle of the window, after bringing any `place` toward that.
pub fn zoom(factor: F32, place: Vec2?) {
  if place is some(middle) { @framing.middle = middle }
  center = @framing.center()
  @framing.follow(center, center, factor)
}
