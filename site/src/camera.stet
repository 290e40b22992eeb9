// Which part of the galaxy the window shows.
import math { tau }
import vectors { vec2 }
import extra/gestures { Motion }
import ./rings { Point, Rotation, ring_count }
import ./stage { Stage }

pub const most_zoom = 12.0

// At a `zoom` of 1.0 the whole galaxy shows. The camera has been `turned` along with it, and
// `focus` is the middle of the window, in ring widths from the galaxy's center.
pub type Camera { pub readonly zoom: F64 = 1.0, focus: Point = Point.zero(), turned: F64 = 0.0 }

pub fn Camera.new() -> Camera { Camera {} }

// How many pixels wide a ring is, in a window of this size.
fn Camera.scale(self, window: Point) -> F64 {
  max(min(window.x, window.y), 1.0) / (1.9 * F64(ring_count)) * @zoom
}

// Zooms and pans, so that what was under the gesture stays under it. The farther out the camera is,
// the nearer it's kept to the center, so the galaxy can't be lost.
pub fn Camera.follow(edit self, motion: Motion, window: Point) {
  to = vec2(motion.x, motion.y) - window / 2.0
  held = @focus + (to - vec2(motion.dx, motion.dy)) / @scale(window)
  @zoom = (@zoom * motion.scale).clamp(1.0, most_zoom)
  @focus = held - to / @scale(window)

  farthest = F64(ring_count) * (1.0 - 1.0 / @zoom)
  if @focus.length() > farthest { @focus = @focus.normalize_or_zero() * farthest }
}

// Close up, the stars would rush by. So the camera then rides along with the ring that it's over.
pub fn Camera.ride(edit self, from: Rotation, to: Rotation) {
  grip = (@zoom - 1.0).clamp(0.0, 1.0)
  @turned += (to.turns_at(@focus.length()) - from.turns_at(@focus.length())) * grip
}

pub fn Camera.stage(self, window: Point) -> Stage {
  angle = -@turned * tau
  Stage {
    size: window.to_f32(),
    origin: (window / 2.0 - @focus * @scale(window)).to_f32(),
    axis: vec2(angle.cos(), angle.sin()).to_f32(),
    scale: F32(@scale(window)),
  }
}
