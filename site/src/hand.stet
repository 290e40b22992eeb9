// What the viewer's mouse or fingers are asking for. Places here are in CSS pixels, and times are
// in milliseconds, on the clock that frames use.
import shading { Vec2, vec2 }
import extra/gestures { Motion, Pointers }

// A press takes a moment to become a hold, since it may yet turn out to be a tap or a pinch.
const hold_milliseconds = 120.0

// `at` is none while no pointer is over the canvas. A tap may begin and end between two frames, so
// it's kept until the next one.
pub type Hand {
  pub at: Vec2? = none,
  pressed_at: F64? = none,
  taps: List<Vec2> = [],
  pointers: Pointers = Pointers.new(),
}

pub fn Hand.new() -> Hand { Hand {} }

fn place_of(event: PointerEvent) -> Vec2 { vec2(F32(event.x), F32(event.y)) }

// One finger or the main button uses the tool.
pub fn Hand.press(edit self, event: PointerEvent) {
  @pointers.press(event)
  @at = place_of(event)
  is_tool = @pointers.count() == 1 and event.button == 0
  @pressed_at = if is_tool { event.time_stamp } else { none }
}

// Any other drag moves the camera, by the motion that this returns.
pub fn Hand.move(edit self, event: PointerEvent) -> Motion? {
  @at = place_of(event)
  motion = @pointers.move(event)
  if @pressed_at is none { motion } else { none }
}

pub fn Hand.lift(edit self, event: PointerEvent) {
  if @pointers.lift(event) and @pressed_at is not none { @tap(place_of(event)) }
  @pressed_at = none
}

pub fn Hand.cancel(edit self, event: PointerEvent) {
  @pointers.cancel(event)
  @pressed_at = none
}

pub fn Hand.tap(edit self, at: Vec2) { @taps.push(at) }

// What the tool is to do in one frame: where it was tapped, and where it was held down.
pub data Work { taps: List<Vec2>, held: List<Vec2> }

pub fn Hand.take_work(edit self, now: F64) -> Work {
  var held = List<Vec2>()
  if @pressed_at is some(time) and now - time > hold_milliseconds and @at is some(at) {
    held.push(at)
  }

  Work { taps: replace(edit @taps, []), held }
}
