// What the viewer's mouse or fingers are asking for. Places here are in CSS pixels, and times are
// in milliseconds, on the clock that frames use.
import shading { Vec2, vec2 }
import extra/gestures { Motion, Pointers }
import ./intent { Context, Intent, Landing }

// A press takes a moment to become a hold, since it may yet turn out to be a tap or a pinch.
const hold_milliseconds = 120.0

// A press that's shorter than this would pour less than a tap does, so it's a tap even if it moves.
const toss_milliseconds = 500.0

// A drag uses the tool at places this far apart, which is a spark's reach on the smallest phone.
const spacing: F32 = 7

// A press on the canvas, by the pointer that has this `id`. Its `trail` has the places that it's
// passed since the tool was last used.
data Press {
  intent: Intent,
  id: Int,
  is_finger: Bool,
  number: Int,
  began_at: F64,
  at: Vec2,
  trail: List<Vec2> = [],
}

fn Press.go_to(edit self, to: Vec2) {
  count = ((to - @at).length() / spacing).ceil().to_int() else panic("a pointer is nowhere")
  for k in 0..count { @trail.push(@at.mix(to, F32(k) / F32(count))) }
  @at = to
}

// The tool is tapped at a place, or else held down there. Each `press` has a number of its own,
// and a tap is its last use.
pub data Use { press: Int, at: Vec2, is_tap: Bool }

fn Press.take_trail(edit self) -> List<Use> {
  (replace(edit @trail, []) + [@at]).map(at => Use { press: @number, at, is_tap: false })
}

// What the tool is to do in one frame, in order.
pub data Work { uses: List<Use> = [] }

// `at` is none while no pointer is over the canvas, and `latest` while none is down on it. That
// press's intent goes for all that are. A press may begin and end between two frames, so its `work`
// is kept until the next one.
pub type Hand {
  pub at: Vec2? = none,
  latest: Press? = none,
  work: Work = Work {},
  presses: Int = 0,
  pointers: Pointers = Pointers.new(),
  context: Context = Context(),
}
  // A finger has no tool once a second has landed.
  claim if @latest is some(press) and press.intent == :tool and press.is_finger {
    @context.fingers <= 1
  }

pub fn Hand.new() -> Hand { Hand {} }

fn place_of(event: PointerEvent) -> Vec2 { vec2(F32(event.x), F32(event.y)) }

// A pointer has landed anywhere on the page. If that's on the canvas, `press` comes next.
pub fn Hand.note(edit self, landing: Landing) {
  @context.note(landing)
  if edit @latest is some(press) and press.intent == :tool and press.is_finger {
    if @context.has_second_finger() { press.intent = :stray }
  }
}

pub fn Hand.press(edit self, event: PointerEvent) {
  @pointers.press(event)
  @at = place_of(event)
  @presses += 1
  joined = if @pointers.count() > 1 { @latest?.intent } else { none }
  @latest = Press {
    intent: @context.intent_of(event, joined),
    id: event.id,
    is_finger: event.touch,
    number: @presses,
    began_at: event.time_stamp,
    at: place_of(event),
  }
}

// Returns the motion of a drag that's meant for the camera.
pub fn Hand.move(edit self, event: PointerEvent) -> Motion? {
  @at = place_of(event)
  motion = @pointers.move(event)
  if edit @latest is some(press) and press.intent == :tool and press.id == event.id {
    press.go_to(place_of(event))
  }

  if @latest?.intent == Intent.camera { motion } else { none }
}

// Ends this pointer's press, and returns it if it had the tool. Whatever is still down then moves
// the camera, unless it's spent.
fn Hand.end_press(edit self, event: PointerEvent) -> Press? {
  press = try copy @latest
  is_ending = press.id == event.id and press.intent != :spent
  if @pointers.count() == 0 {
    @latest = none
  } else if is_ending {
    @latest = Press { ..press, intent: :camera }
  }

  if is_ending and press.intent == :tool { press } else { none }
}

// The same, but the tool is first used along the last of its way.
fn Hand.finish_press(edit self, event: PointerEvent) -> Press? {
  var press = try @end_press(event)
  if not press.trail.is_empty() { @work.uses.extend(press.take_trail()) }
  press
}

// The main button is up, though the pointer hasn't been lifted. That ends its press with no tap,
// and leaves any other button to move the camera.
pub fn Hand.lose_main_button(edit self, event: PointerEvent) { _ = @finish_press(event) }

pub fn Hand.lift(edit self, event: PointerEvent) {
  went_nowhere = @pointers.lift(event)
  press = @finish_press(event) else return
  if went_nowhere or event.time_stamp - press.began_at < toss_milliseconds {
    @work.uses.push(Use { press: press.number, at: press.at, is_tap: true })
  }
}

pub fn Hand.cancel(edit self, event: PointerEvent) {
  @pointers.cancel(event)
  _ = @end_press(event)
}

// Ends every press, with no tap. Nothing comes of those pointers until they're pressed again.
pub fn Hand.let_go(edit self) {
  @pointers = Pointers.new()
  @latest = none
  @context.forget_fingers()
}

// A key's tap is a press of its own.
pub fn Hand.tap(edit self, at: Vec2) {
  @presses += 1
  @work.uses.push(Use { press: @presses, at, is_tap: true })
}

pub fn Hand.take_work(edit self, now: F64) -> Work {
  if edit @latest is some(press) and press.intent == :tool {
    if now - press.began_at > hold_milliseconds { @work.uses.extend(press.take_trail()) }
  }

  replace(edit @work, Work {})
}
