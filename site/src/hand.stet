// What the viewer's mouse or fingers are asking for. Places here are in CSS pixels, and times are
// in milliseconds, on the clock that frames use.
import shading { Vec2, vec2 }
import extra/gestures { Motion, Pointers }

// A press takes a moment to become a hold, since it may yet turn out to be a tap or a pinch.
const hold_milliseconds = 120.0

// A press that's shorter than this would pour less than a tap does, so it's a tap even if it moves.
const toss_milliseconds = 500.0

// A drag uses the tool at places this far apart, which is a spark's reach on the smallest phone.
const spacing: F32 = 7

// A press that begins this soon after a click, and this near it, may be half of a double click.
const double_click_milliseconds = 500.0
const double_click_pixels: F32 = 30

// Where and when a pointer was lifted.
pub data Release { at: Vec2, time: F64 }

fn Release.is_doubled_by(self, event: PointerEvent) -> Bool {
  event.time_stamp - @time <= double_click_milliseconds
    and (place_of(event) - @at).length() <= double_click_pixels
}

// A press of the tool, by the pointer that has this `id`. Its `trail` has the places that it's
// passed since the tool was last used.
data Press {
  id: Int,
  is_finger: Bool,
  number: Int,
  began_at: F64,
  at: Vec2,
  trail: List<Vec2> = [],
}

fn Press.go_to(edit self, to: Vec2) {
  count = ((to - @at).length() / spacing).ceil().to_int() else panic("a pointer is nowhere")
  for k in 0..count { @trail.push(@at.mix(to, F32(k) / F32(count))) }
  @at = to
}

// The tool is tapped at a place, or else held down there. Each `press` has a number of its own,
// and a tap is its last use.
pub data Use { press: Int, at: Vec2, is_tap: Bool }

fn Press.take_trail(edit self) -> List<Use> {
  (replace(edit @trail, []) + [@at]).map(at => Use { press: @number, at, is_tap: false })
}

// What the tool is to do in one frame, in order.
pub data Work { uses: List<Use> = [] }

// What the pointers that are down on the canvas are for. A `stray` press wasn't meant for the
// galaxy, but may still become a pinch. One that has closed a panel is `spent`, and so is any
// finger that joins it.
type Grip = tool(Press) | camera | stray(id: Int) | spent

// `at` is none while no pointer is over the canvas. A press may begin and end between two frames,
// so its `work` is kept until the next one. `uncovered_by` is the latest click on a button that
// then went away. `fingers` counts those that have landed on the page since it last had none.
pub type Hand {
  pub at: Vec2? = none,
  pub uncovered_by: Release? = none,
  grip: Grip = :camera,
  work: Work = Work {},
  presses: Int = 0,
  pointers: Pointers = Pointers.new(),
  fingers: Int = 0,
}
  // A finger has no tool once a second has landed.
  claim if @grip is :tool(press) and press.is_finger { @fingers <= 1 }

pub fn Hand.new() -> Hand { Hand {} }

fn place_of(event: PointerEvent) -> Vec2 { vec2(F32(event.x), F32(event.y)) }

// A finger has landed anywhere on the page. If that's on the canvas, `press` comes next.
pub fn Hand.add_finger(edit self, is_alone: Bool) {
  @fingers = if is_alone { 1 } else { @fingers + 1 }
  if @fingers > 1 and @grip is :tool(press) and press.is_finger { @grip = :stray(press.id) }
}

// One finger or the main button uses the tool.
pub fn Hand.press(edit self, event: PointerEvent, closes_panel: Bool = false) {
  @pointers.press(event)
  @at = place_of(event)
  is_alone = @pointers.count() == 1
  @grip = if closes_panel or (@grip is :spent and not is_alone) {
    :spent
  } else if not is_alone or event.button != 0 {
    :camera
  } else if event.touch and @fingers > 1 {
    :stray(event.id)
  } else if @uncovered_by is some(click) and click.is_doubled_by(event) {
    :stray(event.id)
  } else {
    @presses += 1
    :tool(Press {
      id: event.id,
      is_finger: event.touch,
      number: @presses,
      began_at: event.time_stamp,
      at: place_of(event),
    })
  }
}

// Any other drag moves the camera, by the motion that this returns.
pub fn Hand.move(edit self, event: PointerEvent) -> Motion? {
  @at = place_of(event)
  motion = @pointers.move(event)
  if edit @grip is :tool(press) and press.id == event.id { press.go_to(place_of(event)) }
  if @grip is :camera { motion } else { none }
}

// Ends the press of the tool, if it's this pointer's.
fn Hand.take_press(edit self, event: PointerEvent) -> Press? {
  :tool(press) = copy @grip else return none
  if press.id != event.id { return none }
  @grip = :camera
  press
}

// The same, but the tool is first used along the last of its way.
fn Hand.finish_press(edit self, event: PointerEvent) -> Press? {
  var press = try @take_press(event)
  if not press.trail.is_empty() { @work.uses.extend(press.take_trail()) }
  press
}

// The main button is up, though the pointer hasn't been lifted. That ends its press with no tap,
// and leaves any other button to move the camera.
pub fn Hand.lose_main_button(edit self, event: PointerEvent) {
  _ = @finish_press(event)
  if @grip is :stray(id) and id == event.id { @grip = :camera }
}

pub fn Hand.lift(edit self, event: PointerEvent) {
  went_nowhere = @pointers.lift(event)
  press = @finish_press(event) else return
  if went_nowhere or event.time_stamp - press.began_at < toss_milliseconds {
    @work.uses.push(Use { press: press.number, at: press.at, is_tap: true })
  }
}

pub fn Hand.cancel(edit self, event: PointerEvent) {
  @pointers.cancel(event)
  _ = @take_press(event)
}

// Ends every press, with no tap. Nothing comes of those pointers until they're pressed again.
pub fn Hand.let_go(edit self) {
  @pointers = Pointers.new()
  @fingers = 0
  @grip = :camera
}

// A key's tap is a press of its own.
pub fn Hand.tap(edit self, at: Vec2) {
  @presses += 1
  @work.uses.push(Use { press: @presses, at, is_tap: true })
}

pub fn Hand.take_work(edit self, now: F64) -> Work {
  if edit @grip is :tool(press) and now - press.began_at > hold_milliseconds {
    @work.uses.extend(press.take_trail())
  }

  replace(edit @work, Work {})
}
