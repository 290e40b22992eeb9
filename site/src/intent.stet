// Whether a press was meant for the galaxy. `Lookout` finds out how each press lands, `Context`
// keeps what matters of that, and `intent_of` decides. Places here are in CSS pixels, and times are
// in milliseconds.
import browser
import shading { Vec2, vec2 }

// A press that begins this soon after a click, and this near it, may be half of a double click.
const double_click_milliseconds = 500.0
const double_click_pixels: F32 = 30

// What a press on the canvas is for. A `stray` one wasn't meant for the galaxy, but may still come
// to move the camera. One that has closed a panel is `spent`, and does nothing more.
pub type Intent = tool | camera | stray | spent

// ## The decision

// `joined` is the intent of the pointers that are already down on the canvas, if there are any.
pub fn Context.intent_of(self, event: PointerEvent, joined: Intent?) -> Intent {
  if @closes_panel or joined == Intent.spent { return :spent }
  if joined is not none or event.button != 0 { return :camera }
  if event.touch and @has_second_finger() { return :stray }
  if @uncovered_by is some(click) and click.is_doubled_by(event) { return :stray }
  :tool
}

// This also takes the tool from a finger that already has it.
pub fn Context.has_second_finger(self) -> Bool { @fingers > 1 }

fn Release.is_doubled_by(self, event: PointerEvent) -> Bool {
  event.time_stamp - @time <= double_click_milliseconds
    and (vec2(F32(event.x), F32(event.y)) - @at).length() <= double_click_pixels
}

// ## What it goes by

// Where and when a pointer was lifted.
pub data Release { at: Vec2, time: F64 }

// The `first` finger lands while no other is down.
pub type Finger = first | another

// A pointer has landed, anywhere on the page. `uncovered_by` is the latest click on a button, if
// that button has since gone away.
pub data Landing {
  finger: Finger? = none,
  closes_panel: Bool = false,
  uncovered_by: Release? = none,
}

// `fingers` counts all that have landed on the page since it last had none. The canvas's own count
// of pointers wouldn't do, since it has no finger that's on a button, or that has lifted again.
pub type Context {
  pub readonly fingers: Int = 0,
  closes_panel: Bool = false,
  uncovered_by: Release? = none,
}

pub fn Context.new() -> Context { Context {} }

pub fn Context.note(edit self, landing: Landing) {
  if landing.finger is some(finger) {
    @fingers = if finger == :first { 1 } else { @fingers + 1 }
  }

  @closes_panel = landing.closes_panel

  // A third click may still be soon enough, though the second fell on a button that stays.
  if landing.uncovered_by is not none { @uncovered_by = landing.uncovered_by }
}

pub fn Context.forget_fingers(edit self) { @fingers = 0 }

// This goes around the whole page, and tells of each landing before the canvas hears of it.
pub view Lookout(children: view(), on.landing: Landing) {
  // The latest release anywhere on the page, and the latest button that one has clicked.
  var released: Release? = none
  var clicked: (Element, Release)? = none

  fn note_release(event: PointerEvent) {
    @released = Release {
      at: vec2(F32(event.client_x), F32(event.client_y)),
      time: event.time_stamp,
    }
  }

  // A key clicks a button too, but then the `detail` is 0.
  fn note_click(event: browser.PointerEvent) {
    button = event.target?.as<Element>()?.closest("button") else return
    if event.detail > 0 and @released is some(release) { @clicked = (button, release) }
  }

  fn note_landing(event: browser.PointerEvent) {
    var landing = Landing {
      closes_panel: document.query_selector("[aria-expanded=true]") is not none,
    }

    if event.pointer_type == "touch" {
      landing.finger = if event.is_primary { :first } else { :another }
    }

    if @clicked is some((button, release)) and not button.is_connected {
      landing.uncovered_by = release
    }

    on.landing(landing)
  }

  // A panel has closed by the time that the canvas hears a press. These listeners hear it sooner,
  // since they're there before any panel has opened.
  fn listen() {
    window.on_click(event => note_click(event), capture: true)
    window.on_pointerdown(event => note_landing(event), capture: true)
  }

  // A release comes by a handler, since a listener's `time_stamp` isn't on a page test's clock.
  <div on.mount={listen()} on.pointerup={note_release(event)}>children()</div>
}
