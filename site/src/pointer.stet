// The canvas, and what the pointer or the keys are doing on it. Places here are in CSS pixels.
import browser
import shading { Vec2, vec2 }
import extra/gestures
import ./hand { Hand, Release, Work }
import ./lens
import ./stage { Stage }

// A key that's held down moves the aim at least this far each time.
const pixels_a_repeat: F32 = 8

// This is its bit in an event's `buttons`.
const main_button = 1

pub var canvas: HTMLCanvasElement? = none

var viewer = Hand()
pub live at = @viewer.at

// Whether a menu or a panel was open when the latest press began.
var was_panel_open = false

// The latest release anywhere on the page, and the latest button that one has clicked.
var released: Release? = none
var clicked: (Element, Release)? = none

pub fn take_work(now: F64) -> Work { @viewer.take_work(now) }

// A release in another tab or window may never be heard.
task let_go_on_leaving {
  loop {
    await Window.wait_for(["visibilitychange", "blur"])
    @viewer.let_go()
  }
}

// This stays where the galaxy is sure to be.
pub fn tap_anywhere() {
  size = lens.stage().size
  farthest = min(size.x, size.y) * 0.45
  @viewer.tap(size / 2 + stage.nudge(Random.below(1_000_000)) * farthest)
}

table heading_of(name: Str) -> Vec2? {
  "ArrowLeft"  => vec2(-1, 0)
  "ArrowRight" => vec2(1, 0)
  "ArrowUp"    => vec2(0, -1)
  "ArrowDown"  => vec2(0, 1)
  else         => none
}

// The arrows aim, or with Shift they move the camera. Enter taps.
pub fn press_key(event: KeyEvent) {
  if event.ctrl or event.alt or event.meta { return }
  Stage { size, scale, .. } = lens.stage()
  aim = @at else size / 2
  if event.key == "Enter" and not event.repeat { return @viewer.tap(aim) }

  heading = heading_of(event.key) else return
  if event.shift {
    if gestures.key(event, F64(size.x), F64(size.y)) is some(motion) { lens.follow(motion) }
  } else {
    // A step of half a ring can't miss a cell.
    step = max(scale / 2, if event.repeat { pixels_a_repeat } else { 0 })
    @viewer.at = (aim + heading * step).max(Vec2.zero()).min(size)
  }
}

// Only the last button's release lifts a pointer. Any other's comes as a move.
fn move(event: PointerEvent) {
  mouse = browser.event_of(event.handle)?.as<MouseEvent>() else panic("a move has no buttons")
  if not event.touch and (mouse.buttons & main_button) == 0 { @viewer.lose_main_button(event) }
  if @viewer.move(event) is some(motion) { lens.follow(motion) }
}

// A panel has already closed by the time that the canvas hears the press. This listener hears it
// sooner, since it's there before any panel has opened.
fn watch_panels() {
  window.on_pointerdown(
    _ => @was_panel_open = document.query_selector("[aria-expanded=true]") is not none,
    capture: true,
  )
}

pub fn note_release(event: PointerEvent) {
  @released = Release { at: vec2(F32(event.client_x), F32(event.client_y)), time: event.time_stamp }
}

// A key clicks a button too, but then the `detail` is 0.
fn note_click(event: browser.PointerEvent) {
  button = event.target?.as<Element>()?.closest("button") else return
  if event.detail > 0 and @released is some(release) { @clicked = (button, release) }
}

// Tells the hand, as a press begins, if the button that was last clicked has gone away.
fn watch_buttons() {
  window.on_click(event => note_click(event), capture: true)
  window.on_pointerdown(
    _ => if @clicked is some((button, release)) and not button.is_connected {
      @viewer.uncovered_by = release
    },
    capture: true,
  )
}

// A finger `is_primary` if no other was down when it landed.
fn watch_fingers() {
  window.on_pointerdown(
    event => if event.pointer_type == "touch" { @viewer.add_finger(event.is_primary) },
    capture: true,
  )
}

pub view Canvas() {
  <canvas
    role="img"
    aria-label="A turning spiral galaxy. The arrow keys aim, and Enter uses the tool."
    tabindex="0"
    on.mount={
      @canvas = element
      watch_panels()
      watch_buttons()
      watch_fingers()
    }
    on.keydown={press_key(event)}
    on.pointerdown={@viewer.press(event, closes_panel: @was_panel_open)}
    on.pointermove={move(event)}
    on.pointerup={@viewer.lift(event)}
    on.pointercancel={@viewer.cancel(event)}
    on.pointerleave={@viewer.at = none}
    on.wheel.prevent={lens.follow(gestures.wheel(event, always_zooms: true))}
    on.contextmenu.prevent={}
  ></canvas>
}
