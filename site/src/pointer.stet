// The canvas, and what the pointer or the keys are doing on it. Places here are in CSS pixels.
import browser
import shading { Vec2, vec2 }
import extra/gestures
import ./hand { Hand, Work }
import ./intent { Landing }
import ./lens
import ./stage { Stage }

// A key that's held down moves the aim at least this far each time.
const pixels_a_repeat: F32 = 8

// This is its bit in an event's `buttons`.
const main_button = 1

pub var canvas: HTMLCanvasElement? = none

var viewer = Hand()
pub live at = @viewer.at

pub fn note(landing: Landing) { @viewer.note(landing) }

pub fn take_work(now: F64) -> Work { @viewer.take_work(now) }

// A release in another tab or window may never be heard.
task let_go_on_leaving {
  loop {
    await Window.wait_for(["visibilitychange", "blur"])
    @viewer.let_go()
  }
}

// This stays where the galaxy is sure to be.
pub fn tap_anywhere() {
  size = lens.stage().size
  farthest = min(size.x, size.y) * 0.45
  @viewer.tap(size / 2 + stage.nudge(Random.below(1_000_000)) * farthest)
}

table heading_of(name: Str) -> Vec2? {
  "ArrowLeft"  => vec2(-1, 0)
  "ArrowRight" => vec2(1, 0)
  "ArrowUp"    => vec2(0, -1)
  "ArrowDown"  => vec2(0, 1)
  else         => none
}

// The arrows aim, or with Shift they move the camera. Enter taps.
pub fn press_key(event: KeyEvent) {
  if event.ctrl or event.alt or event.meta { return }
  Stage { size, scale, .. } = lens.stage()
  aim = @at else size / 2
  if event.key == "Enter" and not event.repeat { return @viewer.tap(aim) }

  heading = heading_of(event.key) else return
  if event.shift {
    if gestures.key(event, F64(size.x), F64(size.y)) is some(motion) { lens.follow(motion) }
  } else {
    // A step of half a ring can't miss a cell.
    step = max(scale / 2, if event.repeat { pixels_a_repeat } else { 0 })
    @viewer.at = (aim + heading * step).max(Vec2.zero()).min(size)
  }
}

// Only the last button's release lifts a pointer. Any other's comes as a move.
fn move(event: PointerEvent) {
  mouse = browser.event_of(event.handle)?.as<MouseEvent>() else panic("a move has no buttons")
  if not event.touch and (mouse.buttons & main_button) == 0 { @viewer.lose_main_button(event) }
  if @viewer.move(event) is some(motion) { lens.follow(motion) }
}

pub view Canvas() {
  <canvas
    role="img"
    aria-label="A turning spiral galaxy. The arrow keys aim, and Enter uses the tool."
    tabindex="0"
    on.mount={@canvas = element}
    on.keydown={press_key(event)}
    on.pointerdown={@viewer.press(event)}
    on.pointermove={move(event)}
    on.pointerup={@viewer.lift(event)}
    on.pointercancel={@viewer.cancel(event)}
    on.pointerleave={@viewer.at = none}
    on.wheel.prevent={lens.follow(gestures.wheel(event, always_zooms: true))}
    on.contextmenu.prevent={}
  ></canvas>
}
