// The canvas, and what the pointer is doing on it. Places here are in CSS pixels.
import browser
import extra/gestures
import ./hand { Hand, Work }
import ./lens
import ./stage

pub var canvas: HTMLCanvasElement? = none

var viewer = Hand()
pub live at = @viewer.at

pub fn take_work(now: F64) -> Work { @viewer.take_work(now) }

// This is for someone who has no pointer. It stays where the galaxy is sure to be.
pub fn tap_anywhere() {
  size = lens.stage().size
  farthest = min(size.x, size.y) * 0.45
  @viewer.tap(size / 2 + stage.nudge(Random.below(1_000_000)) * farthest)
}

pub view Canvas() {
  <canvas
    role="img"
    aria-label="A turning spiral galaxy"
    on.mount={@canvas = element}
    on.pointerdown={@viewer.press(event)}
    on.pointermove={if @viewer.move(event) is some(motion) { lens.follow(motion) }}
    on.pointerup={@viewer.lift(event)}
    on.pointercancel={@viewer.cancel(event)}
    on.pointerleave={@viewer.at = none}
    on.wheel.prevent={lens.follow(gestures.wheel(event, always_zooms: true))}
    on.contextmenu.prevent={}
  ></canvas>
}
