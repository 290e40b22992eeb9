// The page's camera, and its buttons.
import extra/gestures { Motion }
import extra/zoomable/buttons
import ./camera { Camera, most_zoom }
import ./rings { Point, Rotation }
import ./stage { Stage }

var camera = Camera()
pub live zoom = @camera.zoom

fn window() -> Point {
  (width, height) = Window.size()
  Point { x: F64(width), y: F64(height) }
}

pub fn stage() -> Stage { @camera.stage(window()) }

pub fn follow(motion: Motion) { @camera.follow(motion, window()) }

pub fn zoom_by(scale: F64) {
  follow(Motion { x: window().x / 2.0, y: window().y / 2.0, scale })
}

pub fn ride(from: Rotation, to: Rotation) { @camera.ride(from, to) }

pub view ZoomButtons() {
  <div class="zoom">
    <buttons.Buttons
      can_zoom_in={@zoom < most_zoom}
      can_zoom_out={@zoom > 1.0}
      on.zoom={zoom_by(value)}
    />
  </div>
}
