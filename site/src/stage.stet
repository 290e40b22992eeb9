// What every shader needs to know about a frame: where the galaxy is, and how far it has turned.
// Places in the galaxy are in ring widths, and places on the screen are in CSS pixels.
import gpu
import math { tau }
import shading { Camera2d, Vec2, direction, random, vec2 }
import ./rings { Rotation, ring_count }

// On the screen, the galaxy's center is at `origin`, its x axis points along `axis`, and a ring is
// `scale` pixels wide.
pub data Stage { size: Vec2, origin: Vec2, axis: Vec2, scale: F32 }

pub fn Stage.camera(self) -> Camera2d { Camera2d { top_left: Vec2.zero(), size: @size } }

pub fn Stage.to_screen(self, at: Vec2) -> Vec2 { @origin + at.rotate(@axis) * @scale }

pub fn Stage.to_galaxy(self, on_screen: Vec2) -> Vec2 {
  (on_screen - @origin).rotate(vec2(@axis.x, -@axis.y)) / @scale
}

// How much each view shows, from 0.0 to 1.0. One fades into the next.
pub data Exposure {
  starlight: F32 = 0,
  gas: F32 = 0,
  ash: F32 = 0,
  planets: F32 = 0,
  yours: F32 = 0,
}

pub Exposure is vector

// The other views are spared the work of drawing what's yours.
pub fn Exposure.shows_yours(self) -> Bool { @yours > 0.002 }

// A place that's carried around by one ring. `start` is where it was before that began to turn.
pub data Orbit { ring: u32, start: Vec2 }

pub fn Orbit.of(id: rings.CellId) -> Orbit {
  ring = rings.ring_of(id)
  start = Rotation {}.center_of(id).to_f32()
  Orbit { ring: u32(ring), start }
}

pub fn Orbit.nudged(self, seed: Int, farthest: F32) -> Orbit {
  Orbit { ..self, start: @start + nudge(seed) * farthest }
}

// A random offset that's no longer than 1.0. Moving things by one hides the rows of cells.
pub fn nudge(seed: Int) -> Vec2 {
  direction(random(-2 * seed - 1) * F32(tau)) * random(-2 * seed - 2).sqrt()
}

pub fn Orbit.place(self, turns: gpu.Buffer<Vec2>) -> Vec2 { @start.rotate(turns.items()[@ring]) }

// The direction that each ring has turned to. These are worked out on the CPU, whose numbers stay
// precise however long the galaxy has been turning.
pub fn ring_turns(rotation: Rotation) -> gpu.Buffer<Vec2> {
  gpu.Buffer.of(List.filled_by(ring_count, ring => {
    angle = rotation.turns_at(rings.radius_of(ring)) * tau
    vec2(F32(angle.cos()), F32(angle.sin()))
  }))
}
