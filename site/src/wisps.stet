// Fine detail for the clouds, which is smaller than a cell and so isn't part of the rules.
//
// Noise that simply turned with the rings would soon be wound into threads. So there are two
// layers, and each starts afresh while the other is the one that shows.
import math { tau }
import shading { Vec2, direction, noise, sqrt, vec2 }
import ./rings { Rotation }

// How far a layer is carried along its orbit before it starts afresh, in ring widths.
const layer_life = 44.0

// A new layer is already stretched as if it had come this far, so that it trails like the arms.
const head_start = 8.0

data Layer { traveled: F32, shift: Vec2, weight: F32 }

pub data Wisps { first: Layer, second: Layer }

pub fn Wisps.new(rotation: Rotation) -> Wisps {
  lives = rotation.traveled / layer_life
  Wisps { first: Layer.new(lives, 0.0), second: Layer.new(lives + 0.5, 40.0) }
}

// The two layers' weights are a sine and a cosine, which keeps the contrast of their sum steady.
fn Layer.new(lives: F64, shift: F32) -> Layer {
  through = lives - lives.floor()
  Layer {
    traveled: F32(head_start + through * layer_life),
    shift: direction(F32(lives.floor() % 100.0)) * 200 + shift,
    weight: F32((through * tau / 2.0).sin()),
  }
}

// Two unrelated amounts, each from about -1.0 to 1.0.
pub fn Wisps.at(self, at: Vec2) -> Vec2 { @first.at(at) + @second.at(at) }

fn Layer.at(self, at: Vec2) -> Vec2 {
  angle = @traveled / sqrt(at.length_squared() + F32(rings.core_radius * rings.core_radius))
  start = at.rotate(direction(-angle)) + @shift
  vec2(rough_noise(start * 0.22), rough_noise(start * 0.4 + 77)) * @weight
}

// Noise at five scales. Each is turned from the last, which hides the grid that it's made on.
pub fn rough_noise(at: Vec2) -> F32 {
  var sum: F32 = 0, weight: F32 = 1.1, place = at
  for _ in 0..5 {
    sum += (noise(place) - 0.5) * weight
    place = place.rotate(vec2(1.7, 1.3))
    weight *= 0.64
  }

  sum
}
