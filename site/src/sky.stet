// The deep sky behind the galaxy.
import gpu
import graphics { RenderPass }
import math { tau }
import shading { Quad, Rgb, Vec2, direction, random, rgb, vec2 }
import ./spots { falloff }
import ./stage { Stage }

pub const night: Rgb = rgb(0.0012, 0.0016, 0.0042)

// A star or a far galaxy. `at` is from the middle of the window, where 1.0 reaches at least to its
// corners. `size` is in pixels.
pub data Speck { at: Vec2, size: Vec2, tilt: F32, light: Rgb }

pub fn scatter() -> List<Speck> {
  List.filled_by(1600, k => {
    roll = [random(5 * k), random(5 * k + 1), random(5 * k + 2), random(5 * k + 3)]
    at = direction(roll[0] * F32(tau)) * roll[1].sqrt()
    color = rgb(1, 0.7, 0.45).mix(rgb(0.55, 0.7, 1), roll[2])
    if k % 40 == 0 {
      size = vec2(1, 0.25 + roll[2] * 0.5) * (4 + roll[3] * 7)
      Speck { at, size, tilt: F32(k), light: color * 0.13 }
    } else {
      Speck { at, size: vec2(2, 2), tilt: 0, light: color * (0.03 + roll[3].powi(14) * 1.1) }
    }
  })
}

pub fn draw(edit pass: RenderPass, specks: gpu.Buffer<Speck>, stage: Stage) {
  pass.draw_quads(
    specks,
    :add,
    speck => Quad.rectangle(
      stage.size / 2 + speck.at * max(stage.size.length() / 2, 750),
      speck.size * 2,
      speck.tilt,
    ),
    (pixel, speck) => speck.light.with_alpha(falloff(pixel.uv * 2 - 1)),
  )
}
