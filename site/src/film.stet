// Turns amounts of light into a picture, as a telescope's camera would.
import graphics { Frame, Texture }
import shading { black, direction, exp, transparent, vec2 }

// Turning by this much each time spreads samples evenly around a point.
const golden_angle: F32 = 2.4
const blur_samples = 12

// Light spills into a tight glow and a wide one, and the brightest colors fade gently to white.
pub fn develop(take frame: Frame, light: Texture) {
  near = blur(edit frame, blur(edit frame, light, 2), 2)
  far = blur(edit frame, blur(edit frame, near, 2), 2)
  frame.render_to_screen(black, (edit pass) => pass.fill(pixel => {
    total = light.sample(pixel.uv) + near.sample(pixel.uv) * 0.22 + far.sample(pixel.uv) * 0.22
    total.rgb().map(amount => 1 - exp(-amount))
  }))
}

fn blur(edit frame: Frame, source: Texture, shrink: Int) -> Texture {
  (width, height) = (max(source.width / shrink, 1), max(source.height / shrink, 1))
  reach = vec2(2 / F32(width), 2 / F32(height))
  frame.render_to_texture(width, height, transparent, (edit pass) => pass.fill(pixel => {
    var sum = black
    for k in 0..blur_samples {
      offset = direction(F32(k) * golden_angle) * ((F32(k) + 0.5) / F32(blur_samples))
      sum += source.sample(pixel.uv + offset * reach).rgb()
    }

    sum / F32(blur_samples)
  }))
}
