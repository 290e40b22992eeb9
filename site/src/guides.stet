// Dotted circles on every tenth ring. In an empty sky, they show where gas can be poured, and how
// it will turn.
import gpu
import graphics { RenderPass }
import shading { Rgb, Vec2, rgb, smoothstep }
import ./patches { Tile }
import ./spots { Spot }
import ./stage { Stage }

const dot_light: Rgb = rgb(0.08, 0.13, 0.3)

// They've faded away by the time that this many suns have been supplied.
const enough_to_see: F32 = 8e9

pub fn draw(
  edit pass: RenderPass,
  tiles: gpu.Buffer<Tile>,
  turns: gpu.Buffer<Vec2>,
  stage: Stage,
  supplied: Int,
) {
  light = dot_light * smoothstep(enough_to_see, 0, F32(supplied))
  if light.b == 0 { return }

  spots.draw(edit pass, tiles.size, id => {
    orbit = tiles.items()[id].orbit
    if orbit.ring % 10 != 9 or id % 3 != 0 { return none }
    Spot { at: stage.to_screen(orbit.place(turns)), radius: 2.4, light: light.opaque() }
  })
}
