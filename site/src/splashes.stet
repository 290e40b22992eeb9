// The marks of the viewer's tools: a ring around the pointer, and a splash wherever one was used.
import gpu
import graphics { RenderPass }
import shading { Quad, Rgb, Vec2, abs, direction, exp, noise, rgb, smoothstep }
import ./stage { Stage }
import ./world { Brush, Tool, World, splash_seconds }

table color_of(tool: Tool) -> Rgb {
  :pour  => rgb(0.3, 0.65, 1)
  :spark => rgb(1, 0.62, 0.22)
}

// `through` runs from 0.0 to 1.0 as a splash plays out.
data Mark { tool: Tool, at: Vec2, reach: F32, through: F32, strength: F32 }

fn Mark.new(brush: Brush, through: F64, strength: F64) -> Mark {
  Mark {
    tool: brush.tool,
    at: brush.at.to_f32(),
    reach: F32(brush.reach),
    through: F32(through),
    strength: F32(strength),
  }
}

pub fn draw(edit pass: RenderPass, world: World, stage: Stage) {
  marks =
    world.splashes.map(splash => Mark(splash.brush, splash.age / splash_seconds, splash.strength))
  pass.draw_quads(
    gpu.Buffer.of(marks),
    :add,
    mark => Quad.square(stage.to_screen(mark.at), mark.reach * 2.4 * stage.scale),
    (pixel, mark) => {
      offset = (stage.to_galaxy(pixel.position_2d()) - mark.at) / mark.reach
      amount = if mark.tool == :pour { mark.inrush(offset) } else { mark.shock(offset) }
      color_of(mark.tool).with_alpha(amount * mark.strength * smoothstep(2.4, 1.8, offset.length()))
    },
  )
}

// Streaks of gas swirl in from all around.
fn Mark.inrush(self, offset: Vec2) -> F32 {
  distance = offset.length()
  from_front = distance - 2 * (1 - @through) * (1 - @through)
  heading = offset.normalize_or_zero().rotate(direction(distance * 0.9))

  // A splash keeps its distance from the center as it's carried around, and so keeps its streaks.
  streaks = noise(heading * 4.5 + @at.length() * 3).powi(3)
  exp(from_front * from_front * -9) * streaks * smoothstep(0, 0.15, @through) * (1 - @through) * 1.6
}

// A ring races outward.
fn Mark.shock(self, offset: Vec2) -> F32 {
  from_front = offset.length() - 2 * @through.sqrt()
  exp(from_front * from_front * -60) * (1 - @through).powi(3) * 1.6
}

// The ring has a dark edge, or it would be lost in the core, where the keys' aim begins.
pub fn draw_brush(edit pass: RenderPass, brush: Brush, stage: Stage) {
  (center, radius) = (stage.to_screen(brush.at.to_f32()), F32(brush.reach) * stage.scale)
  pass.draw_quads(
    gpu.Buffer.of([color_of(brush.tool)]),
    :alpha,
    _ => Quad.square(center, radius + 3),
    (pixel, color) => {
      off = abs((pixel.position_2d() - center).length() - radius)
      (color * (smoothstep(1.2, 0, off) * 0.5)).with_alpha(smoothstep(2.6, 1.2, off) * 0.8)
    },
  )
}
