// Soft round spots of light, drawn by the hundred thousand.
import graphics { RenderPass }
import shading { Rgba, Vec2, exp, vec2 }

pub data Spot { at: Vec2, radius: F32, light: Rgba }

// The corners of the triangle around a circle of radius 1.0.
const corners: [Vec2; 3] = [vec2(0, -2), vec2(1.732, 1), vec2(-1.732, 1)]

// Adds `spot_for(k)` to the picture, for each k below `count`. A GPU draws one long list of
// triangles much faster than as many quads, and spends nothing on those that are none.
pub fn draw(edit pass: RenderPass, count: Size, spot_for: pure fn(Size) -> Spot?) {
  camera = pass.camera
  pass.draw(
    :triangles,
    count * 3,
    1,
    :sum,
    (vertex, _) => {
      (spot, corner) = (try spot_for(vertex / 3), corners[vertex % 3])
      (camera.project(spot.at + corner * spot.radius), (corner, spot.light))
    },
    (_, (offset, light), _) => light * falloff(offset),
  )
}

// This is 1.0 in the middle of a spot, and fades to nothing at a distance of 1.0.
pub fn falloff(offset: Vec2) -> F32 { max(exp(offset.length_squared() * -5) - 0.007, 0) }
