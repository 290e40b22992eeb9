// What the viewer's presses do to the world. Nothing here needs a GPU.
import shading { Vec2 }
import ./hand { Work }
import ./world { Brush, World }

// Does the work of a frame that took `seconds`.
pub fn apply(edit world: World, work: Work, seconds: F64, brush_at: fn(Vec2) -> Brush) {
  for at in work.taps { world.tap(brush_at(at)) }
  for at in work.held { world.hold(brush_at(at), seconds / F64(work.held.size)) }
}
