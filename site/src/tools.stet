// What the viewer's presses do to the world. Nothing here needs a GPU.
import shading { Vec2 }
import ./hand { Work }
import ./world { Brush, World }

// Only one press is held at a time, so it's enough to know the last that lit a ready cell in a
// hold.
pub type Tools { last_to_light: Int? = none }

pub fn Tools.new() -> Tools { Tools {} }

// Does the work of a frame that took `seconds`.
pub fn Tools.apply(
  edit self,
  edit world: World,
  work: Work,
  seconds: F64,
  brush_at: fn(Vec2) -> Brush,
) {
  holds = work.uses.count(use => not use.is_tap)
  for use in work.uses {
    if use.is_tap {
      @tap(edit world, use.press, brush_at(use.at))
    } else {
      @hold(edit world, use.press, brush_at(use.at), seconds / F64(holds))
    }
  }
}

fn Tools.hold(edit self, edit world: World, press: Int, brush: Brush, seconds: F64) {
  // A hold chills nothing, and its press is remembered just when it sparks a ready cell.
  claim world.galaxy.has_hot_gas_of(old world.galaxy)
  claim @last_to_light
    == if old world.would_light(brush) { some(press) } else { old @last_to_light }

  if world.hold(brush, seconds) { @last_to_light = press }
}

fn Tools.tap(self, edit world: World, press: Int, brush: Brush) {
  // A press that has lit a ready cell, or that lights one now, chills nothing.
  claim if @last_to_light == press or old world.would_light(brush) {
    world.galaxy.has_hot_gas_of(old world.galaxy)
  }

  // A release still lights what's ready.
  claim if old world.would_light(brush) {
    world.galaxy.nurseries.size > old world.galaxy.nurseries.size
  }

  world.tap(brush, may_chill: @last_to_light != press)
}
