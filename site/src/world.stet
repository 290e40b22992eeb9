// The galaxy in real time. Nothing here needs a GPU.
import ./galaxy { Galaxy }
import ./rings { Rotation }

const ticks_a_second = 6.0

// The galaxy on the first screen has had this many ticks to grow its arms.
const head_start = 1100

// `progress` is how much of the next tick has gone by, from 0.0 to 1.0.
pub type World { pub readonly galaxy: Galaxy, progress: F64 = 0.0 }

pub fn World.new(seed: Int) -> World {
  var galaxy = Galaxy.new(seed)
  for _ in 0..head_start { galaxy.tick() }
  World { galaxy }
}

pub fn World.step(edit self, seconds: F64) {
  @progress += seconds * ticks_a_second
  while @progress >= 1.0 {
    @galaxy.tick()
    @progress -= 1.0
  }
}

// The galaxy's age, with the part of a tick that has gone by.
pub fn World.now(self) -> F64 { F64(@galaxy.age) + @progress }

// The rings move in jumps, one for each tick, but they're shown gliding from one to the next.
pub fn World.rotation(self) -> Rotation {
  Rotation { traveled: @galaxy.rotation.traveled + @progress * galaxy.orbit_speed }
}
