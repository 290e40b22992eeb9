// The galaxy in real time. Nothing here needs a GPU.
import ./cell { Cell }
import ./galaxy { Conditions, Galaxy, travel_in_a_tick }
import ./rings { Point, Rotation }

const ticks_a_second = 6.0

// A grown spiral has had this many ticks to grow its arms.
const head_start = 1100

// A toss leaves this many suns in the cell under the pointer.
const toss_depth = 3_000_000.0

// Holding a tool down is like tapping with it this many times a second.
const taps_a_second = 2.0

pub const splash_seconds = 0.9

pub table Beginning | label: Str {
  spiral            | "A grown spiral"
  unlit             | "Unlit gas"
  empty             | "An empty sky"
}

pub type Tool = pour | spark

// A tool, and the circle of the galaxy that it reaches.
pub data Brush { tool: Tool, at: Point, reach: F64 }

// A use of a tool that's still being shown. Its `age` is in seconds, and a tap's `strength` is 1.0.
pub data Splash { brush: Brush, strength: F64, age: F64 = 0.0 }

// `progress` is how much of the next tick has gone by, from 0.0 to 1.0, and `spin` is that
// tick's. `revision` goes up whenever the cells change.
pub type World {
  pub readonly galaxy: Galaxy,
  pub readonly splashes: List<Splash> = [],
  pub readonly revision: Int = 0,
  progress: F64 = 0.0,
  spin: F64,
}
  // The picture is only brought up to date when `revision` changes.
  claim every pub method {
    @revision > old @revision or @galaxy.disc == old @galaxy.disc
  }

spec fn World.supplied(self) -> Int { @galaxy.disc.supplied }

spec fn World.poured(self) -> Int { @galaxy.disc.poured }

pub fn World.new(beginning: Beginning, seed: Int, conditions: Conditions = Conditions {}) -> World {
  claim if beginning == :empty { result.supplied() == 0 }
  claim result.poured() == 0

  var galaxy = if beginning == :empty { Galaxy.empty(seed) } else { Galaxy.new(seed) }
  if beginning == :spiral {
    for _ in 0..head_start { galaxy.tick() }
  }

  World { galaxy, spin: conditions.spin }
}

pub fn World.step(
  edit self,
  seconds: F64,
  speed: F64 = 1.0,
  conditions: Conditions = Conditions {},
) {
  claim if not conditions.has_infall { @supplied() == old @supplied() }
  claim @poured() == old @poured()

  before = @rotation()
  @progress += seconds * speed * ticks_a_second
  while @progress >= 1.0 {
    // The spin only changes between ticks, or the rings would jump.
    @galaxy.tick(Conditions { ..conditions, spin: @spin })
    @spin = conditions.spin
    @progress -= 1.0
    @revision += 1
  }

  after = @rotation()
  for edit splash in @splashes {
    splash.age += seconds
    splash.brush.at = before.carry(splash.brush.at, after)
  }

  @splashes.retain(splash => splash.age < splash_seconds)
}

// The galaxy's age, with the part of a tick that has gone by.
pub fn World.now(self) -> F64 { F64(@galaxy.age) + @progress }

// The rings move in jumps, one for each tick, but they're shown gliding from one to the next.
pub fn World.rotation(self) -> Rotation {
  Rotation { traveled: @galaxy.rotation.traveled + @progress * travel_in_a_tick(@spin) }
}

// The cell that's shown at a place, or none if that's beyond the rim.
pub fn World.cell_at(self, at: Point) -> Cell? { @galaxy.disc.cells[try @rotation().cell_at(at)] }

// Whether the brush is Spark's, and has a ready cell in its circle.
pub spec fn World.would_light(self, brush: Brush) -> Bool {
  brush.tool == :spark
    and @galaxy.has_ready_cell(@rotation().carry(brush.at, @galaxy.rotation), brush.reach)
}

// The viewer aims at the rings as they're shown, which is a little ahead of the last tick.
fn World.aim_of(self, brush: Brush) -> Point { @rotation().carry(brush.at, @galaxy.rotation) }

pub fn World.tap(edit self, brush: Brush, may_chill: Bool = true) {
  claim if brush.tool == :spark { @supplied() == old @supplied() }
  claim @poured() - old @poured() == @supplied() - old @supplied()

  at = @aim_of(brush)
  match brush.tool {
    :pour => @galaxy.pour(at, brush.reach, toss_depth)
    :spark if may_chill => @galaxy.spark_or_chill(at, brush.reach)
    :spark => _ = @galaxy.spark(at, brush.reach)
  }

  @revision += 1
  @splashes.push(Splash { brush, strength: 1.0 })
}

// Returns whether it lit a cell.
pub fn World.hold(edit self, brush: Brush, seconds: F64) -> ignorable Bool {
  claim if brush.tool == :spark { @supplied() == old @supplied() }
  claim @poured() - old @poured() == @supplied() - old @supplied()
  claim @galaxy.has_hot_gas_of(old @galaxy)
  claim (@galaxy.nurseries.size > old @galaxy.nurseries.size) == old @would_light(brush)
  claim result == old @would_light(brush)

  at = @aim_of(brush)
  var lit = 0
  match brush.tool {
    :pour => @galaxy.pour(at, brush.reach, toss_depth * (seconds * taps_a_second))
    :spark => lit = @galaxy.spark(at, brush.reach)
  }

  @revision += 1
  if @splashes.all(splash => splash.age > 0.08) { @splashes.push(Splash { brush, strength: 0.45 }) }
  lit > 0
}
