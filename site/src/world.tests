import ./disc

test "six million years pass in a second, at any frame rate" {
  frames = each(4, 60, 144)
  var world = World(:empty, 1)
  for _ in 0..frames { world.step(1.01 / F64(frames)) }
  expect world.galaxy.age == 6
}

test "the rings glide on between ticks, and never jump" {
  var world = World(:empty, 1)
  for _ in 0..60 {
    before = world.rotation().traveled
    world.step(1.0 / 60.0)
    expect 0.149 < world.rotation().traveled - before < 0.151
  }
}

fn brush_at(tool: Tool, x: F64) -> Brush { Brush { tool, at: Point { x, y: 0.0 }, reach: 2.0 } }

test "gas lands where the pointer is shown, even between ticks" {
  var world = World(:empty, 1)
  world.step(0.16)
  world.tap(brush_at(:pour, 30.0))
  heaviest = List
      .filled_by(rings.cell_count, id => id)
      .max_by(id => world.galaxy.disc.cells[id].mass())
    else 0
  expect (world.rotation().center_of(heaviest) - Point { x: 30.0, y: 0.0 }).length() < 0.75
}

test "holding for a second pours as much as two taps, at any frame rate" {
  frames = each(4, 60, 144)
  var held = World(:empty, 1), tapped = World(:empty, 1)
  for _ in 0..frames { held.hold(brush_at(:pour, 30.0), 1.0 / F64(frames)) }
  for _ in 0..2 { tapped.tap(brush_at(:pour, 30.0)) }
  expect (held.galaxy.disc.supplied - tapped.galaxy.disc.supplied).abs() < 2000
}

test "a splash is gone within a second" {
  var world = World(:empty, 1)
  world.tap(brush_at(:spark, 30.0))
  expect world.splashes.size == 1
  world.step(1.0)
  expect world.splashes.is_empty()
}

test "a splash stays over the gas that was tossed" {
  calm = Conditions { has_infall: false }
  var world = World(:empty, 1, calm)
  world.tap(brush_at(:pour, 30.0))
  world.step(0.8, conditions: calm)
  expect world.cell_at(world.splashes[0].brush.at)?.cold.mass() != 0
}

type Sixtieths = Int where 0 <= it <= 6
type Percent = Int where 0 <= it <= 200
data Frame { time: Sixtieths, spin: Percent, is_fast: Bool }
type Frames = List<Frame> where it.size <= 8

test "each tool's splash stays on its cell, at any spin and speed" (
  id: rings.CellId,
  frames: Frames,
) {
  var world = World(:empty, 1)
  world.step(0.1)
  brush = Brush { tool: each(Tool.pour, :spark), at: world.rotation().center_of(id), reach: 1.0 }
  world.hold(brush, 0.1)
  world.tap(brush)
  for frame in frames {
    conditions = Conditions { spin: F64(frame.spin) / 100.0, has_infall: false }
    world.step(F64(frame.time) / 60.0, if frame.is_fast { 5.0 } else { 1.0 }, conditions)
    expect world.splashes.map(splash => world.rotation().cell_at(splash.brush.at)) == [id, id]
  }
}

test "a change of spin doesn't make the rings jump" {
  var world = World(:empty, 1)
  for frame in 0..60 {
    before = world.rotation().traveled
    world.step(1.0 / 60.0, conditions: Conditions { spin: if frame < 27 { 2.0 } else { 0.0 } })
    expect -0.001 < world.rotation().traveled - before < 0.301
  }
}

test "an empty sky stays empty without infall" {
  calm = Conditions { has_infall: false }
  var world = World(:empty, 1, calm)
  world.step(10.0, conditions: calm)
  expect world.galaxy.age == 60 and world.galaxy.disc.supplied == 0
}

test "no gas drifts in from the moment that infall is turned off, and some does once it's on" {
  var world = World(:empty, 1)
  world.step(1.0, conditions: Conditions { has_infall: false })
  expect world.galaxy.age == 6 and world.galaxy.disc.supplied == 0

  world.step(0.17)
  expect world.galaxy.age == 7 and world.galaxy.disc.supplied > 0
}

test "each beginning is what its label says" {
  (empty, unlit, spiral) =
    (World(:empty, 1).galaxy, World(:unlit, 1).galaxy, World(:spiral, 1).galaxy)
  expect empty.age == 0 and empty.disc.supplied == 0
  expect unlit.age == 0 and unlit.disc.ledger().gas == unlit.disc.supplied > 10_000_000_000
  expect spiral.age == 1100 and spiral.disc.ledger().stars > 1_000_000_000
}

// At twice the spin and late in a tick, the rings are shown nearly three cells ahead.
test "the probe and a spark go to the cell that's shown under the pointer" (id: rings.CellId) {
  fast = Conditions { spin: 2.0, has_infall: false }
  var world = World(:empty, 1, fast)
  world.step(0.49, conditions: fast)
  at = world.rotation().center_of(id)
  world.tap(Brush { tool: :pour, at, reach: 0.4 })
  expect world.galaxy.disc.cells[id].cold.mass() == world.galaxy.disc.supplied > 2_900_000
  expect world.cell_at(at) == world.galaxy.disc.cells[id]

  world.tap(Brush { tool: :spark, at, reach: 0.4 })
  expect world.galaxy.nurseries.map(nursery => nursery.id) == [id]
}

test "a tap chills the cell that's shown under the pointer, and a hold doesn't" (id: rings.CellId) {
  fast = Conditions { spin: 2.0, has_infall: false }
  var world = World(:unlit, 1, fast)
  world.step(0.49, conditions: fast)
  brush = Brush { tool: :spark, at: world.rotation().center_of(id), reach: 0.4 }
  (supplied, cell) = (world.galaxy.disc.supplied, copy world.galaxy.disc.cells[id])

  // Half a second of holding would pour just as much as a tap.
  world.hold(brush, 0.5)
  expect world.galaxy.disc.cells[id].hot == cell.hot
  is_burning = world.galaxy.disc.cells[id].giants.mass() > 0

  world.tap(brush)
  tapped = world.galaxy.disc.cells[id]
  expect tapped.hot.mass() == (if is_burning { cell.hot.mass() } else { 0 })
  expect (tapped.giants.mass() > 0) == (is_burning or cell.gas() >= 1_000_000)
  expect world.galaxy.disc.supplied == supplied
}

test "what Pour supplies is yours, by a tap or a hold, and nothing else is" {
  var world = World(each(Beginning.all), 1)
  world.tap(brush_at(:spark, 0.0))
  world.hold(brush_at(:spark, 3.0), 0.1)
  world.step(5.0)
  expect world.galaxy.disc.your_ledger() == disc.Ledger { reborn: 0 }

  before = world.galaxy.disc.supplied
  world.tap(brush_at(:pour, 30.0))
  world.hold(brush_at(:pour, 79.0), 0.1)
  poured = world.galaxy.disc.supplied - before
  expect world.galaxy.disc.your_ledger() == disc.Ledger { gas: poured, supplied: poured, reborn: 0 }
  world.step(5.0)
  expect world.galaxy.disc.poured == poured > 0
}

fn run_until(edit world: World, age: Int) {
  while world.galaxy.age < age { world.step(0.1) }
}

test "one tap leads to known figures, and is still all accounted for after ten minutes" {
  set_time_limit(2m)
  var world = World(:spiral, 2)
  world.tap(Brush { tool: :pour, at: Point { x: 55.0, y: 0.0 }, reach: 6.0 })
  run_until(edit world, 1700)
  expect world.galaxy.disc.ledger() == disc.Ledger {
    gas: 24_951_557_294,
    stars: 4_478_698_368,
    remnants: 1_819_616_808,
    supplied: 31_249_872_470,
    planets: 1_451_570_582,
  }

  for age in [1700, 4700] {
    run_until(edit world, age)
    yours = world.galaxy.disc.your_ledger()
    expect yours.gas + yours.stars + yours.remnants == yours.supplied == 107_978_241
    expect yours.reborn is some(reborn)
      and [yours.gas, yours.stars, yours.remnants, reborn].all(suns => suns > 0)
  }
}
