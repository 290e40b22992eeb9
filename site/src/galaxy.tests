import vectors { vec2 }

fn run(edit galaxy: Galaxy, ticks: Int) {
  for _ in 0..ticks { galaxy.tick() }
}

fn cell_under(galaxy: Galaxy, at: Point) -> cell.Cell {
  galaxy.disc.cells[galaxy.rotation.cell_at(at) else panic("that's beyond the rim")]
}

test "a new galaxy is all hydrogen gas" {
  galaxy = Galaxy.new(1)
  expect galaxy.disc.ledger().gas == galaxy.disc.supplied > 10_000_000_000
  expect galaxy.disc.cells.all(cell => cell.ash() == 0)
  expect galaxy.disc.cells.all(cell => 14 <= cell.hot.mass() * 100 / cell.gas() <= 55)
}

test "poured gas lands under the pointer, and nowhere else" {
  var galaxy = Galaxy.empty(1)
  galaxy.pour(vec2(20.0, -10.0), 4.0, 3_000_000.0)
  expect 46_000_000 < galaxy.disc.supplied < 50_000_000
  expect cell_under(galaxy, vec2(20.0, -10.0)).cold.hydrogen > 2_500_000
  expect cell_under(galaxy, vec2(20.0, -15.0)).mass() == 0
  expect cell_under(galaxy, vec2(20.0, 10.0)).mass() == 0
}

test "gas that's poured beyond the rim isn't counted" {
  var galaxy = Galaxy.empty(1)
  galaxy.pour(vec2(85.0, 0.0), 4.0, 3_000_000.0)
  expect galaxy.disc.supplied == 0
}

test "infall gives every cell but the rim's some cold hydrogen, once in eight ticks" {
  var galaxy = Galaxy.empty(1)
  run(edit galaxy, 8)
  for id, cell in galaxy.disc.cells {
    expect cell.cold.hydrogen == cell.mass() == infall(rings.ring_of(id))
    expect cell.mass() > 0 or rings.ring_of(id) >= 78
  }
}

test "a spark lights a thick cloud, but not a thin one" {
  var galaxy = Galaxy.empty(1)
  at = vec2(30.0, 0.0)
  galaxy.pour(at, 4.0, 600_000.0)
  expect galaxy.spark(at, 2.0) == 0 and galaxy.disc.ledger().stars == 0

  galaxy.pour(at, 4.0, 2_400_000.0)
  expect galaxy.spark(at, 2.0) > 8 and cell_under(galaxy, at).giants.mass() > 0
}

test "dying giants set off births in the cells around them, and enrich those born later" {
  var galaxy = Galaxy.empty(1)
  at = vec2(30.0, 0.0)
  galaxy.pour(at, 8.0, 6_000_000.0)
  sparked = galaxy.spark(at, 0.8)
  run(edit galaxy, shortest_giant_life - 1)
  expect galaxy.nurseries.size == sparked == 4

  run(edit galaxy, 45)
  expect galaxy.disc.cells.count(cell => cell.stars() > 0) > 40
  expect galaxy.disc.cells.any(cell => cell.young.oxygen > 0)
}

test "a blast blows hot gas and oxygen into the six cells around it, and no others" {
  var galaxy = Galaxy.empty(1)
  still = Conditions { spin: 0.0, has_infall: false }
  id = rings.first_cell(30) + 5
  galaxy.disc.supply(id, 1_000_000, :cold)
  galaxy.give_birth(id)
  for _ in 0..longest_giant_life { galaxy.tick(still) }

  neighbors = galaxy.rotation.neighbors(id)
  expect neighbors.all(other => galaxy.disc.cells[other].hot.oxygen > 0)
  expect galaxy.disc.cells.count(cell => cell.mass() > 0) == 7
}

test "a blast reaches six cells even where the rings line up exactly" {
  var galaxy = Galaxy.empty(1)
  galaxy.disc.supply(374, 1_000_000, :cold)
  galaxy.give_birth(374)
  for _ in 0..longest_giant_life { galaxy.tick(Conditions { spin: 0.0, has_infall: false }) }
  expect galaxy.disc.cells.count(cell => cell.mass() > 0) == 7
}

test "each neighbor gets about a twentieth of a blast's hot gas, and then the blast is forgotten" {
  var galaxy = Galaxy.empty(1)
  still = Conditions { spin: 0.0, has_infall: false }
  id = rings.first_cell(30) + 5
  galaxy.disc.supply(id, 1_000_000, :cold)
  galaxy.give_birth(id)
  while galaxy.exploded.is_empty() { galaxy.tick(still) }

  // The giants throw out 34,000 suns, and heat 675,000 more. Each neighbor takes 4.5% of what's
  // left.
  for other in galaxy.rotation.neighbors(id) {
    expect 25_000 < galaxy.disc.cells[other].hot.mass() < 32_000
  }

  for _ in 1..blast_ticks { galaxy.tick(still) }
  expect galaxy.exploded.size == 1
  galaxy.tick(still)
  expect galaxy.exploded.is_empty()
}

test "every cell ages once in eight ticks" {
  var galaxy = Galaxy.empty(1)
  for id in 0..cell_count { galaxy.disc.supply(id, 100_000, :hot) }
  for _ in 0..8 { galaxy.tick(Conditions { has_infall: false }) }
  expect galaxy.disc.cells.all(cell => cell.cold.mass() == 3_000)
}

test "left alone, the galaxy lights itself and keeps on forming stars" {
  var galaxy = Galaxy.new(each(1, 2, 3))
  run(edit galaxy, 200)
  for _ in 0..20 {
    run(edit galaxy, 100)
    expect 50 < galaxy.nurseries.size < 1500
  }
}

test "every cell that has giants has one nursery, so none is left to live forever" {
  var galaxy = Galaxy.new(1)
  run(edit galaxy, 300)
  expect galaxy.nurseries.size == galaxy.disc.cells.count(cell => cell.giants.mass() > 0) > 0
  expect galaxy.nurseries.all(nursery => galaxy.disc.cells[nursery.id].giants.mass() > 0)
  expect galaxy.nurseries.all(nursery => galaxy.age - nursery.born_at < longest_giant_life)
}

// The first two overlap at the center, and the last hangs over the rim.
const places: [Point; 3] = [vec2(0.0, 0.0), vec2(3.0, 1.0), vec2(78.0, 0.0)]

type Place = Int where 0 <= it < 3
type Ticks = Int where 1 <= it <= 20
type Step = pour(Place) | spark(Place) | wait(Ticks)
type Steps = List<Step> where it.size <= 12

test "the nurseries are just the cells with giants, whatever the viewer does" (steps: Steps) {
  var galaxy = Galaxy.empty(1)
  galaxy.pour(places[0], 5.0, 9_000_000.0)
  for step in steps {
    supplied = galaxy.disc.supplied
    match step {
      :pour(place) => galaxy.pour(places[place], 4.0, 6_000_000.0)
      :spark(place) => _ = galaxy.spark(places[place], 2.5)
      :wait(ticks) => for _ in 0..ticks { galaxy.tick(Conditions { has_infall: false }) }
    }

    shining =
      List.filled_by(cell_count, id => id).filter(id => galaxy.disc.cells[id].giants.mass() > 0)
    expect galaxy.nurseries.map(nursery => nursery.id).sorted() == shining
    expect galaxy.nurseries.all(nursery => galaxy.age - nursery.born_at < 17)
    expect (galaxy.disc.supplied > supplied) == (step is :pour(_))
  }
}

test "without infall the galaxy uses up its gas, and births die away" {
  var galaxy = Galaxy.new(1)
  supplied = galaxy.disc.supplied
  for _ in 0..6000 { galaxy.tick(Conditions { has_infall: false }) }
  expect galaxy.disc.supplied == supplied and galaxy.nurseries.size < 150
}

// How far the stars that come of one spark have spread, along their orbits and across them.
fn spread_of_a_burst(spin: F64) -> (F64, F64) {
  var galaxy = Galaxy.empty(1)
  galaxy.pour(vec2(40.0, 0.0), 5.0, 4_000_000.0)
  _ = galaxy.spark(vec2(40.0, 0.0), 1.0)
  for _ in 0..150 { galaxy.tick(Conditions { spin, has_infall: false }) }

  middle = Rotation {}.carry(vec2(40.0, 0.0), galaxy.rotation) / 40.0
  var along = 0.0, across = 0.0
  for id, cell in galaxy.disc.cells {
    if cell.stars() == 0 { continue }
    at = galaxy.rotation.center_of(id)
    along = max(along, at.cross(middle).abs())
    across = max(across, (at.length() - 40.0).abs())
  }

  (along, across)
}

test "the rotation stretches a round burst of stars into an arm" {
  (along, across) = spread_of_a_burst(1.0)
  expect along > 3.0 * across > 6.0

  (still_along, still_across) = spread_of_a_burst(0.0)
  expect still_along < 1.5 * still_across
}

fn planets_beyond(galaxy: Galaxy, ring: Ring) -> Int {
  galaxy.disc.cells[rings.first_cell(ring)..].sum(cell => cell.planets())
}

test "planets begin in the core, and spread outward" {
  var galaxy = Galaxy.new(1)
  run(edit galaxy, 1100)
  expect galaxy.disc.planets() > 0 and planets_beyond(galaxy, 35) == 0

  run(edit galaxy, 3000)
  expect planets_beyond(galaxy, 35) > 0
}

test "a heavy cloud that's poured and sparked makes planets of its own, far from the core" {
  var galaxy = Galaxy.new(1)
  run(edit galaxy, 1100)
  galaxy.pour(vec2(55.0, 0.0), 6.0, 15_000_000.0)
  _ = galaxy.spark(vec2(55.0, 0.0), 3.0)
  run(edit galaxy, 400)
  expect planets_beyond(galaxy, 45) > 0
}

// A cell's matter and planets, with nothing about whose they are.
fn substance_of(held: cell.Cell) -> List<Int> {
  [held.cold, held.hot, held.giants, held.young, held.suns, held.elders, held.remnants].flat_map(
    part => [part.hydrogen, part.oxygen, part.carbon, part.iron]
  ) + [held.planets()]
}

test "a galaxy does just the same whether or not its gas is yours" {
  var followed = Galaxy.new(1), plain = Galaxy.new(1)
  for _ in 0..3 {
    for id in followed.rotation.cells_near(vec2(20.0, 0.0), 12.0) {
      followed.disc.supply(id, 9_000_000, :cold, is_yours: true)
      plain.disc.supply(id, 9_000_000, :cold)
    }

    run(edit followed, 150)
    run(edit plain, 150)
  }

  expect followed.disc.your_planets() > 0 and plain.disc.your_ledger() == disc.Ledger {}
  expect followed.nurseries == plain.nurseries
  expect followed.disc.cells.map(substance_of) == plain.disc.cells.map(substance_of)
}
