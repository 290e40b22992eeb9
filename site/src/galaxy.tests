import vectors { vec2 }
import ./cell { Cell }
import ./matter { Matter }
import ./samples { cloud }

fn run(edit galaxy: Galaxy, ticks: Int) {
  for _ in 0..ticks { galaxy.tick() }
}

fn cell_under(galaxy: Galaxy, at: Point) -> cell.Cell {
  galaxy.disc.cells[galaxy.rotation.cell_at(at) else panic("that's beyond the rim")]
}

test "a new galaxy is all hydrogen gas" {
  galaxy = Galaxy.new(1)
  expect galaxy.disc.ledger().gas == galaxy.disc.supplied > 10_000_000_000
  expect galaxy.disc.cells.all(cell => cell.ash() == 0)
  expect galaxy.disc.cells.all(cell => 14 <= cell.hot.mass() * 100 / cell.gas() <= 55)
}

test "poured gas lands under the pointer, and nowhere else" {
  var galaxy = Galaxy.empty(1)
  galaxy.pour(vec2(20.0, -10.0), 4.0, 3_000_000.0)
  expect 46_000_000 < galaxy.disc.supplied < 50_000_000
  expect cell_under(galaxy, vec2(20.0, -10.0)).cold.hydrogen > 2_500_000
  expect cell_under(galaxy, vec2(20.0, -15.0)).mass() == 0
  expect cell_under(galaxy, vec2(20.0, 10.0)).mass() == 0
}

test "gas that's poured beyond the rim isn't counted" {
  var galaxy = Galaxy.empty(1)
  galaxy.pour(vec2(85.0, 0.0), 4.0, 3_000_000.0)
  expect galaxy.disc.supplied == 0
}

test "infall gives every cell but the rim's some cold hydrogen, once in eight ticks" {
  var galaxy = Galaxy.empty(1)
  run(edit galaxy, 8)
  for id, cell in galaxy.disc.cells {
    expect cell.cold.hydrogen == cell.mass() == infall(rings.ring_of(id))
    expect cell.mass() > 0 or rings.ring_of(id) >= 78
  }
}

test "a spark lights a thick cloud, but not a thin one" {
  var galaxy = Galaxy.empty(1)
  at = vec2(30.0, 0.0)
  galaxy.pour(at, 4.0, 600_000.0)
  expect galaxy.spark(at, 2.0) == 0 and galaxy.disc.ledger().stars == 0

  galaxy.pour(at, 4.0, 2_400_000.0)
  expect galaxy.spark(at, 2.0) > 8 and cell_under(galaxy, at).giants.mass() > 0
}

test "dying giants set off births in the cells around them, and enrich those born later" {
  var galaxy = Galaxy.empty(1)
  at = vec2(30.0, 0.0)
  galaxy.pour(at, 8.0, 6_000_000.0)
  sparked = galaxy.spark(at, 0.8)
  run(edit galaxy, shortest_giant_life - 1)
  expect galaxy.nurseries.size == sparked == 4

  run(edit galaxy, 45)
  expect galaxy.disc.cells.count(cell => cell.stars() > 0) > 40
  expect galaxy.disc.cells.any(cell => cell.young.oxygen > 0)
}

test "a blast blows hot gas and oxygen into the six cells around it, and no others" {
  var galaxy = Galaxy.empty(1)
  still = Conditions { spin: 0.0, has_infall: false }
  id = rings.first_cell(30) + 5
  galaxy.disc.supply(id, 1_000_000, :cold)
  galaxy.give_birth(id)
  for _ in 0..longest_giant_life { galaxy.tick(still) }

  neighbors = galaxy.rotation.neighbors(id)
  expect neighbors.all(other => galaxy.disc.cells[other].hot.oxygen > 0)
  expect galaxy.disc.cells.count(cell => cell.mass() > 0) == 7
}

test "a blast reaches six cells even where the rings line up exactly" {
  var galaxy = Galaxy.empty(1)
  galaxy.disc.supply(374, 1_000_000, :cold)
  galaxy.give_birth(374)
  for _ in 0..longest_giant_life { galaxy.tick(Conditions { spin: 0.0, has_infall: false }) }
  expect galaxy.disc.cells.count(cell => cell.mass() > 0) == 7
}

test "each neighbor gets about a twentieth of a blast's hot gas, and then the blast is forgotten" {
  var galaxy = Galaxy.empty(1)
  still = Conditions { spin: 0.0, has_infall: false }
  id = rings.first_cell(30) + 5
  galaxy.disc.supply(id, 1_000_000, :cold)
  galaxy.give_birth(id)
  while galaxy.exploded.is_empty() { galaxy.tick(still) }

  // The giants throw out 34,000 suns, and heat 675,000 more. Each neighbor takes 4.5% of what's
  // left.
  for other in galaxy.rotation.neighbors(id) {
    expect 25_000 < galaxy.disc.cells[other].hot.mass() < 32_000
  }

  for _ in 1..blast_ticks { galaxy.tick(still) }
  expect galaxy.exploded.size == 1
  galaxy.tick(still)
  expect galaxy.exploded.is_empty()
}

test "every cell ages once in eight ticks" {
  var galaxy = Galaxy.empty(1)
  for id in 0..cell_count { galaxy.disc.supply(id, 100_000, :hot) }
  for _ in 0..8 { galaxy.tick(Conditions { has_infall: false }) }
  expect galaxy.disc.cells.all(cell => cell.cold.mass() == 3_000)
}

test "left alone, the galaxy lights itself and keeps on forming stars" {
  var galaxy = Galaxy.new(each(1, 2, 3))
  run(edit galaxy, 200)
  for _ in 0..20 {
    run(edit galaxy, 100)
    expect 50 < galaxy.nurseries.size < 1500
  }
}

test "every cell that has giants has one nursery, so none is left to live forever" {
  var galaxy = Galaxy.new(1)
  run(edit galaxy, 300)
  expect galaxy.nurseries.size == galaxy.disc.cells.count(cell => cell.giants.mass() > 0) > 0
  expect galaxy.nurseries.all(nursery => galaxy.disc.cells[nursery.id].giants.mass() > 0)
  expect galaxy.nurseries.all(nursery => galaxy.age - nursery.born_at < longest_giant_life)
}

// The first two overlap at the center, and the last hangs over the rim.
const places: [Point; 3] = [vec2(0.0, 0.0), vec2(3.0, 1.0), vec2(78.0, 0.0)]

type Place = Int where 0 <= it < 3
type Ticks = Int where 1 <= it <= 20
type Step = pour(Place) | spark(Place) | tap(Place) | wait(Ticks)
type Steps = List<Step> where it.size <= 12

test "the nurseries are just the cells with giants, whatever the viewer does" (steps: Steps) {
  var galaxy = Galaxy.empty(1)
  galaxy.pour(places[0], 5.0, 9_000_000.0)
  for step in steps {
    supplied = galaxy.disc.supplied
    match step {
      :pour(place) => galaxy.pour(places[place], 4.0, 6_000_000.0)
      :spark(place) => _ = galaxy.spark(places[place], 2.5)
      :tap(place) => galaxy.spark_or_chill(places[place], 2.5)
      :wait(ticks) => for _ in 0..ticks { galaxy.tick(Conditions { has_infall: false }) }
    }

    shining =
      List.filled_by(cell_count, id => id).filter(id => galaxy.disc.cells[id].giants.mass() > 0)
    expect galaxy.nurseries.map(nursery => nursery.id).sorted() == shining
    expect galaxy.nurseries.all(nursery => galaxy.age - nursery.born_at < 17)
    expect (galaxy.disc.supplied > supplied) == (step is :pour(_))
  }
}

test "without infall the galaxy uses up its gas, and births die away" {
  var galaxy = Galaxy.new(1)
  supplied = galaxy.disc.supplied
  for _ in 0..6000 { galaxy.tick(Conditions { has_infall: false }) }
  expect galaxy.disc.supplied == supplied and galaxy.nurseries.size < 150
}

// How far the stars that come of one spark have spread, along their orbits and across them.
fn spread_of_a_burst(spin: F64) -> (F64, F64) {
  var galaxy = Galaxy.empty(1)
  galaxy.pour(vec2(40.0, 0.0), 5.0, 4_000_000.0)
  _ = galaxy.spark(vec2(40.0, 0.0), 1.0)
  for _ in 0..150 { galaxy.tick(Conditions { spin, has_infall: false }) }

  middle = Rotation {}.carry(vec2(40.0, 0.0), galaxy.rotation) / 40.0
  var along = 0.0, across = 0.0
  for id, cell in galaxy.disc.cells {
    if cell.stars() == 0 { continue }
    at = galaxy.rotation.center_of(id)
    along = max(along, at.cross(middle).abs())
    across = max(across, (at.length() - 40.0).abs())
  }

  (along, across)
}

test "the rotation stretches a round burst of stars into an arm" {
  (along, across) = spread_of_a_burst(1.0)
  expect along > 3.0 * across > 6.0

  (still_along, still_across) = spread_of_a_burst(0.0)
  expect still_along < 1.5 * still_across
}

fn planets_beyond(galaxy: Galaxy, ring: Ring) -> Int {
  galaxy.disc.cells[rings.first_cell(ring)..].sum(cell => cell.planets())
}

test "planets begin in the core, and spread outward" {
  var galaxy = Galaxy.new(1)
  run(edit galaxy, 1100)
  expect galaxy.disc.ledger().planets > 0 and planets_beyond(galaxy, 35) == 0

  run(edit galaxy, 3000)
  expect planets_beyond(galaxy, 35) > 0
}

test "a heavy cloud that's poured and sparked makes planets of its own, far from the core" {
  var galaxy = Galaxy.new(1)
  run(edit galaxy, 1100)
  galaxy.pour(vec2(55.0, 0.0), 6.0, 15_000_000.0)
  _ = galaxy.spark(vec2(55.0, 0.0), 3.0)
  run(edit galaxy, 400)
  expect planets_beyond(galaxy, 45) > 0
}

// A cell's matter and planets, with nothing about whose they are.
fn substance_of(held: cell.Cell) -> List<Int> {
  [held.cold, held.hot, held.giants, held.young, held.suns, held.elders, held.remnants].flat_map(
    part => [part.hydrogen, part.oxygen, part.carbon, part.iron]
  ) + [held.planets()]
}

test "a galaxy does just the same whether or not its gas is yours" {
  var followed = Galaxy.new(1), plain = Galaxy.new(1)
  for _ in 0..3 {
    for id in followed.rotation.cells_near(vec2(20.0, 0.0), 12.0) {
      followed.disc.supply(id, 9_000_000, :cold, is_yours: true)
      plain.disc.supply(id, 9_000_000, :cold)
    }

    run(edit followed, 150)
    run(edit plain, 150)
  }

  expect followed.disc.your_ledger().planets > 0
    and plain.disc.your_ledger() == disc.Ledger { reborn: 0 }
  expect followed.nurseries == plain.nurseries
  expect followed.disc.cells.map(substance_of) == plain.disc.cells.map(substance_of)
}

// ## A tap of Spark

// Three cells side by side in the thirtieth ring. A tap on any of them reaches them all.
const a: CellId = 2705
const b: CellId = 2706
const c: CellId = 2707

fn hydrogen(cold: Mass, hot: Mass) -> Cell {
  cloud(Matter { hydrogen: cold }, Matter { hydrogen: hot })
}

fn sky_with(placed: [(CellId, Cell)]) -> Galaxy {
  Galaxy { disc: disc.disc_of(placed), rng: random.new(1) }
}

fn tap_on(edit galaxy: Galaxy, id: CellId) {
  galaxy.spark_or_chill(galaxy.rotation.center_of(id), 3.5)
}

fn is_alike(one: Galaxy, other: Galaxy) -> Bool {
  one.disc == other.disc and one.nurseries == other.nurseries
}

// A cell's stars, cold gas and hot gas.
fn figures_of(galaxy: Galaxy, id: CellId) -> (Int, Int, Int) {
  held = galaxy.disc.cells[id]
  (held.stars(), held.cold.mass(), held.hot.mass())
}

test "a tap chills a hot cloud and lights it, and its giants explode like any others" {
  var galaxy = sky_with([(a, hydrogen(400_000, 2_100_000))])
  tap_on(edit galaxy, b)
  expect figures_of(galaxy, a) == (500_000, 2_000_000, 0)
  expect galaxy.disc.cells[a].giants.mass() == 200_000 and galaxy.disc.supplied == 2_500_000

  while galaxy.disc.cells[a].giants.mass() > 0 and galaxy.age < 99 {
    galaxy.tick(Conditions { has_infall: false })
  }

  expect 8 <= galaxy.age <= 17 and galaxy.exploded.map(nursery => nursery.id) == [a]
}

test "each tap chills the one cell with the most gas, and passes over burning giants" {
  var galaxy = sky_with([
    (a, hydrogen(900_000, 600_000)),
    (b, hydrogen(100_000, 1_900_000)),
    (c, hydrogen(1_000_000, 5_000_000)),
  ])
  galaxy.give_birth(c)
  before = copy galaxy.disc.cells

  tap_on(edit galaxy, c)
  expect figures_of(galaxy, b) == (320_000, 1_680_000, 0)
  expect galaxy.disc.cells[a] == before[a] and galaxy.disc.cells[c] == before[c]

  tap_on(edit galaxy, c)
  expect figures_of(galaxy, a) == (180_000, 1_320_000, 0) and galaxy.disc.cells[c] == before[c]

  lit = copy galaxy
  tap_on(edit galaxy, c)
  expect is_alike(galaxy, lit)
}

test "a tap that finds a ready cell chills nothing" {
  var galaxy = sky_with([(a, hydrogen(1_250_000, 500_000)), (b, hydrogen(0, 5_000_000))])
  tap_on(edit galaxy, b)
  expect figures_of(galaxy, a) == (125_000, 1_125_000, 500_000)
  expect galaxy.disc.cells[b] == hydrogen(0, 5_000_000)
}

test "of two cells with equal gas, a tap chills the nearer" {
  (tapped, near, far) = each((a - 1, a, b), (c, b, a))
  var galaxy = sky_with([(a, hydrogen(0, 2_500_000)), (b, hydrogen(0, 2_500_000))])
  tap_on(edit galaxy, tapped)
  expect figures_of(galaxy, near) == (500_000, 2_000_000, 0)
  expect galaxy.disc.cells[far] == hydrogen(0, 2_500_000)
}

test "it's the ash of the whole chilled cloud that decides on planets" {
  (cold, hot, oxygen, planets) = each(
    (Matter { hydrogen: 500_000 }, Matter { hydrogen: 1_975_000, oxygen: 25_000 }, 5_000, 300_000),
    (Matter { hydrogen: 480_000, oxygen: 20_000 }, Matter { hydrogen: 2_000_000 }, 4_000, 0),
  )
  var galaxy = sky_with([(a, cloud(cold, hot))])
  tap_on(edit galaxy, a)
  lit = galaxy.disc.cells[a]
  expect lit.stars() == 500_000 and lit.giants.oxygen + lit.young.oxygen == oxygen
  expect galaxy.disc.ledger().planets == planets
}

test "your chilled gas stays yours, and the part that's used is reborn" {
  var galaxy = Galaxy.empty(1)
  galaxy.disc.supply(a, 5_000_000, :cold, is_yours: true)
  expect galaxy.disc.form_stars(a)
  galaxy.disc.explode(a)
  expect figures_of(galaxy, a) == (1_200_000, 750_000, 2_930_000)

  tap_on(edit galaxy, a)
  expected = disc.Ledger {
    gas: 2_598_081,
    stars: 2_281_919,
    remnants: 120_000,
    supplied: 5_000_000,
    reborn: 199_920,
  }

  expect disc.is_about(galaxy.disc.your_ledger(), expected, 100)
}

test "a chilled cloud has a birth only if it has a million suns" {
  (hot, figures) = each((599_999, (0, 999_999, 0)), (600_000, (100_000, 900_000, 0)))
  var galaxy = sky_with([(a, hydrogen(400_000, hot))])
  tap_on(edit galaxy, a)
  expect figures_of(galaxy, a) == figures
  expect galaxy.nurseries.size == (if figures.0 > 0 { 1 } else { 0 })
}

test "a tap lights the heaviest cloud that there can be" {
  var galaxy = sky_with([(a, hydrogen(999_999, 1_000_000_000_000_000 - 999_999))])
  tap_on(edit galaxy, a)
  expect figures_of(galaxy, a) == (400_000_000_000_000, 600_000_000_000_000, 0)
}

test "a tap does nothing where its circle has no gas, or lies beyond the rim" {
  before = sky_with([(a, hydrogen(0, 5_000_000))])
  var galaxy = copy before
  galaxy.spark_or_chill(each(galaxy.rotation.center_of(a + 4), vec2(90.0, 0.0)), 3.5)
  expect is_alike(galaxy, before)
}

// What a tap does, by README.md's rules, looking at every cell in the galaxy.
fn tap_slowly(edit galaxy: Galaxy, at: Point, reach: F64) {
  var best: CellId? = none, most = 0, nearest = 0.0
  for id in 0..cell_count {
    (held, distance) = (galaxy.disc.cells[id], (galaxy.rotation.center_of(id) - at).length())
    if distance > reach or held.giants.mass() > 0 { continue }
    if held.cold.mass() >= 1_000_000 {
      _ = galaxy.spark(at, reach)
      return
    }

    gas = held.cold.mass() + held.hot.mass()
    if gas > most or (gas == most and distance < nearest) {
      (best, most, nearest) = (id, gas, distance)
    }
  }

  id = best else return
  galaxy.disc.chill(id)
  galaxy.give_birth(id)
}

// Gas comes in few amounts, so that cells often have just the same.
type Portions = Int where 0 <= it <= 2
type Offset = Int where -20 <= it <= 20
data Spot { x: Offset, y: Offset }
data Puff { spot: Spot, cold: Portions, hot: Portions }
type Puffs = List<Puff> where it.size <= 16
type Taps = List<Spot> where it.size <= 5

fn Spot.near(self, place: Point) -> Point { place + vec2(F64(@x) * 0.11, F64(@y) * 0.13) }

test "taps do what a slow model does" (place: Place, puffs: Puffs, taps: Taps) {
  var galaxy = Galaxy.empty(1)
  galaxy.rotation.traveled = 100.0
  for puff in puffs {
    id = galaxy.rotation.cell_at(puff.spot.near(places[place])) else continue
    galaxy.disc.supply(id, puff.cold * 500_000, :cold)
    galaxy.disc.supply(id, puff.hot * 500_000, :hot, is_yours: true)
  }

  var model = copy galaxy
  for spot in taps {
    galaxy.spark_or_chill(spot.near(places[place]), 2.5)
    tap_slowly(edit model, spot.near(places[place]), 2.5)
    expect is_alike(galaxy, model)
  }
}
