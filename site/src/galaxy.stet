// The galaxy's life: when clouds collapse, when giants explode, and where new gas arrives.
// Time goes in ticks of a million years.
import random
import ./cell { enough_cold_gas }
import ./disc { Disc }
import ./matter { Mass, Share }
import ./rings { CellId, Point, Ring, Rotation, cell_count, ring_count }

// How many ring widths a cell travels along its orbit in a tick, at the usual spin.
const orbit_speed = 1.5

// Aging is slow, so the cells take turns at it.
const ticks_between_agings = 8

const shortest_giant_life = 8
const longest_giant_life = 17

// Each neighbor gets this share of an exploding cell's hot gas.
const blast_share: Share = 45

// An explosion is remembered for this long, so that it can be shown.
pub const blast_ticks = 10

// How many clouds are picked in each tick, for a chance to collapse under their own weight.
const clouds_tried = 48

// `spin` multiplies the speed of the rings. Infall is a steady drizzle of gas from outside.
pub data Conditions { spin: F64 = 1.0, has_infall: Bool = true }

pub fn travel_in_a_tick(spin: F64) -> F64 { orbit_speed * spin }

// A cell where giants are alive.
pub data Nursery { id: CellId, born_at: Int, explodes_at: Int }

pub type Galaxy {
  pub readonly disc: Disc = Disc(),
  pub readonly rotation: Rotation = Rotation {},
  pub readonly age: Int = 0,
  pub readonly nurseries: List<Nursery> = [],
  pub readonly exploded: List<Nursery> = [],
  rng: random.Rng,
}
  // A cell has one nursery if it has giants, and otherwise none.
  claim every id in 0..cell_count {
    @nurseries.count(nursery => nursery.id == id)
      == (if @disc.cells[id].giants.mass() > 0 { 1 } else { 0 })
  }
  // Giants are given from 8 to 17 million years.
  claim every nursery in @nurseries {
    nursery.born_at <= @age and 8 <= nursery.explodes_at - nursery.born_at <= 17
  }
  // Only time ends them, and no tool does.
  claim every pub method except [tick] {
    every nursery in old @nurseries { @nurseries.has(nursery) }
  }
  // Gas comes only by infall and by pouring, so a spark supplies nothing.
  claim every pub method except [tick, pour] { @disc.supplied == old @disc.supplied }
  // Only a pour is yours.
  claim every pub method except [pour] { @disc.poured == old @disc.poured }
  // Only time and a tap of Spark touch hot gas, so pouring and holding Spark down chill nothing.
  claim every pub method except [tick, spark_or_chill] { @has_hot_gas_of(old self) }

pub spec fn Galaxy.has_hot_gas_of(self, before: Galaxy) -> Bool {
  every id in 0..cell_count { @disc.cells[id].hot == before.disc.cells[id].hot }
}

// A galaxy with no matter in it.
pub fn Galaxy.empty(seed: Int) -> Galaxy { Galaxy { rng: random.new(seed) } }

// A disc of hydrogen that hasn't yet had any stars. Some cells are warmer than others.
pub fn Galaxy.new(seed: Int) -> Galaxy {
  claim result.disc.poured == 0

  var galaxy = Galaxy.empty(seed)
  for id in 0..cell_count {
    gas = starting_gas(rings.ring_of(id))
    hot = gas * galaxy.rng.between(15, 55) / 100
    galaxy.disc.supply(id, gas - hot, :cold)
    galaxy.disc.supply(id, hot, :hot)
  }

  galaxy
}

// These two are thickest in the core, and thin out to nothing at the rim.
fn starting_gas(ring: Ring) -> Mass {
  outward = F64(ring) / F64(ring_count)
  suns(1_550_000.0 * (1.0 - outward.powi(6)) + 8_000_000.0 * (outward * -9.5).exp())
}

fn infall(ring: Ring) -> Mass {
  outward = F64(ring) / F64(ring_count)
  suns(4_300.0 * (1.0 - outward * outward).powi(3) + 9_000.0 * (outward * -14.0).exp())
}

fn suns(amount: F64) -> Mass { amount.to_int_clamped(0, 1_000_000_000) }

// ## Time passing

pub fn Galaxy.tick(edit self, conditions: Conditions = Conditions {}) {
  claim @age == old @age + 1
  claim if not conditions.has_infall { @disc.supplied == old @disc.supplied }

  // Giants explode when their time comes, and no sooner.
  claim every nursery in @nurseries { nursery.explodes_at > @age }
  claim every nursery in old @nurseries {
    if nursery.explodes_at <= @age { @exploded.has(nursery) } else { @nurseries.has(nursery) }
  }

  @age += 1
  @rotation.traveled += travel_in_a_tick(conditions.spin)
  @age_cells(conditions.has_infall)
  @explode_giants()
  @collapse_clouds()
}

fn Galaxy.age_cells(edit self, has_infall: Bool) {
  for ring in 0..ring_count {
    (first, new_gas) = (rings.first_cell(ring), infall(ring))
    for slot in @age % ticks_between_agings..rings.cells_in(ring) by ticks_between_agings {
      @disc.age(first + slot)
      if has_infall { @disc.supply(first + slot, new_gas, :cold) }
    }
  }
}

fn Galaxy.explode_giants(edit self) {
  claim every nursery in @nurseries { nursery.explodes_at > @age }
  claim every nursery in old @nurseries {
    if nursery.explodes_at <= @age { @exploded.has(nursery) } else { @nurseries.has(nursery) }
  }

  now = @age
  @exploded.retain(nursery => nursery.explodes_at + blast_ticks > now)
  var at = 0
  while at < @nurseries.size {
    // None of those that have been passed is due, and any that has gone exploded on time.
    invariant every nursery in @nurseries[..at] { nursery.explodes_at > now }
    invariant every nursery in old @nurseries {
      @nurseries.has(nursery) or (nursery.explodes_at <= now and @exploded.has(nursery))
    }

    if @nurseries[at].explodes_at > now {
      at += 1
      continue
    }

    // A nursery goes at the same moment as its giants, before the blast can set off any births.
    nursery = @nurseries.remove(at)
    @exploded.push(nursery)
    @disc.explode(nursery.id)
    @blast(nursery.id)
  }
}

// Blows hot gas into each of a cell's neighbors, and squeezes it.
fn Galaxy.blast(edit self, id: CellId) {
  claim @only_had_births_since(old self)

  for neighbor in @rotation.neighbors(id) {
    @disc.blow(id, neighbor, blast_share)
    @squeeze(neighbor)
  }
}

// No time has passed and nothing has been supplied, and the only news is nurseries born just now.
spec fn Galaxy.only_had_births_since(self, before: Galaxy) -> Bool {
  @age == before.age
    and @exploded == before.exploded
    and @disc.supplied == before.disc.supplied
    and @disc.poured == before.disc.poured
    and @nurseries.size >= before.nurseries.size
    and (every at in 0..before.nurseries.size { @nurseries[at] == before.nurseries[at] })
    and every at in before.nurseries.size..@nurseries.size { @nurseries[at].born_at == @age }
}

// The heavier a cloud is, the likelier a blast is to set it off.
fn Galaxy.squeeze(edit self, id: CellId) {
  if @rng.chance(0.21 + 0.2 * @heaviness(id)) { @give_birth(id) }
}

fn Galaxy.collapse_clouds(edit self) {
  claim @only_had_births_since(old self)

  for _ in 0..clouds_tried {
    id = @rng.below(cell_count)
    if @rng.chance(0.004 * @heaviness(id).powi(3)) { @give_birth(id) }
  }
}

// This is 1.0 for a cloud that has just enough cold gas to form stars.
fn Galaxy.heaviness(self, id: CellId) -> F64 {
  F64(@disc.cells[id].cold.mass()) / F64(enough_cold_gas)
}

fn Galaxy.give_birth(edit self, id: CellId) {
  if not @disc.form_stars(id) { return }
  life = @rng.between(shortest_giant_life, longest_giant_life)
  @nurseries.push(Nursery { id, born_at: @age, explodes_at: @age + life })
}

// ## What the viewer can do

// Drops the viewer's cold hydrogen around a point. A cell in the very middle gets `depth` suns, and
// those farther out get less. Any that would land beyond the rim isn't supplied at all.
pub fn Galaxy.pour(edit self, at: Point, reach: F64, depth: F64) {
  claim @disc.poured - old @disc.poured == @disc.supplied - old @disc.supplied

  for id in @rotation.cells_near(at, reach) {
    nearness = 1.0 - (@rotation.center_of(id) - at).length_squared() / (reach * reach)
    @disc.supply(id, suns(depth * nearness * nearness), :cold, is_yours: true)
  }
}

// Squeezes every cloud around a point, and returns how many of them formed stars.
pub fn Galaxy.spark(edit self, at: Point, reach: F64) -> Int {
  claim (result > 0) == old @has_ready_cell(at, reach)
  claim if result <= 0 {
    @disc == old @disc and @nurseries.size == old @nurseries.size
  }

  claim @has_matter_of(old self)

  before = @nurseries.size
  circle = @rotation.cells_near(at, reach)
  for done, id in circle {
    invariant @nurseries.size >= before
    invariant (@nurseries.size > before)
      == any k in 0..done { (old @disc.cells)[circle[k]].can_form_stars() }
    invariant if @nurseries.size == before { @disc == old @disc }
    invariant @has_matter_of(old self)

    @give_birth(id)
  }

  @nurseries.size - before
}

// No cell has gained or lost any matter, any ash or anything of yours.
spec fn Galaxy.has_matter_of(self, before: Galaxy) -> Bool {
  every id in 0..cell_count {
    (was, now) = (before.disc.cells[id], @disc.cells[id])
    now.mass() == was.mass() and now.ash() == was.ash() and now.yours() == was.yours()
  }
}

pub spec fn Galaxy.has_ready_cell(self, at: Point, reach: F64) -> Bool {
  any id in @rotation.cells_near(at, reach) { @disc.cells[id].can_form_stars() }
}

// Sparks the clouds around a point. If none is ready, it chills the heaviest and sparks that, which
// still has no birth if it's too thin.
pub fn Galaxy.spark_or_chill(edit self, at: Point, reach: F64) {
  spec circle = (old @rotation).cells_near(at, reach)
  spec before = old @disc.cells

  // If a cell is ready then none is chilled, and otherwise no more than one cell changes at all.
  claim if old @has_ready_cell(at, reach) {
    @has_hot_gas_of(old self)
  } else {
    every id in 0..cell_count {
      every other in 0..id {
        @disc.cells[id] == before[id] or @disc.cells[other] == before[other]
      }
    }
  }

  // A cell that's chilled is in the circle, and has the most gas of those with no giants. It keeps
  // no hot gas, and has a birth just if it has a million suns of gas.
  claim every id in 0..cell_count {
    if @disc.cells[id].hot != before[id].hot {
      circle.has(id)
        and before[id].giants.mass() == 0
        and @disc.cells[id].hot.mass() == 0
        and (@disc.cells[id].stars() > before[id].stars()) == (before[id].gas() >= 1_000_000)
        and every other in circle {
          before[other].giants.mass() > 0 or before[other].gas() <= before[id].gas()
        }
    }
  }

  // A tap is never wasted on a cloud that's heavy enough, however hot it is.
  claim if circle.any(id => before[id].giants.mass() == 0 and before[id].gas() >= 1_000_000) {
    @nurseries.size > old @nurseries.size
  }

  claim @has_matter_of(old self)

  if @spark(at, reach) > 0 { return }
  id = @cloud_to_chill(at, reach) else return
  @disc.chill(id)
  @give_birth(id)

  // The claims speak of the cells as they were before the spark. These steps say that this one was
  // the heaviest then, and is the only one to have changed. They halve the time of the proof.
  prove every other in circle {
    before[other].giants.mass() > 0 or before[other].gas() <= before[id].gas()
  }

  prove every other in 0..cell_count { other == id or @disc.cells[other] == before[other] }
}

// The cell around a point that has the most gas and no giants, and of equals the nearest.
fn Galaxy.cloud_to_chill(self, at: Point, reach: F64) -> CellId? {
  spec circle = @rotation.cells_near(at, reach)

  claim if result is some(id) {
    circle.has(id) and @disc.cells[id].giants.mass() == 0 and @disc.cells[id].gas() > 0
  }

  claim every other in circle {
    rival = @disc.cells[other]
    rival.giants.mass() > 0
      or rival.gas() <= (if result is some(id) { @disc.cells[id].gas() } else { 0 })
  }

  claim if result is some(id) {
    every other in circle {
      rival = @disc.cells[other]
      if rival.giants.mass() == 0 and rival.gas() == @disc.cells[id].gas() {
        (@rotation.center_of(id) - at).length() <= (@rotation.center_of(other) - at).length()
      }
    }
  }

  cells = @disc.cells
  @rotation.cells_near(at, reach)
    .filter(id => cells[id].gas() > 0 and cells[id].giants.mass() == 0)
    .max_by(id => (cells[id].gas(), -(@rotation.center_of(id) - at).length()))
}
