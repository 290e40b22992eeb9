// The GPU's copy of the cells.
import gpu
import shading { Vec3, exp, vec3 }
import ./cell { Cell, enough_ash, enough_cold_gas }
import ./matter { whole }
import ./rings { cell_count }
import ./stage { Orbit }

// What one cell holds. For a mass, 1.0 is a cloud that can just form stars. The three elements are
// shares of all the gas, hot and cold, and add up to 1.0 where a hundredth of it is ash.
// `cloud_richness` is of the cold gas alone, and is 1.0 where that has just enough for planets.
// `burning` is 1.0 while giants are alive in the cell, and otherwise 0.0.
pub data Patch {
  cold: F32,
  hot: F32,
  young: F32,
  suns: F32,
  elders: F32,
  planets: F32,
  oxygen: F32,
  carbon: F32,
  iron: F32,
  cloud_richness: F32,
  burning: F32,
  your_fresh_gas: F32,
  your_used_gas: F32,
  your_stars: F32,
}

pub Patch is vector

pub fn Patch.of(cell: Cell) -> Patch {
  claim (result.cold >= 1) == (cell.cold.mass() >= 1_000_000)
  claim (result.cold >= 1 and result.burning == 0) == cell.can_form_stars()
  claim (result.cloud_richness >= 1) == (cell.cold.mass() > 0 and cell.has_ash_for_planets())

  enough = F32(F64(cell.gas() + 1) * F64(enough_ash) / F64(whole))
  Patch {
    cold: in_clouds(cell.cold.mass()),
    hot: in_clouds(cell.hot.mass()),
    young: in_clouds(cell.young.mass()),
    suns: in_clouds(cell.suns.mass()),
    elders: in_clouds(cell.elders.mass()),
    planets: in_clouds(cell.planets()),
    oxygen: F32(cell.cold.oxygen + cell.hot.oxygen) / enough,
    carbon: F32(cell.cold.carbon + cell.hot.carbon) / enough,
    iron: F32(cell.cold.iron + cell.hot.iron) / enough,
    cloud_richness: F32(cell.cloud_richness()) / 100,
    burning: if cell.giants.mass() > 0 { 1 } else { 0 },
    your_fresh_gas: in_clouds(cell.your_fresh_gas()),
    your_used_gas: in_clouds(cell.cold.used + cell.hot.used),
    your_stars: in_clouds(cell.your_stars()),
  }
}

// A texture's numbers only go so high, and nothing looks any brighter beyond this limit.
fn in_clouds(mass: Int) -> F32 {
  claim if mass >= 0 { (result >= 1) == (mass >= 1_000_000) }

  F32(min(F64(mass) / F64(enough_cold_gas), 1000.0))
}

// The cells change in jumps, so what's `shown` eases toward the `latest`.
pub data Tile { orbit: Orbit, shown: Patch }

// `usual_ash` has the mean oxygen, carbon and iron of the patches.
pub type Patches {
  latest: gpu.Buffer<Patch>,
  pub readonly tiles: gpu.Buffer<Tile>,
  pub readonly usual_ash: Vec3,
}

pub fn Patches.new(cells: [Cell]) -> Patches {
  latest = cells.map(Patch.of)
  tiles = List.filled_by(cell_count, id => Tile { orbit: Orbit.of(id), shown: latest[id] })
  Patches {
    latest: gpu.Buffer.of(latest),
    tiles: gpu.Buffer.of(tiles),
    usual_ash: mean_ash(latest),
  }
}

pub fn Patches.update(edit self, cells: [Cell]) {
  latest = cells.map(Patch.of)
  (@latest, @usual_ash) = (gpu.Buffer.of(latest), mean_ash(latest))
}

fn mean_ash(patches: [Patch]) -> Vec3 {
  var sum = Vec3.zero()
  for patch in patches { sum += vec3(patch.oxygen, patch.carbon, patch.iron) }
  sum / F32(patches.size)
}

pub fn Patches.ease(edit self, seconds: F32) {
  (latest, part) = (@latest, 1 - exp(seconds * -4))
  @tiles.each((id, edit tile) => tile.shown += (latest.items()[id] - tile.shown) * part)
}
