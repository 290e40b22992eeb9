// The GPU's copy of the cells, and the smooth maps that are made from it.
import gpu
import graphics { Frame, Texture }
import shading { Camera2d, Rgba, Vec2, Vec3, exp, rgba, smoothstep, transparent, vec2 }
import ./cell { Cell, enough_ash, enough_cold_gas }
import ./matter { whole }
import ./rings { cell_count, ring_count }
import ./spots { Spot }
import ./stage { Orbit }

// What one cell holds. For a mass, 1.0 is a cloud that can just form stars. The three elements are
// shares of the gas, and add up to 1.0 where it has just enough ash for planets.
pub data Patch {
  cold: F32,
  hot: F32,
  young: F32,
  suns: F32,
  elders: F32,
  planets: F32,
  oxygen: F32,
  carbon: F32,
  iron: F32,
}

pub Patch is vector

pub fn Patch.of(cell: Cell) -> Patch {
  enough = F32(F64(cell.gas() + 1) * F64(enough_ash) / F64(whole))
  Patch {
    cold: in_clouds(cell.cold.mass()),
    hot: in_clouds(cell.hot.mass()),
    young: in_clouds(cell.young.mass()),
    suns: in_clouds(cell.suns.mass()),
    elders: in_clouds(cell.elders.mass()),
    planets: in_clouds(cell.planets),
    oxygen: F32(cell.cold.oxygen + cell.hot.oxygen) / enough,
    carbon: F32(cell.cold.carbon + cell.hot.carbon) / enough,
    iron: F32(cell.cold.iron + cell.hot.iron) / enough,
  }
}

fn in_clouds(mass: Int) -> F32 { F32(F64(mass) / F64(enough_cold_gas)) }

// The cells change in jumps, so what's `shown` eases toward the `latest`.
pub data Tile { orbit: Orbit, shown: Patch }

pub type Patches { latest: gpu.Buffer<Patch>, pub readonly tiles: gpu.Buffer<Tile> }

pub fn Patches.new(cells: [Cell]) -> Patches {
  tiles = List.filled_by(cell_count, id => Tile { orbit: Orbit.of(id), shown: Patch.of(cells[id]) })
  Patches { latest: gpu.Buffer.of(cells.map(Patch.of)), tiles: gpu.Buffer.of(tiles) }
}

pub fn Patches.update(edit self, cells: [Cell]) { @latest = gpu.Buffer.of(cells.map(Patch.of)) }

pub fn Patches.ease(edit self, seconds: F32) {
  (latest, part) = (@latest, 1 - exp(seconds * -4))
  @tiles.each((id, edit tile) => tile.shown += (latest.items()[id] - tile.shown) * part)
}

// A map is a square picture of the whole galaxy, with a margin that's always empty.
const map_pixels = 384
const map_radius: F32 = F32(ring_count) + 4

// Spots of this strength add up to 1.0 where they overlap.
const spot_strength: F32 = 0.48

pub type Maps { matter: Texture, ash: Texture }

// What the maps show at one place, in a Patch's units. `aged` is the light of suns and elders.
pub data Sample { cold: F32, hot: F32, young: F32, aged: F32, ash: Vec3 }

pub fn Patches.maps(self, edit frame: Frame, turns: gpu.Buffer<Vec2>) -> Maps {
  matter = @map(
    edit frame,
    turns,
    patch => rgba(patch.cold, patch.hot, patch.young, patch.suns + patch.elders * 0.7),
  )
  ash = @map(edit frame, turns, patch => rgba(patch.oxygen, patch.carbon, patch.iron, 1))
  Maps { matter, ash }
}

// Each cell is drawn as a soft spot, and the spots overlap to make an even sheet.
fn Patches.map(
  self,
  edit frame: Frame,
  turns: gpu.Buffer<Vec2>,
  channels: pure fn(Patch) -> Rgba,
) -> Texture {
  frame.render_to_texture(map_pixels, map_pixels, transparent, (edit pass) => {
    pass.camera = Camera2d { top_left: vec2(-1, -1) * map_radius, size: vec2(2, 2) * map_radius }
    spots.draw(edit pass, cell_count, id => {
      tile = @tiles.items()[id]
      Spot { at: tile.orbit.place(turns), radius: 1.9, light: channels(tile.shown) * spot_strength }
    })
  })
}

pub fn Maps.sample(self, at: Vec2) -> Sample {
  uv = at / (2 * map_radius) + 0.5
  (matter, ash) = (@matter.sample(uv), @ash.sample(uv))

  // The ash map's alpha is how much of the spots reached here, which dividing cancels out.
  Sample {
    cold: matter.r,
    hot: matter.g,
    young: matter.b,
    aged: matter.a,
    ash: ash.xyz() / max(ash.a, 0.01),
  }
}

pub fn Sample.richness(self) -> F32 { @ash.x + @ash.y + @ash.z }

// This falls from 1.0 to 0.0 where the gas thins out to nothing.
pub fn Sample.presence(self) -> F32 { smoothstep(0.1, 1.3, @cold + @hot) }

// The share of the gas that's hot.
pub fn Sample.heat(self) -> F32 { @hot / (@hot + @cold + 0.05) }
