// The GPU's copy of the cells, and the smooth maps that are made from it.
import gpu
import graphics { Frame, Texture }
import shading { Camera2d, Rgba, Vec2, exp, rgba, transparent, vec2 }
import ./cell { Cell, enough_cold_gas }
import ./rings { cell_count, ring_count }
import ./spots { Spot }
import ./stage { Orbit }

// What one cell holds, where 1.0 is the mass of a cloud that can just form stars.
pub data Patch { cold: F32 = 0, hot: F32 = 0, young: F32 = 0, suns: F32 = 0, elders: F32 = 0 }
pub Patch is vector

pub fn Patch.of(cell: Cell) -> Patch {
  Patch {
    cold: in_clouds(cell.cold.mass()),
    hot: in_clouds(cell.hot.mass()),
    young: in_clouds(cell.young.mass()),
    suns: in_clouds(cell.suns.mass()),
    elders: in_clouds(cell.elders.mass()),
  }
}

fn in_clouds(mass: Int) -> F32 { F32(F64(mass) / F64(enough_cold_gas)) }

// The cells change in jumps, so what's `shown` eases toward the `latest`.
pub data Tile { orbit: Orbit, shown: Patch }

pub type Patches { latest: gpu.Buffer<Patch>, pub readonly tiles: gpu.Buffer<Tile> }

pub fn Patches.new(cells: [Cell]) -> Patches {
  tiles = List.filled_by(cell_count, id => Tile { orbit: Orbit.of(id), shown: Patch.of(cells[id]) })
  Patches { latest: gpu.Buffer.of(cells.map(Patch.of)), tiles: gpu.Buffer.of(tiles) }
}

pub fn Patches.update(edit self, cells: [Cell]) { @latest = gpu.Buffer.of(cells.map(Patch.of)) }

pub fn Patches.ease(edit self, seconds: F32) {
  (latest, part) = (@latest, 1 - exp(seconds * -4))
  @tiles.each((id, edit tile) => tile.shown += (latest.items()[id] - tile.shown) * part)
}

// A map is a square picture of the whole galaxy, with a margin that's always empty.
const map_pixels = 384
const map_radius: F32 = F32(ring_count) + 4

// Spots of this strength add up to 1.0 where they overlap.
const spot_strength: F32 = 0.48

// The four channels are cold gas, hot gas, young stars and the light of older stars.
pub fn Patches.matter_map(self, edit frame: Frame, turns: gpu.Buffer<Vec2>) -> Texture {
  @map(
    edit frame,
    turns,
    patch => rgba(patch.cold, patch.hot, patch.young, patch.suns + patch.elders * 0.7),
  )
}

// Each cell is drawn as a soft spot, and the spots overlap to make an even sheet.
fn Patches.map(
  self,
  edit frame: Frame,
  turns: gpu.Buffer<Vec2>,
  channels: pure fn(Patch) -> Rgba,
) -> Texture {
  frame.render_to_texture(map_pixels, map_pixels, transparent, (edit pass) => {
    pass.camera = Camera2d { top_left: vec2(-1, -1) * map_radius, size: vec2(2, 2) * map_radius }
    spots.draw(edit pass, cell_count, id => {
      tile = @tiles.items()[id]
      Spot { at: tile.orbit.place(turns), radius: 1.9, light: channels(tile.shown) * spot_strength }
    })
  })
}

pub fn read_map(map: Texture, at: Vec2) -> Rgba { map.sample(at / (2 * map_radius) + 0.5) }
