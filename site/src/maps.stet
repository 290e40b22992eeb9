// Smooth pictures of the whole galaxy, which are made from its cells on each frame.
import gpu
import graphics { Frame, Texture }
import shading { Camera2d, Rgba, Vec2, Vec3, rgba, smoothstep, transparent, vec2 }
import ./patches { Patch, Patches }
import ./rings { cell_count, ring_count }
import ./spots { Spot }
import ./stage { Exposure }

// A map is square, and has a margin that's always empty.
const map_pixels = 384
const map_radius: F32 = F32(ring_count) + 4

// Spots of this strength add up to 1.0 where they overlap.
const spot_strength: F32 = 0.48

pub type Maps { matter: Texture, ash: Texture, outlook: Texture, yours: Texture, usual_ash: Vec3 }

pub fn Maps.new(
  edit frame: Frame,
  patches: Patches,
  turns: gpu.Buffer<Vec2>,
  exposure: Exposure,
) -> Maps {
  Maps {
    matter: draw_map(edit frame, patches, turns, matter_in),
    ash: draw_map(edit frame, patches, turns, ash_in),
    outlook: draw_map(edit frame, patches, turns, outlook_in),
    yours: if exposure.shows_yours() {
      draw_map(edit frame, patches, turns, yours_in)
    } else {
      frame.render_to_texture(1, 1, transparent, (edit _) => {})
    },
    usual_ash: patches.usual_ash,
  }
}

fn matter_in(patch: Patch) -> Rgba {
  rgba(patch.cold, patch.hot, patch.young, patch.suns + patch.elders * 0.7)
}

fn ash_in(patch: Patch) -> Rgba { rgba(patch.oxygen, patch.carbon, patch.iron, 1) }

// The outlook for a birth. The Planets view shows whether it would make planets, and the Gas view
// whether giants prevent it.
fn outlook_in(patch: Patch) -> Rgba { rgba(patch.cloud_richness, patch.burning, 0, 1) }

fn yours_in(patch: Patch) -> Rgba {
  rgba(patch.your_fresh_gas, patch.your_used_gas, patch.your_stars, 1)
}

// Each cell is drawn as a soft spot, and the spots overlap to make an even sheet.
fn draw_map(
  edit frame: Frame,
  patches: Patches,
  turns: gpu.Buffer<Vec2>,
  channels: pure fn(Patch) -> Rgba,
) -> Texture {
  frame.render_to_texture(map_pixels, map_pixels, transparent, (edit pass) => {
    pass.camera = Camera2d { top_left: vec2(-1, -1) * map_radius, size: vec2(2, 2) * map_radius }
    spots.draw(edit pass, cell_count, id => {
      tile = patches.tiles.items()[id]
      Spot { at: tile.orbit.place(turns), radius: 1.9, light: channels(tile.shown) * spot_strength }
    })
  })
}

// What the maps show at one place, in a Patch's units. `aged` is the light of suns and elders, and
// `richness` is all of the ash. `blend` compares each element with its mean over the galaxy.
pub data Sample {
  cold: F32,
  hot: F32,
  young: F32,
  aged: F32,
  richness: F32,
  cloud_richness: F32,
  burning: F32,
  blend: Vec3,
}

// `drift` makes the clouds ragged. It leaves the outlook where it is, since the viewer aims by it.
pub fn Maps.sample(self, at: Vec2, drift: Vec2) -> Sample {
  (here, drifted) = (uv_of(at), uv_of(at + drift))
  Sample(@matter.sample(drifted), @ash.sample(drifted), @outlook.sample(here), @usual_ash)
}

// What's yours at one place, in a Patch's units.
pub data Yours { fresh: F32, used: F32, stars: F32 }

fn Yours.new(spots: Rgba) -> Yours { Yours { fresh: spots.r, used: spots.g, stars: spots.b } }

pub fn Maps.sample_yours(self, at: Vec2) -> Yours { Yours(@yours.sample(uv_of(at))) }

fn uv_of(at: Vec2) -> Vec2 { at / (2 * map_radius) + 0.5 }

fn Sample.new(matter: Rgba, spots_of_ash: Rgba, spots_of_outlook: Rgba, usual_ash: Vec3) -> Sample {
  (ash, outlook) = (mean_of(spots_of_ash), mean_of(spots_of_outlook))
  Sample {
    cold: matter.r,
    hot: matter.g,
    young: matter.b,
    aged: matter.a,
    richness: ash.x + ash.y + ash.z,
    cloud_richness: outlook.x,
    burning: outlook.y,
    blend: ash / (usual_ash + 0.004),
  }
}

// In a map of shares, the alpha is how much of the spots reached here, which dividing cancels out.
fn mean_of(shares: Rgba) -> Vec3 { shares.xyz() / max(shares.a, 0.01) }

// This falls from 1.0 to 0.0 where the gas thins out to nothing.
pub fn Sample.presence(self) -> F32 { smoothstep(0.1, 1.3, @cold + @hot) }

// The share of the gas that's hot.
pub fn Sample.heat(self) -> F32 { @hot / (@hot + @cold + 0.05) }
