// The life of a cell's giants, as it's seen: a pink nebula, a flash, and a spreading shell of ash.
import gpu
import graphics { RenderPass }
import shading { Quad, Rgb, Vec2, exp, random, rgb, smoothstep, sqrt }
import ./clouds { used_gas, your_starlight }
import ./galaxy { Nursery }
import ./rings
import ./stage { Exposure, Stage }
import ./wisps { rough_noise }
import ./world { World }

const nebula_light: Rgb = rgb(1, 0.1, 0.26)
const giant_light: Rgb = rgb(0.75, 0.85, 1)
const shell_light: Rgb = rgb(0.05, 0.8, 0.7)

// How far a flare's light reaches, in ring widths.
const reach: F32 = 2.6

// The times are in ticks, and `since_explosion` is negative until then. `luck` is from 0.0 to 1.0,
// and a few lucky flares are far brighter than the rest. `yours` is the viewer's share of the
// cell's young stars, which were born with the giants and outlast them.
pub data Flare { at: Vec2, since_birth: F32, since_explosion: F32, luck: F32, yours: F32 }

fn Flare.new(nursery: Nursery, world: World) -> Flare {
  seed = nursery.id + nursery.born_at * rings.cell_count
  young = world.galaxy.disc.cells[nursery.id].young
  Flare {
    at: world.rotation().center_of(nursery.id).to_f32() + stage.nudge(seed) * 0.6,
    since_birth: F32(world.now() - F64(nursery.born_at)),
    since_explosion: F32(world.now() - F64(nursery.explodes_at)),
    luck: random(seed),
    yours: F32(young.yours) / F32(max(young.mass(), 1)),
  }
}

pub fn all_in(world: World) -> List<Flare> {
  (world.galaxy.nurseries + world.galaxy.exploded).map(nursery => Flare(nursery, world))
}

pub fn draw(edit pass: RenderPass, world: World, stage: Stage, exposure: Exposure) {
  // Explosions show in every view, since they're what heats the gas and scatters the ash. In Yours,
  // it's those that throw out your gas.
  blast_exposure = max(exposure.starlight, 0.5 - exposure.planets * 0.4 - exposure.yours * 0.5)
  pass.draw_quads(
    gpu.Buffer.of(all_in(world)),
    :add,
    flare => Quad.square(stage.to_screen(flare.at), reach * stage.scale),
    (pixel, flare) => {
      offset = stage.to_galaxy(pixel.position_2d()) - flare.at
      rough = rough_noise(offset * 1.3 + flare.luck * 300)
      (flash, shell) = (flare.flash(offset), flare.shell(offset, rough))
      light = flare.nebula(offset, rough) * (exposure.starlight * exposure.starlight)
        + (giant_light * flash + shell_light * shell) * blast_exposure
        + (your_starlight * flash + used_gas * (shell * 2.5)) * (sqrt(flare.yours) * exposure.yours)
      light.with_alpha(smoothstep(reach, reach * 0.7, offset.length()))
    },
  )
}

// `rough` is noise from about -1.0 to 1.0, which makes the gas ragged.
fn Flare.nebula(self, offset: Vec2, rough: F32) -> Rgb {
  life = smoothstep(-1, 3, @since_birth) * smoothstep(3, -1, @since_explosion)
  size = 0.4 + @luck * @luck * 0.55 + @since_birth * 0.012
  gas = exp(rough * 2.2 - offset.length_squared() / (size * size)) * (0.13 + @luck * @luck * 0.6)
  (nebula_light * gas + giant_light * (glare(offset * 2.2) * (0.8 + @luck * @luck * 4))) * life
}

fn Flare.flash(self, offset: Vec2) -> F32 {
  fading = smoothstep(0, 0.4, @since_explosion) * exp(max(@since_explosion, 0) * -0.8)
  glare(offset) * fading * (1.5 + @luck.powi(24) * 50)
}

fn Flare.shell(self, offset: Vec2, rough: F32) -> F32 {
  through = max(@since_explosion, 0) / F32(galaxy.blast_ticks)
  from_rim = offset.length() - sqrt(through) * (1.1 + @luck * 0.6) + rough * 0.22
  fading = smoothstep(0, 0.1, through) * smoothstep(1, 0.1, through)

  // The shell is sharp on the outside, and trails off inward.
  exp(min(from_rim * 5, from_rim * -22) + rough * 1.5) * fading * 0.36
}

// The light around a bright point.
fn glare(offset: Vec2) -> F32 { 1 / (1 + offset.length_squared() * 22).powi(2) }
