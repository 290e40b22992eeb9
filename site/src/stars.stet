// Single stars. Each cell has a few, which light up as it comes to hold enough of their age.
import gpu
import graphics { RenderPass }
import shading { Rgb, Vec2, random, rgb, smoothstep, sqrt }
import ./clouds { ghost_light }
import ./patches { Patch, Tile }
import ./rings { cell_count }
import ./spots { Spot }
import ./stage { Exposure, Orbit, Stage }

pub type Age = young | sun | elder

const ages_in_a_cell: [Age; 6] = [:young, :young, :young, :sun, :sun, :elder]

const your_star_color: Rgb = rgb(4, 2.4, 0.45)

// Stars of a low `rank`, which is from 0.0 to 1.0, are the first to light up.
pub data Star { cell: u32, orbit: Orbit, age: Age, rank: F32, light: Rgb }

pub fn scatter() -> List<Star> {
  List.filled_by(cell_count * ages_in_a_cell.size, k => {
    (id, age) = (k / ages_in_a_cell.size, ages_in_a_cell[k % ages_in_a_cell.size])
    brightness = 0.12 + random(3 * k).powi(4) * 0.5 + random(3 * k).powi(60) * 3
    Star {
      cell: u32(id),
      orbit: Orbit.of(id).nudged(k, 1.3),
      age,
      rank: random(3 * k + 1),
      light: color_of(age) * brightness,
    }
  })
}

table color_of(age: Age) -> Rgb {
  :young => rgb(0.7, 1.1, 2)
  :sun   => rgb(0.8, 0.66, 0.42)
  :elder => rgb(0.9, 0.36, 0.16)
}

// How far the star has lit up, from 0.0 to 1.0.
pub fn Star.presence(self, patch: Patch) -> F32 {
  plenty = match @age {
    :young => patch.young * 16
    :sun => patch.suns * 3
    :elder => patch.elders * 3
  }

  smoothstep(0.02, 0.3, plenty - @rank)
}

// The same, for the viewer's stars. A few light up even where those are spread very thin.
pub fn Star.your_presence(self, patch: Patch) -> F32 {
  smoothstep(0.01, 0.12, min(sqrt(max(patch.your_stars, 0)), 1) * 0.5 - @rank)
}

pub fn draw(
  edit pass: RenderPass,
  stars: gpu.Buffer<Star>,
  tiles: gpu.Buffer<Tile>,
  turns: gpu.Buffer<Vec2>,
  stage: Stage,
  exposure: Exposure,
) {
  // In a small picture the stars crowd together, so each has to be fainter.
  radius = 1.45 + stage.scale * 0.04
  strength = min(stage.scale * stage.scale * 0.045, 2.6)
  spots.draw(edit pass, stars.size, k => {
    star = stars.items()[k]
    patch = tiles.items()[star.cell].shown
    presence = star.presence(patch)
    yours = if exposure.shows_yours() { star.your_presence(patch) } else { 0 }
    if presence == 0 and yours == 0 { return none }

    // In the Yours view, your stars are gold and all the others are a faint gray.
    in_yours = (ghost_light * (presence * 0.07) + your_star_color * yours) * star.light.g
    light = (star.light * (presence * exposure.starlight) + in_yours * exposure.yours) * strength
    Spot { at: stage.to_screen(star.orbit.place(turns)), radius, light: light.opaque() }
  })
}
