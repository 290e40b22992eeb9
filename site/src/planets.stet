// Stars with planets. From afar each is a speck, and close up its worlds can be seen in their
// orbits.
import gpu
import graphics { RenderPass }
import math { tau }
import shading { Quad, Rgb, Vec2, abs, black, direction, exp, random, rgb, saturate, smoothstep }
import ./patches { Patch, Tile }
import ./rings { cell_count }
import ./stage { Orbit, Stage }

const sunlight: Rgb = rgb(0.9, 1, 0.55)
const orbit_light: Rgb = rgb(0.1, 0.26, 0.16)
const world_colors: [Rgb; 3] = [rgb(1.5, 0.7, 0.2), rgb(0.1, 0.8, 1.6), rgb(1.2, 0.35, 1.1)]

// A system's radius, in ring widths.
const radius: F32 = 0.85

// Only one cell in this many has a system drawn, which leaves room between them.
const cells_for_each = 4

// Every world goes around a whole number of times in this many ticks, so the clock can wrap.
const cycle_ticks = 600.0

// Systems of a low `rank`, which is from 0.0 to 1.0, are the first to show.
pub data System { cell: u32, orbit: Orbit, rank: F32 }

pub fn scatter() -> List<System> {
  List.filled_by(cell_count / cells_for_each, k => {
    id = k * cells_for_each + (random(2 * k) * 2).to_int_clamped(0, 1)
    System { cell: u32(id), orbit: Orbit.of(id).nudged(k, 0.3), rank: random(2 * k + 1) }
  })
}

// How far the system has faded in, from 0.0 to 1.0. It's 0.0 in a cell with no planets.
pub fn System.presence(self, patch: Patch) -> F32 {
  smoothstep(0.01, 0.12, patch.planets * 5 - @rank * @rank)
}

pub fn draw(
  edit pass: RenderPass,
  systems: gpu.Buffer<System>,
  tiles: gpu.Buffer<Tile>,
  turns: gpu.Buffer<Vec2>,
  stage: Stage,
  exposure: F32,
  now: F64,
) {
  (clock, pixels) = (F32(now % cycle_ticks / cycle_ticks * tau), radius * stage.scale)
  pass.draw_quads(
    systems,
    :add,
    system => {
      is_shown = system.presence(tiles.items()[system.cell].shown) > 0
      Quad.square(
        stage.to_screen(system.orbit.place(turns)),
        if is_shown { max(pixels, 3) } else { 0 },
      )
    },
    (pixel, system) => {
      light = system.light_at((pixel.uv * 2 - 1) * max(pixels, 3), pixels, clock)
      patch = tiles.items()[system.cell].shown

      // Systems are brightest where stars are being born, or a rich galaxy would have no arms.
      brightness = 0.12 + smoothstep(0, 0.09, patch.young) + smoothstep(5, 20, pixels) * 0.5
      light.with_alpha(system.presence(patch) * min(brightness, 1) * exposure)
    },
  )
}

// `offset` is from the star, and `size` is the system's radius. Both are in pixels.
fn System.light_at(self, offset: Vec2, size: F32, clock: F32) -> Rgb {
  star_size = (0.8 + size * 0.05) * (1.15 - @rank * 0.5)
  star = sunlight * (exp(-offset.length_squared() / (star_size * star_size)) * (1.2 + size * 0.15))

  var worlds = black
  for k in 0..3 {
    distance = size * (0.3 + F32(k) * 0.22 + @rank * 0.12)
    laps = F32(30 - 10 * k) + (@rank * 7).floor()
    center = direction(clock * laps + @rank * F32(97 + 31 * k)) * distance
    worlds += orbit_light * (smoothstep(1, 0, abs(offset.length() - distance)) * 0.55)
      + world_colors[k] * globe(offset - center, -center, size * (0.055 + F32(k) * 0.018))
  }

  star + worlds * smoothstep(5, 14, size)
}

// A ball that's lit on the side toward its star.
fn globe(offset: Vec2, to_star: Vec2, size: F32) -> F32 {
  daylight = saturate(0.5 + offset.dot(to_star.normalize_or_zero()) / size)
  smoothstep(size + 0.6, size - 0.6, offset.length()) * (0.08 + daylight)
}
