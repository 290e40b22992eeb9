// The galaxy's smooth light, in each view: its gas, its dust and ash, and the stars that are too
// many to tell apart.
import shading { Rgb, Vec2, Vec3, abs, black, exp, rgb, smoothstep, sqrt, vec3 }
import ./maps { Maps, Sample, Yours }
import ./rings { ring_count }
import ./stage { Exposure }
import ./wisps { Wisps }

const young_light: Rgb = rgb(0.2, 0.42, 1)
const faint_old_light: Rgb = rgb(0.4, 0.42, 1)
const old_light: Rgb = rgb(1, 0.64, 0.33)

const thin_gas: Rgb = rgb(0.04, 0.1, 0.62)
const ready_gas: Rgb = rgb(0.1, 0.62, 1)
const burning_gas: Rgb = rgb(0.38, 0.06, 0.25)
const hot_gas: Rgb = rgb(1, 0.13, 0.025)
const hottest_gas: Rgb = rgb(1, 0.7, 0.25)

const oxygen: Rgb = rgb(0.01, 0.62, 0.7)
const carbon: Rgb = rgb(0.7, 0.05, 0.7)
const iron: Rgb = rgb(1.2, 0.5, 0.03)

const poor_gas: Rgb = rgb(0.2, 0.1, 0.7)
const rich_gas: Rgb = rgb(0.01, 0.65, 0.2)

const fresh_gas: Rgb = rgb(0.02, 0.42, 1)
pub const used_gas: Rgb = rgb(1, 0.03, 0.36)
pub const your_starlight: Rgb = rgb(1, 0.52, 0.06)
pub const ghost_light: Rgb = rgb(0.62, 0.7, 1)

// Dust stops more blue than red, so what shines through it looks brown.
const dust_color: Rgb = rgb(0.6, 0.9, 1.25)

pub fn light_at(at: Vec2, maps: Maps, wisps: Wisps, exposure: Exposure) -> Rgb {
  if at.length() > F32(ring_count) + 3 { return black }

  wisp = wisps.at(at)
  here = maps.sample(at, wisp * 1.1)
  light = starlight(here, wisp) * exposure.starlight
    + gas_light(here, wisp) * exposure.gas
    + ash_light(here, wisp) * exposure.ash
    + planets_light(here, wisp) * exposure.planets
  if not exposure.shows_yours() { return light }

  yours = maps.sample_yours(at + wisp * 1.1)
  light + (ghost(here, wisp) + your_light(here, yours, wisp)) * exposure.yours
}

fn starlight(here: Sample, wisp: Vec2) -> Rgb {
  (cold, young, aged) = (here.cold, here.young, here.aged)
  young_glow = young / (1 + young * 2 + aged * 3) * 8 * max(1 + wisp.y * 0.7, 0)
  old_glow = aged * aged * 0.62 / (1 + aged * 0.75)
  old_color = faint_old_light.mix(old_light, smoothstep(0.1, 0.9, aged))
  glow = young_light * young_glow + old_color * old_glow

  // Cold gas hides the stars behind it.
  dust = min(cold * cold, 1.5) * smoothstep(-0.3, 0.8, wisp.x) * 1.9 / (1 + aged * aged * 0.15)
  glow * (dust_color * -dust).map(exp) + mist(here, wisp)
}

// All cold gas is a faint haze, and a cloud that's unusually thick glows. It's blue while it has
// little ash, and then takes its ash's color.
fn mist(here: Sample, wisp: Vec2) -> Rgb {
  gas = here.cold + here.hot * 0.4 - 0.2
  thickness = sqrt(smoothstep(1, 7, gas)) * smoothstep(1, 2.2, gas) / (1 + here.aged * here.aged)
  color = ready_gas.mix(ash_color(here, wisp), smoothstep(0.25, 0.8, here.richness))
  haze = thin_gas * (min(here.cold, 1) * 0.022)
  (color * (thickness * 0.26) + haze) * exp(wisp.y * 1.1)
}

// Cold gas turns from deep blue to bright, just where there's enough of it to form stars. It's
// pink where giants hold it up. One cell with giants is blurred to about 0.45, and 0.1 next door.
fn gas_light(here: Sample, wisp: Vec2) -> Rgb {
  heat = here.heat()
  thin = thin_gas * (min(here.cold, 1).powi(3) * 0.09)
  ready = ready_gas * (smoothstep(0.9, 1.1, here.cold) * min(here.cold - 0.8, 4) * 0.3)
  hot = hot_gas.mix(hottest_gas, heat.powi(8)) * (heat.powi(6) * min(here.hot, 2) * 4.5)
  (thin + ready).mix(burning_gas, smoothstep(0.2, 0.45, here.burning)) * exp(wisp.y * 1.1)
    + hot * exp(wisp.x)
}

// Ash glows brightest in hot gas, where it has only just been thrown out.
fn ash_light(here: Sample, wisp: Vec2) -> Rgb {
  glow = here.richness * 1.1 / (1 + here.richness * 1.1) * (0.07 + here.heat().powi(3) * 3)
  ash_color(here, wisp) * (glow * here.presence() * exp(wisp.y * 0.6))
}

// Mixing the three colors evenly would give gray. An element gets more room where it makes up more
// of the ash than it does in the rest of the galaxy.
fn ash_color(here: Sample, wisp: Vec2) -> Rgb {
  marbled((oxygen, carbon, iron), swirled(here.blend, wisp, 0.4) + 0.0001, 12)
}

// Three amounts, stirred so that they take turns at being the largest.
fn swirled(amounts: Vec3, wisp: Vec2, strength: F32) -> Vec3 {
  swirl = vec3(wisp.x, wisp.y * -0.87 - wisp.x * 0.5, wisp.y * 0.87 - wisp.x * 0.5)
  amounts * (swirl * strength).map(exp)
}

// The color with the highest bid gets most of the room, and the more so the greater the
// `sharpness`.
inline fn marbled(colors: (Rgb, Rgb, Rgb), bids: Vec3, sharpness: Size) -> Rgb {
  room = (bids / bids.max_abs_component()).map(amount => amount.powi(sharpness))
  (colors.0 * room.x + colors.1 * room.y + colors.2 * room.z) / (room.x + room.y + room.z)
}

// The gas that planets could be made from, with a line where it becomes rich enough. Only the cold
// gas's ash counts, as it does in a birth.
fn planets_light(here: Sample, wisp: Vec2) -> Rgb {
  richness = here.cloud_richness

  // Poor gas brightens as it gathers ash, but even a cloud with none has to show.
  poor = poor_gas * max(min(richness, 1), min(here.cold, 1) * 0.3)
  color = poor.mix(rich_gas * 0.32, smoothstep(0.97, 1.03, richness))
  glow = 0.025 + here.heat().powi(4) * 1.5 + smoothstep(1.4, 6, here.cold) * 0.5
  border = rich_gas * (smoothstep(0.05, 0, abs(richness - 1)) * 0.4)
  (color * (glow * exp(wisp.y * 0.8)) + border) * here.presence()
}

// The whole galaxy, dim and gray, so that any color is yours. Even its core stays faint, and even
// gas that has no stars can be made out.
fn ghost(here: Sample, wisp: Vec2) -> Rgb {
  light = starlight(here, wisp)
  amount = light.r + light.g + light.b
  ghost_light * (amount * 0.048 / (1 + amount * 0.75) + here.presence() * 0.005 * exp(wisp.y))
}

// Adding the three colors would give white. So they're marbled, as the ash is, and each gets more
// room where there's more of it.
fn your_light(here: Sample, yours: Yours, wisp: Vec2) -> Rgb {
  amounts = vec3(yours.fresh, yours.used, yours.stars)
  color = marbled((fresh_gas, used_gas, your_starlight), swirled(amounts, wisp, 2.2) + 1e-9, 3)

  // One tap spreads until it's a hundred times as thin, and a long pour is a hundred times as
  // thick.
  depth = sqrt(max(amounts.x + amounts.y + amounts.z, 0))
  glow = depth * 0.8 / (1 + depth * 2.6)

  // It's brightest where explosions have just stirred it, which picks out the arms.
  color * (glow * (0.75 + here.heat().powi(3) * 4) * exp(wisp.y * 1.7))
}
