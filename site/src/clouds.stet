// The galaxy's smooth light: its gas, its dust, and the stars that are too many to tell apart.
import graphics { Texture }
import shading { Rgb, Vec2, black, exp, rgb, saturate, smoothstep }
import ./patches { read_map }
import ./rings { ring_count }
import ./wisps { Wisps }

const young_light: Rgb = rgb(0.2, 0.42, 1)
const thin_light: Rgb = rgb(0.4, 0.42, 1)
const mist_light: Rgb = rgb(0.1, 0.5, 1)
const old_light: Rgb = rgb(1, 0.66, 0.36)

// Dust stops more blue than red, so what shines through it looks brown.
const dust_color: Rgb = rgb(0.6, 0.9, 1.25)

pub fn light_at(at: Vec2, matter: Texture, wisps: Wisps) -> Rgb {
  if at.length() > F32(ring_count) + 3 { return black }

  wisp = wisps.at(at)
  here = read_map(matter, at + wisp * 1.1)
  (cold, young, old) = (here.r, here.b, here.a)
  young_glow = young / (1 + young * 3 + old * 2) * 6.5 * (1 + wisp.y * 0.7)
  old_color = thin_light.mix(old_light, smoothstep(0.1, 0.9, old))
  old_glow = old * old * 1.1 / (1 + old * 0.1)
  mist =
    smoothstep(0.8, 6, cold).sqrt() * smoothstep(0.8, 2, cold) * saturate(0.55 + wisp.y * 0.6) * 0.4
  dust = min(cold * cold, 1.5) * smoothstep(-0.3, 0.8, wisp.x) * 1.7 / (1 + old * old * 0.08)
  (young_light * young_glow + old_color * old_glow) * (dust_color * -dust).map(exp)
    + mist_light * mist
}
