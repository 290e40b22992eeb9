// These follow a cell to its color on the CPU, where the thresholds can be tried closely.
import ./cell { Cell }
import ./maps { sample_amid, yours_amid }
import ./matter { Matter }
import ./samples { cloud }
import ./sky

// This many suns of gas, of which `ash` hundredths of a percent are ash.
fn gas(suns: Int, ash: Int = 0) -> Matter {
  tenth = suns * ash / 100_000
  Matter { hydrogen: suns - 10 * tenth, oxygen: 5 * tenth, carbon: 3 * tenth, iron: 2 * tenth }
}

fn in_gas_view(cell: Cell) -> Rgb { gas_light(sample_amid(cell), Vec2.zero()) }

fn in_planets_view(cell: Cell) -> Rgb { planets_light(sample_amid(cell), Vec2.zero()) }

// Hot gas has more red than green, and only gas that's ready has much less.
fn cyan_in(light: Rgb) -> F32 { light.g - light.r }

test "the Gas view turns bright within a tenth of a million suns of cold gas" {
  hot = gas(each(0, 400_000))
  for suns in 0..=900_000 by 50_000 { expect cyan_in(in_gas_view(cloud(gas(suns), hot))) < 0.005 }
  expect 0.015 < cyan_in(in_gas_view(cloud(gas(1_000_000), hot))) < 0.03
  for suns in [1_100_000, 2_000_000, 5_000_000_000] {
    expect cyan_in(in_gas_view(cloud(gas(suns), hot))) > 0.05
  }
}

type Tenths = Int where 0 <= it <= 60
type Event = pour(Tenths) | heat(Tenths) | spark | explode | age

test "whatever a cell has been through, it looks ready just if a spark lights it" (
  events: List<Event>,
) {
  var cell = Cell()
  for event in events {
    match event {
      :pour(tenths) => cell.add_cold_gas(gas(tenths * 100_000))
      :heat(tenths) => cell.add_hot_gas(gas(tenths * 100_000))
      :spark => _ = cell.form_stars()
      :explode => cell.explode()
      :age => cell.age()
    }

    // Gas that's mostly hot outshines the cold, and the brightness comes on gradually.
    var sparked = copy cell
    cyan = cyan_in(in_gas_view(cell))
    if sparked.form_stars() {
      expect cyan > 0.015 or cell.hot.mass() > cell.cold.mass() / 2
    } else {
      expect cyan < 0.005 or (900_000 < cell.cold.mass() < 1_000_000 and cell.giants.mass() == 0)
    }
  }
}

test "the Planets view is green where a birth makes planets, whatever the hot gas holds" {
  ash = each(10, 70, 94, 100, 106, 300)
  var cell = cloud(gas(each(1_000_000, 8_000_000), ash), gas(3_000_000, each(0, 100, 500)))
  light = in_planets_view(cell)
  expect cell.form_stars()
  expect if cell.planets() > 0 { light.g > light.b } else { light.b > 5 * light.g }
}

type Ready = Int where 10 <= it <= 500
type Poor = Int where 0 <= it <= 94

test "a cloud that can be sparked but makes no planets is plainly purple" (
  tenths: Ready,
  ash: Poor,
) {
  here = sample_amid(cloud(gas(tenths * 100_000, ash)))

  // The view keeps a fortieth of the starlight, and is drawn over the night sky.
  light = planets_light(here, Vec2.zero()) + starlight(here, Vec2.zero()) / 40
  expect light.b > light.r > light.g and light.b > sky.night.b
}

test "the Planets view's border is at a hundredth, and no wider than a twentieth of that" {
  for ash in 0..200 {
    is_lit = in_planets_view(cloud(gas(2_000_000, ash))).g > 0.02
    expect is_lit == (96 <= ash <= 104)
  }
}

fn in_ash_view(ash: Matter) -> Rgb {
  ash_light(sample_amid(cloud(gas(2_000_000), ash)), Vec2.zero())
}

test "the Ash view shows oxygen as teal, carbon as magenta and iron as gold" {
  teal = in_ash_view(Matter { oxygen: 20_000, carbon: 5_000, iron: 5_000 })
  magenta = in_ash_view(Matter { oxygen: 5_000, carbon: 20_000, iron: 5_000 })
  gold = in_ash_view(Matter { oxygen: 5_000, carbon: 5_000, iron: 20_000 })
  expect min(teal.g, teal.b) > 10 * teal.r
  expect min(magenta.r, magenta.b) > 10 * magenta.g
  expect gold.r > gold.g > 10 * gold.b
  expect in_ash_view(Matter {}) == black
}

expect in_planets_view(Cell()) == black and in_gas_view(Cell()) == black

fn in_yours_view(cell: Cell, wisp: Vec2 = Vec2.zero()) -> Rgb {
  your_light(sample_amid(cell), yours_amid(cell), wisp)
}

fn is_blue(light: Rgb) -> Bool { light.b > 2 * light.g > 10 * light.r }

fn is_pink(light: Rgb) -> Bool { light.r > 2 * light.b > 10 * light.g }

fn is_gold(light: Rgb) -> Bool { light.r > 1.5 * light.g > 6 * light.b }

// Most of a heavy cloud is turned into stars, and the rest is blown away.
fn your_stars_alone() -> Cell {
  var cell = cloud(Matter { hydrogen: 5_000_000, yours: 5_000_000 })
  expect cell.form_stars()
  for _ in 0..20 { cell.explode() }
  _ = cell.blow_out(1000)
  cell
}

test "your fresh gas is blue, your used gas pink and your stars gold, however thin they are" {
  wisp = Vec2 { x: each(F32(-0.8), 0, 0.8), y: each(F32(-0.8), 0, 0.8) }
  expect is_gold(in_yours_view(your_stars_alone(), wisp))
  for yours in [5_000, 3_000_000, 5_000_000_000] {
    fresh = Matter { hydrogen: yours + 1_000_000, yours }
    used = Matter { ..fresh, used: yours }
    expect is_blue(in_yours_view(cloud(fresh), wisp))
    expect is_blue(in_yours_view(cloud(Matter {}, fresh), wisp))
    expect is_pink(in_yours_view(cloud(used), wisp))
    expect is_pink(in_yours_view(cloud(Matter {}, used), wisp))
  }
}

test "a cell that has nothing of yours is a dim gray, which a trace of your gas outshines" {
  var cell = cloud(gas(each(1_000_000, 50_000_000), 200))
  expect cell.form_stars()
  agings = each(0, 30)
  for _ in 0..agings { cell.age() }
  gray = ghost(sample_amid(cell), Vec2.zero())
  expect in_yours_view(cell) == black and sky.night.b < gray.b < 0.07 and gray.r > gray.b / 2

  cell.add_cold_gas(Matter { hydrogen: 30_000, yours: 30_000 })
  expect in_yours_view(cell).b > gray.b
}
