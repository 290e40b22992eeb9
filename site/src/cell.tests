import ./samples { cloud }

test "a cloud forms stars only once it has a million suns of cold gas" {
  var cell = cloud(Matter { hydrogen: 999_999 })
  cell.add_hot_gas(Matter { hydrogen: 5_000_000 })
  expect not cell.form_stars()

  cell.add_cold_gas(Matter { iron: 1 })
  expect cell.form_stars()
}

test "new stars inherit a tenth of each element in their cloud" {
  var cell = cloud(Matter { hydrogen: 1_000_000, oxygen: 30_000, carbon: 5_009, iron: 700 })
  expect cell.form_stars()
  expect cell.giants == Matter { hydrogen: 40_000, oxygen: 1_200, carbon: 200, iron: 28 }
  expect cell.young == Matter { hydrogen: 60_000, oxygen: 1_800, carbon: 300, iron: 42 }
  expect cell.cold == Matter { hydrogen: 900_000, oxygen: 27_000, carbon: 4_509, iron: 630 }
}

test "a heavy cloud turns more of itself into stars, up to two fifths" {
  var heavy = cloud(Matter { hydrogen: 2_500_000 })
  var huge = cloud(Matter { hydrogen: 50_000_000 })
  expect heavy.form_stars() and heavy.stars() == 500_000
  expect huge.form_stars() and huge.stars() == 20_000_000
}

test "a cloud waits for its giants to explode before it forms stars again" {
  var cell = cloud(Matter { hydrogen: 9_000_000 })
  expect cell.form_stars()
  expect not cell.form_stars()

  cell.explode()
  expect cell.form_stars()
}

test "an explosion makes oxygen, leaves remnants and heats the cloud" {
  var cell = cloud(Matter { hydrogen: 1_000_000 })
  expect cell.form_stars()
  cell.explode()
  expect cell.remnants.mass() == 6_000
  expect cell.cold.mass() == 225_000
  expect cell.hot.oxygen > 0 and cell.hot.ash() == cell.hot.oxygen
}

test "stars pass through every age, making carbon and then iron" {
  var cell = cloud(Matter { hydrogen: 100_000_000 })
  expect cell.form_stars()

  cell.age()
  expect cell.suns.mass() > 0 and cell.elders.mass() == 0 and cell.ash() == 0
  cell.age()
  expect cell.elders.mass() > 0 and cell.hot.carbon > 0 and cell.hot.iron == 0
  cell.age()
  expect cell.remnants.mass() > 0 and cell.hot.iron > 0
}

test "each kind of star burns its own share of what it throws out" {
  var cell = cloud(Matter { hydrogen: 10_000_000_000 })
  expect cell.form_stars()
  for _ in 0..2 { cell.age() }

  // Of 360 million suns, a fiftieth swelled, and they shed three tenths of themselves.
  expect cell.hot == Matter { hydrogen: 2_160_000 - 69_120, carbon: 69_120 }

  // Of the 5,040,000 suns of elders, 30,240 died, and they shed two fifths of themselves.
  cell.age()
  expect cell.hot.iron == 12_096 / 20 and cell.remnants.mass() == 18_144

  // The giants weigh 1,600 million suns, and throw out 85% of that.
  cell.explode()
  expect cell.hot.oxygen == 1_360_000_000 * 36 / 1000
}

test "hot gas cools in time" {
  var cell = Cell()
  cell.add_hot_gas(Matter { hydrogen: 1_000_000 })
  for _ in 0..100 { cell.age() }
  expect cell.cold.mass() > 950_000
}

test "chilling turns all the hot gas cold, with its ash and what's yours" {
  var cell = cloud(Matter { hydrogen: 400_000, oxygen: 30, iron: 1, yours: 900, used: 200 })
  cell.add_hot_gas(Matter { hydrogen: 700_001, oxygen: 7, carbon: 5, yours: 60, used: 59 })
  cell.chill()
  expect cell
    == cloud(Matter { hydrogen: 1_100_001, oxygen: 37, carbon: 5, iron: 1, yours: 960, used: 259 })
}

test "stars have planets once a hundredth of their cloud is ash" {
  var poor = cloud(Matter { hydrogen: 1_980_100, oxygen: 19_900 })
  expect poor.form_stars() and poor.planets() == 0

  var rich = cloud(Matter { hydrogen: 1_980_000, oxygen: 10_000, carbon: 5_000, iron: 5_000 })
  expect rich.form_stars() and rich.planets() == 192_000
}

test "it's the cloud's ash that decides on planets, however the stars' share of it is rounded" {
  var just_enough = cloud(Matter { hydrogen: 990_000, oxygen: 5_009, carbon: 3_009, iron: 1_982 })
  expect just_enough.form_stars() and just_enough.planets() == just_enough.young.mass() > 0

  var just_short = cloud(Matter { hydrogen: 990_009, oxygen: 9_999 })
  expect just_short.form_stars() and just_short.planets() == 0
}

test "ash in the hot gas makes no planets, and hot hydrogen prevents none" {
  var poor = cloud(Matter { hydrogen: 1_000_000, oxygen: 9_000 })
  poor.add_hot_gas(Matter { oxygen: 500_000 })
  expect poor.form_stars() and poor.planets() == 0

  var rich = cloud(Matter { hydrogen: 990_000, oxygen: 10_000 })
  rich.add_hot_gas(Matter { hydrogen: 5_000_000 })
  expect rich.form_stars() and rich.planets() == 60_000
}

test "planets go in the end, as their stars die" {
  var cell = cloud(Matter { hydrogen: 1_000_000, iron: 50_000 })
  expect cell.form_stars()
  cell.age()
  expect cell.planets() > 60_000
  for _ in 0..2000 { cell.age() }

  // The last few stars are too light for a share of them to be a whole sun, so they never die.
  expect cell.planets() == cell.stars() - cell.giants.mass() == 442
}

// Gives a cell cold gas, which forms stars, and has their giants explode.
fn burn(edit cell: Cell, gas: Matter) {
  cell.add_cold_gas(gas)
  expect cell.form_stars()
  cell.explode()
}

fn age_by(edit cell: Cell, agings: Int) {
  for _ in 0..agings { cell.age() }
}

test "stars that were all born with planets all keep them" {
  var cell = Cell()
  burn(edit cell, Matter { hydrogen: 4_900_000, oxygen: 100_000 })
  for (agings, left) in [(0, 1_200_000), (1, 1_200_000), (11, 1_155_806), (113, 589_166)] {
    age_by(edit cell, agings)
    expect (cell.stars(), cell.planets()) == (left, left)
  }
}

test "young stars keep their planets while old ones that never had any die" {
  var cell = Cell()
  burn(edit cell, Matter { hydrogen: 5_000_000 })
  age_by(edit cell, 100)
  expect (cell.stars(), cell.planets()) == (684_793, 0)

  burn(edit cell, Matter { hydrogen: 4_000_000, oxygen: 200_000 })
  expect (cell.stars(), cell.planets()) == (2_666_666, 1_981_873)
  cell.age()
  expect (cell.stars(), cell.planets()) == (2_662_558, 1_981_873)
  age_by(edit cell, 11)
  expect cell.stars() == 2_545_961 and (cell.planets() - 1_908_864).abs() <= 200
}

test "stars with planets die at their own pace among younger ones that have none" {
  var cell = Cell()
  burn(edit cell, Matter { hydrogen: 4_900_000, oxygen: 100_000 })
  age_by(edit cell, 12)
  burn(edit cell, Matter { hydrogen: 20_000_000 })
  expect (cell.stars(), cell.planets()) == (6_770_666, 1_155_806)
  age_by(edit cell, 113)
  expect cell.stars() == 3_552_143 and (cell.planets() - 589_139).abs() <= 1_000
}

test "the count is exact for the heaviest cloud that there can be" {
  var cell = Cell()
  burn(edit cell, Matter { hydrogen: 980_000_000_000_000, iron: 20_000_000_000_000 })
  age_by(edit cell, 300)
  expect cell.planets() == cell.stars() > 0
}

// The stars of one birth, followed by themselves and with no rounding.
data Brood { has_planets: Bool, young: F64, suns: F64 = 0.0, elders: F64 = 0.0 }

fn Brood.age(edit self) {
  (matured, swollen, dead) = (@young * 0.15, @suns * 0.02, @elders * 0.006)
  @young -= matured
  @suns += matured - swollen
  @elders += swollen * 0.7 - dead
}

fn mass_with_planets(broods: [Brood]) -> F64 {
  var mass = 0.0
  for brood in broods {
    if brood.has_planets { mass += brood.young + brood.suns + brood.elders }
  }

  mass
}

type Hydrogen = Int where 1_000_000 <= it <= 1_000_000_000_000
type Agings = Int where 0 <= it <= 150

// A birth, and the time until the next one.
data Era { hydrogen: Hydrogen, has_ash: Bool, agings: Agings }
type History = List<Era> where it.size <= 8

test "the count falls by just what the stars that were born with planets lose" (history: History) {
  var cell = Cell(), broods = List<Brood>()
  for era in history {
    ash = if era.has_ash { era.hydrogen / 100 } else { 0 }
    cell.add_cold_gas(Matter {
      hydrogen: era.hydrogen,
      oxygen: ash,
      carbon: ash / 2,
      iron: ash / 3,
    })

    (has_planets, young) = (cell.cold.ash() * 100 >= cell.cold.mass(), cell.young.mass())
    burn(edit cell, Matter {})
    broods.push(Brood { has_planets, young: F64(cell.young.mass() - young) })

    for _ in 0..era.agings {
      (counted, real) = (cell.planets(), mass_with_planets(broods))
      cell.age()
      for edit brood in broods { brood.age() }
      expect (F64(counted - cell.planets()) - (real - mass_with_planets(broods))).abs() < 6.0
      if broods.all(brood => brood.has_planets) { expect cell.planets() == cell.stars() }
      if broods.all(brood => not brood.has_planets) { expect cell.planets() == 0 }
    }
  }
}

test "thick gas cools ten times as fast as thin gas" {
  var thin = Cell(), thick = Cell()
  thin.add_hot_gas(Matter { hydrogen: 1_000_000 })
  thick.add_hot_gas(Matter { hydrogen: 10_000_000 })
  thin.age()
  thick.age()
  expect thin.cold.mass() == 30_000 and thick.cold.mass() == 3_070_000
}

// ## What's yours

fn poured(suns: Mass) -> Matter { Matter { hydrogen: suns, yours: suns } }

// Your gas, stars and remnants.
fn your_figures(cell: Cell) -> List<Int> {
  [cell.your_gas(), cell.your_stars(), cell.remnants.yours]
}

fn is_about(figures: [Int], expected: [Int], within: Int = 100) -> Bool {
  figures.size == expected.size
    and List
      .filled_by(figures.size, k => (figures[k] - expected[k]).abs())
      .all(off => off <= within)
}

test "a pour into an empty cell is all yours, and is reborn only once a star has thrown it out" {
  var cell = cloud(poured(5_000_000))
  expect cell.form_stars()
  expect your_figures(cell) == [3_000_000, 2_000_000, 0] and cell.reborn() == 0

  // The giants throw out 680,000 suns, and the 2,250,000 that they heat stay fresh.
  cell.explode()
  expect your_figures(cell) == [3_680_000, 1_200_000, 120_000] and cell.reborn() == 0
  expect (cell.cold.used, cell.hot.used, cell.hot.fresh()) == (0, 680_000, 2_250_000)

  age_by(edit cell, 4)
  expect cell.form_stars()
  expect your_figures(cell) == [3_261_956, 1_618_010, 120_034]
  expect is_about([cell.reborn()], [66_435])
  cell.explode()
  expect is_about([cell.reborn()], [39_861])
}

test "a pour into a rich cloud has its share of the stars, the planets and the remnants" {
  var cell = cloud(Matter { hydrogen: 2_900_000, oxygen: 100_000 })
  cell.add_cold_gas(poured(2_000_000))
  expect cell.form_stars() and cell.yours() == 2_000_000
  expect is_about(your_figures(cell) + [cell.your_planets()], [1_200_000, 800_000, 0, 480_000])

  cell.explode()
  expect is_about(your_figures(cell), [1_472_000, 480_000, 48_000]) and cell.yours() == 2_000_000
  for _ in 0..125 {
    cell.age()
    expect your_figures(cell).sum() == 2_000_000
  }

  expect is_about(your_figures(cell), [1_648_216, 235_666, 116_118], within: 1_000)
  expect is_about([cell.your_planets()], [235_666], within: 1_000) and cell.reborn() == 0
}

test "pouring on old stars doesn't make them yours, nor their planets" {
  var cell = Cell()
  burn(edit cell, Matter { hydrogen: 4_900_000, oxygen: 100_000 })
  age_by(edit cell, 12)
  cell.add_cold_gas(poured(20_000_000))
  expect your_figures(cell) == [20_000_000, 0, 0] and (cell.your_planets(), cell.reborn()) == (0, 0)

  burn(edit cell, Matter {})
  expect (cell.stars(), cell.planets()) == (6_770_666, 1_155_806)
  expect is_about([cell.your_stars()], [4_800_000])
  expect (cell.your_planets(), cell.reborn()) == (0, 0)
}

test "a blast carries your gas next door, where the part that's used is reborn" {
  var cell = cloud(Matter { hydrogen: 2_900_000, oxygen: 100_000 }), neighbor = Cell()
  burn(edit cell, poured(2_000_000))
  neighbor.add_hot_gas(cell.blow_out(45))
  expect neighbor.gas() == 131_849 and is_about([neighbor.your_gas()], [52_740])

  neighbor.add_cold_gas(Matter { hydrogen: 5_000_000 })
  age_by(edit neighbor, 20)
  expect neighbor.form_stars()
  expect is_about([neighbor.your_stars(), neighbor.reborn()], [21_082, 4_893])
  expect cell.yours() + neighbor.yours() == 2_000_000
}

test "what's yours is exact for the heaviest cloud that there can be" {
  var cell = cloud(poured(1_000_000_000_000_000))
  for _ in 0..20 {
    burn(edit cell, Matter {})
    age_by(edit cell, 15)
  }

  expect your_figures(cell) == [cell.gas(), cell.stars(), cell.remnants.mass()]
  expect cell.your_planets() == cell.planets() > 0
}

// Your gas, with no rounding.
data Gas { fresh: F64 = 0.0, used: F64 = 0.0 }

fn Gas.move(edit self, share: F64, edit to: Gas) {
  to = Gas { fresh: to.fresh + @fresh * share, used: to.used + @used * share }
  self = Gas { fresh: @fresh * (1.0 - share), used: @used * (1.0 - share) }
}

// What's yours in a cell, by README.md's rules. Each birth leaves one brood that was made of fresh
// gas, and one that was made of used gas.
data Model {
  cold: Gas = Gas {},
  hot: Gas = Gas {},
  giants: Gas = Gas {},
  first_born: List<Brood> = [],
  reborn: List<Brood> = [],
  remnants: F64 = 0.0,
}

fn Model.form_stars(edit self, share: F64, has_planets: Bool) {
  var born = Gas {}
  @cold.move(share, edit born)
  born.move(0.4, edit @giants)
  @first_born.push(Brood { has_planets, young: born.fresh })
  @reborn.push(Brood { has_planets, young: born.used })
}

fn Model.explode(edit self) {
  @remnants += (@giants.fresh + @giants.used) * 0.15
  @hot.used += (@giants.fresh + @giants.used) * 0.85
  @giants = Gas {}
  @cold.move(0.75, edit @hot)
}

fn Model.age(edit self, cooled: F64) {
  @hot.move(cooled, edit @cold)
  for brood in @first_born + @reborn {
    @hot.used += brood.suns * 0.02 * 0.3 + brood.elders * 0.006 * 0.4
    @remnants += brood.elders * 0.006 * 0.6
  }

  for edit brood in @first_born { brood.age() }
  for edit brood in @reborn { brood.age() }
}

fn mass_of(broods: [Brood]) -> F64 {
  var mass = 0.0
  for brood in broods { mass += brood.young + brood.suns + brood.elders }
  mass
}

fn Model.figures(self) -> List<Int> {
  reborn = @giants.used + mass_of(@reborn)
  stars = reborn + @giants.fresh + mass_of(@first_born)
  planets = mass_with_planets(@first_born + @reborn)
  [@cold.fresh, @cold.used, @hot.fresh, @hot.used, stars, reborn, planets, @remnants].map(
    suns => suns.round().to_int() else panic("that's too many suns")
  )
}

fn as_in_the_model(cell: Cell) -> List<Int> {
  [cell.cold.fresh(), cell.cold.used, cell.hot.fresh(), cell.hot.used]
    + [cell.your_stars(), cell.reborn(), cell.your_planets(), cell.remnants.yours]
}

type Event =
  | pour(Hydrogen)
  | give(Hydrogen, has_ash: Bool)
  | chill
  | birth
  | explosion
  | age(Agings)
  | blow(Share)

type Events = List<Event> where it.size <= 16

fn share_of(part: Int, all: Int) -> F64 { F64(part) / F64(max(all, 1)) }

// The model is told how much of all the gas is born, cools or is blown away, and nothing of yours.
fn follow(edit cell: Cell, edit model: Model, event: Event) {
  (cold, hot, planets) = (cell.cold.mass(), cell.hot.mass(), cell.planets())
  match event {
    :pour(suns) => {
      cell.add_cold_gas(poured(suns))
      model.cold.fresh += F64(suns)
    }
    :give(hydrogen, has_ash) => {
      ash = if has_ash { hydrogen / 20 } else { 0 }
      cell.add_cold_gas(Matter { hydrogen, oxygen: ash, carbon: ash / 2, iron: ash / 3 })
    }
    :chill => {
      cell.chill()
      model.hot.move(1.0, edit model.cold)
    }
    :birth => if cell.form_stars() {
      model.form_stars(share_of(cold - cell.cold.mass(), cold), cell.planets() > planets)
    }
    :explosion => {
      cell.explode()
      model.explode()
    }
    :age(agings) => for _ in 0..agings {
      (was_cold, was_hot) = (cell.cold.mass(), cell.hot.mass())
      cell.age()
      model.age(share_of(cell.cold.mass() - was_cold, was_hot))
    }
    :blow(share) => {
      var gone = Gas {}
      model.hot.move(share_of(cell.blow_out(share).mass(), hot), edit gone)
    }
  }
}

test "what's yours agrees with a model that has no rounding, within a few suns a step" (
  first: Hydrogen,
  events: Events,
) {
  var cell = Cell(), model = Model {}, steps = 0
  for event in [Event.pour(first), :birth] + events + [:explosion, :age(8), :birth, :age(8)] {
    follow(edit cell, edit model, event)
    steps += if event is :age(agings) { agings } else { 1 }
    expect is_about(as_in_the_model(cell), model.figures(), within: 4 * steps)
  }
}
