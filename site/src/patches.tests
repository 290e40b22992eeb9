import ./matter { Matter }
import ./planets
import ./samples { cloud }
import ./stars

fn is_near(shown: F32, amount: Int, unit: Int) -> Bool {
  (F64(shown) * F64(unit) / F64(amount) - 1.0).abs() < 0.001
}

test "a patch holds each of its cell's amounts" {
  var cell = cloud(
    Matter { hydrogen: 30_000_000, oxygen: 400_000, carbon: 90_000, iron: 20_000 },
    Matter { hydrogen: 9_000_000, oxygen: 7_000, carbon: 50_000, iron: 300_000 },
  )
  expect cell.form_stars()
  for _ in 0..3 { cell.age() }

  (patch, million, hundredth) = (Patch.of(cell), 1_000_000, cell.gas() / 100)
  expect is_near(patch.cold, cell.cold.mass(), million)
  expect is_near(patch.hot, cell.hot.mass(), million)
  expect is_near(patch.young, cell.young.mass(), million)
  expect is_near(patch.suns, cell.suns.mass(), million)
  expect is_near(patch.elders, cell.elders.mass(), million)
  expect is_near(patch.planets, cell.planets(), million)
  expect is_near(patch.oxygen, cell.cold.oxygen + cell.hot.oxygen, hundredth)
  expect is_near(patch.carbon, cell.cold.carbon + cell.hot.carbon, hundredth)
  expect is_near(patch.iron, cell.cold.iron + cell.hot.iron, hundredth)
}

// The ages of the single stars that a cell like this would light.
fn ages_lit(cell: Cell) -> List<stars.Age> {
  lit = stars.scatter().filter(star => star.presence(Patch.of(cell)) > 0)
  stars.Age.all.filter(age => lit.any(star => star.age == age))
}

test "a star is drawn only in a cell that has some of its age" {
  var cell = cloud(Matter { hydrogen: 50_000_000 }, Matter { hydrogen: 50_000_000 })
  expect ages_lit(cell) == []
  expect cell.form_stars() and ages_lit(cell) == [:young]
  cell.age()
  expect ages_lit(cell) == [:young, :sun]
  cell.age()
  expect ages_lit(cell) == [:young, :sun, :elder]
}

test "a planetary system is drawn only in a cell that has planets" {
  has_ash = each(false, true)
  var cell = cloud(Matter { hydrogen: 9_900_000, iron: if has_ash { 100_000 } else { 99_999 } })
  expect cell.form_stars()
  expect planets.scatter().all(system => (system.presence(Patch.of(cell)) > 0) == has_ash)
}

test "a patch holds your fresh gas, your used gas and your stars" {
  var cell = cloud(
    Matter { hydrogen: 30_000_000, yours: 10_000_000, used: 1_000_000 },
    Matter { hydrogen: 9_000_000, yours: 700_000, used: 500_000 },
  )
  expect cell.form_stars()

  patch = Patch.of(cell)
  expect is_near(patch.your_fresh_gas, 5_600_000, 1_000_000)
  expect is_near(patch.your_used_gas, 1_100_000, 1_000_000)
  expect is_near(patch.your_stars, 4_000_000, 1_000_000)
}

test "a star is drawn as yours only in a cell that has stars of yours" {
  var cell = cloud(Matter { hydrogen: 50_000_000 })
  expect cell.form_stars()
  cell.add_cold_gas(Matter { hydrogen: 50_000, yours: 50_000 })
  expect stars.scatter().all(star => star.your_presence(Patch.of(cell)) == 0)

  cell.explode()
  expect cell.form_stars()
  expect stars.scatter().any(star => star.your_presence(Patch.of(cell)) > 0)
}
