fn cloud_of(gas: Matter) -> Cell {
  var cell = Cell()
  cell.add_cold_gas(gas)
  cell
}

test "a cloud forms stars only once it has a million suns of cold gas" {
  var cell = cloud_of(Matter { hydrogen: 999_999 })
  cell.add_hot_gas(Matter { hydrogen: 5_000_000 })
  expect not cell.form_stars()

  cell.add_cold_gas(Matter { iron: 1 })
  expect cell.form_stars()
}

test "new stars inherit a tenth of each element in their cloud" {
  var cell = cloud_of(Matter { hydrogen: 2_000_000, oxygen: 30_000, carbon: 5_009, iron: 700 })
  expect cell.form_stars()
  expect cell.giants == Matter { hydrogen: 80_000, oxygen: 1_200, carbon: 200, iron: 28 }
  expect cell.young == Matter { hydrogen: 120_000, oxygen: 1_800, carbon: 300, iron: 42 }
  expect cell.cold == Matter { hydrogen: 1_800_000, oxygen: 27_000, carbon: 4_509, iron: 630 }
}

test "a cloud waits for its giants to explode before it forms stars again" {
  var cell = cloud_of(Matter { hydrogen: 9_000_000 })
  expect cell.form_stars()
  expect not cell.form_stars()

  cell.explode()
  expect cell.form_stars()
}

test "an explosion makes oxygen, leaves remnants and heats the cloud" {
  var cell = cloud_of(Matter { hydrogen: 1_000_000 })
  expect cell.form_stars()
  cell.explode()
  expect cell.remnants.mass() == 6_000
  expect cell.cold.mass() == 225_000
  expect cell.hot.oxygen > 0 and cell.hot.ash() == cell.hot.oxygen
}

test "stars pass through every age, making carbon and then iron" {
  var cell = cloud_of(Matter { hydrogen: 100_000_000 })
  expect cell.form_stars()

  cell.age()
  expect cell.suns.mass() > 0 and cell.elders.mass() == 0 and cell.ash() == 0
  cell.age()
  expect cell.elders.mass() > 0 and cell.hot.carbon > 0 and cell.hot.iron == 0
  cell.age()
  expect cell.remnants.mass() > 0 and cell.hot.iron > 0
}

test "hot gas cools in time" {
  var cell = Cell()
  cell.add_hot_gas(Matter { hydrogen: 1_000_000 })
  for _ in 0..100 { cell.age() }
  expect cell.cold.mass() > 950_000
}
