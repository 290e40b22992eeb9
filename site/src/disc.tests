// A disc that's empty but for these cells, for other files' tests.
pub fn disc_of(placed: [(CellId, Cell)]) -> Disc {
  var cells = List.filled(cell_count, Cell())
  for (id, cell) in placed { cells[id] = cell }
  Disc { cells, supplied: cells.sum(cell => cell.mass()), poured: cells.sum(cell => cell.yours()) }
}

// Whether two ledgers are the same, but for Reborn, which may be off by this many suns.
pub fn is_about(ledger: Ledger, expected: Ledger, within: Int) -> Bool {
  (some(reborn), some(wanted)) = (ledger.reborn, expected.reborn) else return false
  Ledger { ..ledger, reborn: wanted } == expected and (reborn - wanted).abs() <= within
}

// There are few places, so that steps often meet in the same cell.
type Place = Int where 0 <= it < 3
type Millions = Int where 0 <= it <= 5

type Step =
  | supply(Place, Millions, Temperature)
  | pour(Place, Millions)
  | chill(Place)
  | form_stars(Place)
  | explode(Place)
  | age(Place)
  | blow(Place, Place, Share)

test "the ledger accounts for all that was supplied, after any steps" (steps: List<Step>) {
  var disc = Disc(), supplied = 0, poured = 0
  for step in steps {
    match step {
      :supply(id, millions, temperature) => {
        disc.supply(id, millions * 1_000_000, temperature)
        supplied += millions * 1_000_000
      }
      :pour(id, millions) => {
        disc.supply(id, millions * 1_000_000, :cold, is_yours: true)
        supplied += millions * 1_000_000
        poured += millions * 1_000_000
      }
      :chill(id) => disc.chill(id)
      :form_stars(id) => _ = disc.form_stars(id)
      :explode(id) => disc.explode(id)
      :age(id) => disc.age(id)
      :blow(from, to, share) => disc.blow(from, to, share)
    }
  }

  ledger = disc.ledger()
  expect ledger.supplied == supplied and ledger.gas + ledger.stars + ledger.remnants == supplied

  yours = disc.your_ledger()
  expect yours.supplied == poured and yours.gas + yours.stars + yours.remnants == poured
  expect yours.gas <= ledger.gas
    and yours.stars <= ledger.stars
    and yours.remnants <= ledger.remnants
  expect yours.reborn is some(reborn) and max(reborn, yours.planets) <= yours.stars
}

test "a blast carries hot gas and its ash to another cell" {
  var disc = Disc()
  disc.supply(7, 2_000_000, :cold)
  expect disc.form_stars(7)
  disc.explode(7)
  before = copy disc.cells[7].hot

  disc.blow(7, 8, 500)
  expect disc.cells[8].hot == Matter { hydrogen: before.hydrogen / 2, oxygen: before.oxygen / 2 }
  expect disc.cells[8].hot.oxygen > 0
  expect disc.ledger()
    == Ledger { gas: 1_788_800, stars: 192_000, remnants: 19_200, supplied: 2_000_000 }
}

test "the tally of planets counts each cell's once" {
  var disc = Disc()
  for id in [0, 19_199] {
    disc.supply(id, 50_000_000, :cold)
    while disc.cells[id].planets() == 0 {
      _ = disc.form_stars(id)
      disc.explode(id)
      for _ in 0..4 { disc.age(id) }
    }
  }

  expect disc.ledger().planets == 2 * disc.cells[0].planets() > 0
}

test "your figures count what's yours in each cell, and nothing else" {
  var disc = Disc()
  disc.supply(3, 5_000_000, :cold)
  expect disc.form_stars(3)
  for id in [0, 19_199] {
    disc.supply(id, 5_000_000, :cold, is_yours: true)
    expect disc.form_stars(id)
    disc.explode(id)
    for _ in 0..4 { disc.age(id) }
    expect disc.form_stars(id)
    disc.blow(id, 3, 45)
  }

  expected = Ledger {
    gas: 6_523_912,
    stars: 3_236_020,
    remnants: 240_068,
    supplied: 10_000_000,
    planets: 0,
    reborn: 2 * 66_435,
  }

  expect is_about(disc.your_ledger(), expected, 200)
}
