// All of the galaxy's matter. Other modules decide when things happen, but they can only change the
// cells through these methods, so the rules here hold whatever they do.
import ./cell { Cell }
import ./matter { Element, Mass, Matter, Share, is_fair_share, whole }
import ./rings { CellId, cell_count }

// Of the suns that have been `supplied`, `poured` are the viewer's.
pub type Disc {
  pub readonly cells: List<Cell>,
  pub readonly supplied: Int,
  pub readonly poured: Int,
} where cells.size == cell_count
  // Gas, stars and remnants always add up to the mass supplied.
  claim @cells.sum(cell => cell.mass()) == @supplied
  claim every pub method except [supply] { @supplied == old @supplied }
  // Your gas, stars and remnants always add up to the suns that you poured.
  claim @cells.sum(cell => cell.yours()) == @poured
  claim every pub method except [supply] { @poured == old @poured }
  claim every pub method {
    every id in 0..cell_count { is_fair_change((old @cells)[id], @cells[id]) }
  }
  // The galaxy never loses any of an element, so none ever turns into another.
  claim every pub method {
    every element: Element { @amount_of(element) >= old @amount_of(element) }
  }
  // Only stars make ash, as they explode or age.
  claim every pub method except [explode, age] {
    every element: Element { @amount_of(element) == old @amount_of(element) }
  }
  // Only a birth makes planets.
  claim every pub method except [form_stars] {
    every id in 0..cell_count { @cells[id].planets() <= (old @cells)[id].planets() }
  }

spec fn Disc.amount_of(self, element: Element) -> Int {
  @cells.sum(cell => cell.amount_of(element))
}

// A cell never gains stars unless it had a million suns of cold gas. When it does, they gain just
// what that gas lost, in mass and in each heavy element.
spec fn is_fair_change(before: Cell, after: Cell) -> Bool {
  if after.stars() <= before.stars() { return true }
  before.cold.mass() >= 1_000_000
    and after.stars() - before.stars() == before.cold.mass() - after.cold.mass()
    and every element: Element {
      after.in_stars(element) - before.in_stars(element)
        == before.cold.amount_of(element) - after.cold.amount_of(element)
    }
}

pub fn Disc.new() -> Disc {
  claim result.supplied == 0 and result.poured == 0

  Disc { cells: List.filled(cell_count, Cell()), supplied: 0, poured: 0 }
}

pub type Temperature = cold | hot

// Brings new hydrogen from outside the galaxy.
pub fn Disc.supply(
  edit self,
  id: CellId,
  hydrogen: Mass,
  temperature: Temperature,
  is_yours: Bool = false,
) {
  claim @supplied == old @supplied + hydrogen
  claim @poured == old @poured + (if is_yours { hydrogen } else { 0 })
  claim @cells[id].gas() == (old @cells)[id].gas() + hydrogen
  claim @cells[id].your_fresh_gas() == (old @cells)[id].your_fresh_gas() + @poured - old @poured
  claim @cells[id].ash() == (old @cells)[id].ash()
  claim @cells[id].cold.mass()
    == (old @cells)[id].cold.mass() + (if temperature == :cold { hydrogen } else { 0 })

  gas = Matter { hydrogen, yours: if is_yours { hydrogen } else { 0 } }
  match temperature {
    :cold => @cells[id].add_cold_gas(gas)
    :hot => @cells[id].add_hot_gas(gas)
  }

  @supplied += hydrogen
  @poured += gas.yours
}

// Turns one cell's hot gas cold.
pub fn Disc.chill(edit self, id: CellId) {
  claim @cells[id].is_chilled_from((old @cells)[id])
  claim every other in 0..cell_count { other == id or @cells[other] == (old @cells)[other] }

  @cells[id].chill()
}

pub fn Disc.form_stars(edit self, id: CellId) -> Bool {
  claim result == (old @cells)[id].can_form_stars()
  claim result == (@cells[id].stars() > (old @cells)[id].stars())

  @cells[id].form_stars()
}

pub fn Disc.explode(edit self, id: CellId) {
  // The only ash that giants make is oxygen.
  claim @amount_of(:carbon) == old @amount_of(:carbon)
  claim @amount_of(:iron) == old @amount_of(:iron)

  @cells[id].explode()
}

pub fn Disc.age(edit self, id: CellId) {
  // Nothing else makes any.
  claim @amount_of(:oxygen) == old @amount_of(:oxygen)

  @cells[id].age()
}

// Moves a share of one cell's hot gas, with its ash, to another.
pub fn Disc.blow(edit self, from: CellId, to: CellId, share: Share) {
  spec source = (old @cells)[from].hot
  spec target = (old @cells)[to].hot

  // The same share of each element leaves, and just that arrives.
  claim if from != to {
    every element: Element {
      spec moved = source.amount_of(element) * share / whole
      @cells[from].hot.amount_of(element) == source.amount_of(element) - moved
        and @cells[to].hot.amount_of(element) == target.amount_of(element) + moved
    }
  }

  claim if from != to {
    spec moved = source.hydrogen * share / whole
    @cells[from].hot.hydrogen == source.hydrogen - moved
      and @cells[to].hot.hydrogen == target.hydrogen + moved
  }

  // It takes the same share of your gas, and of your used gas.
  claim if from != to {
    spec arrived = @cells[to].hot
    spec moved = arrived.mass() - target.mass()
    is_fair_share(arrived.yours - target.yours, source.yours, share, moved, source.mass())
      and is_fair_share(arrived.used - target.used, source.used, share, moved, source.mass())
  }

  // Nothing else changes.
  claim every id in 0..cell_count {
    (before, after) = ((old @cells)[id], @cells[id])
    if from != to and (id == from or id == to) {
      after.is_alike_but_for_hot_gas(before)
    } else {
      after == before
    }
  }

  gas = @cells[from].blow_out(share)
  @cells[to].add_hot_gas(gas)
}

// The figures that the viewer is shown, for the whole galaxy or for their part of it. Only theirs
// has `reborn`, and its `supplied` is the suns that they poured.
pub data Ledger {
  gas: Int = 0,
  stars: Int = 0,
  remnants: Int = 0,
  supplied: Int = 0,
  planets: Int = 0,
  reborn: Int? = none,
}

// Both ledgers are worked out five times a second, so each goes over the cells just once.
pub fn Disc.ledger(self) -> Ledger {
  claim result.gas == @cells.sum(cell => cell.gas())
  claim result.stars == @cells.sum(cell => cell.stars())
  claim result.planets == @cells.sum(cell => cell.planets())
  claim result.gas + result.stars + result.remnants == result.supplied == @supplied
  claim result.planets <= result.stars

  var gas = 0, stars = 0, remnants = 0, planets = 0
  for at, cell in @cells {
    invariant gas + stars + remnants == @cells[..at].sum(done => done.mass())

    gas += cell.gas()
    stars += cell.stars()
    remnants += cell.remnants.mass()
    planets += cell.planets()
  }

  Ledger { gas, stars, remnants, supplied: @supplied, planets }
}

pub fn Disc.your_ledger(self) -> Ledger {
  claim result.gas == @cells.sum(cell => cell.your_gas())
  claim result.stars == @cells.sum(cell => cell.your_stars())
  claim result.planets == @cells.sum(cell => cell.your_planets())
  claim result.reborn == some(@cells.sum(cell => cell.reborn()))
  claim result.gas + result.stars + result.remnants == result.supplied == @poured
  claim result.planets <= min(result.stars, @cells.sum(cell => cell.planets()))
  claim result.reborn is some(suns) and suns <= result.stars

  var gas = 0, stars = 0, remnants = 0, planets = 0, reborn = 0
  for at, cell in @cells {
    invariant gas + stars + remnants == @cells[..at].sum(done => done.yours())

    gas += cell.your_gas()
    stars += cell.your_stars()
    remnants += cell.remnants.yours
    planets += cell.your_planets()
    reborn += cell.reborn()
  }

  Ledger { gas, stars, remnants, supplied: @poured, planets, reborn }
}
