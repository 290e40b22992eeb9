// The words that claims about a cell use, and the proof that following your gas changes nothing.
// The page runs none of this.
part of cell

// ## What every cell keeps to

// No planet is left without a star, and what's yours is never more than all that there is. Matter's
// own rule covers gas, stars and remnants.
spec fn Cell.has_no_part_over_its_whole(self) -> Bool {
  @hosts.young <= @young.mass()
    and @hosts.suns <= @suns.mass()
    and @hosts.elders <= @elders.mass()
    and @your_hosts.is_within(@hosts)
    and @your_hosts.is_within(@yours_by_age())
    and @your_planets() <= min(@your_stars(), @planets())
    and @reborn() <= @your_stars()
}

// Remnants last forever, and come only from stars that have died.
spec fn Cell.has_remnants_of(self, before: Cell) -> Bool {
  0 <= @remnants.mass() - before.remnants.mass() <= max(before.stars() - @stars(), 0)
}

spec fn Cell.has_had_no_birth_since(self, before: Cell) -> Bool {
  @has_only_older_stars_than(before) and @has_no_more_stars_of_yours_than(before)
}

// Stars only grow older, so none can form out of what others throw off. Each keeps its planets for
// life, or its lack of them, so there are no more stars of either kind.
spec fn Cell.has_only_older_stars_than(self, before: Cell) -> Bool {
  @stars() <= before.stars()
    and @giants.mass() <= before.giants.mass()
    and @young.mass() <= before.young.mass()
    and @young.mass() + @suns.mass() <= before.young.mass() + before.suns.mass()
    and @stars() - @giants.mass() <= before.stars() - before.giants.mass()
    and @planets() <= before.planets()
    and @barren() <= before.barren()
}

// That goes for those that are reborn or not, and with planets or without. Your planets fall by no
// more than the cell's do.
spec fn Cell.has_no_more_stars_of_yours_than(self, before: Cell) -> Bool {
  @your_stars() <= before.your_stars()
    and @reborn() <= before.reborn()
    and @your_stars() - @reborn() <= before.your_stars() - before.reborn()
    and @your_barren() <= before.your_barren()
    and 0 <= before.your_planets() - @your_planets() <= before.planets() - @planets()
}

// No element is ever unmade, so none turns into another.
spec fn Cell.has_every_element_of(self, before: Cell) -> Bool {
  every element: Element { @amount_of(element) >= before.amount_of(element) }
}

spec fn Cell.has_new_ash_only_from_stars(self, before: Cell) -> Bool {
  if before.stars() == 0 { @ash() <= before.ash() } else { true }
}

// ## Other words for claims

// The birth and all that the viewer is told about it are claimed against this one rule.
pub spec fn Cell.has_ash_for_planets(self) -> Bool { @cold.ash() * 100 >= @cold.mass() }

// The stars with no planets, apart from giants.
spec fn Cell.barren(self) -> Int { @stars() - @giants.mass() - @planets() }

spec fn Cell.yours_by_age(self) -> Hosts {
  Hosts { young: @young.yours, suns: @suns.yours, elders: @elders.yours }
}

spec fn Cell.your_barren(self) -> Int { @your_stars() - @giants.yours - @your_planets() }

pub spec fn Cell.in_stars(self, element: Element) -> Int {
  @giants.amount_of(element)
    + @young.amount_of(element)
    + @suns.amount_of(element)
    + @elders.amount_of(element)
}

pub spec fn Cell.amount_of(self, element: Element) -> Int {
  @cold.amount_of(element)
    + @hot.amount_of(element)
    + @in_stars(element)
    + @remnants.amount_of(element)
}

pub spec fn Cell.is_alike_but_for_hot_gas(self, other: Cell) -> Bool {
  self == Cell { ..other, hot: @hot }
}

// All that was hot is now cold, down to each element and what's yours, and nothing else is changed.
pub spec fn Cell.is_chilled_from(self, before: Cell) -> Bool {
  (cold, hot) = (before.cold, before.hot)
  self == Cell { ..before, cold: @cold, hot: Matter {} }
    and @cold.hydrogen == cold.hydrogen + hot.hydrogen
    and @cold.yours == cold.yours + hot.yours
    and @cold.used == cold.used + hot.used
    and every element: Element {
      @cold.amount_of(element) == cold.amount_of(element) + hot.amount_of(element)
    }
}

// ## Following your gas changes nothing

// The same matter, with nothing in it that's yours.
fn disowned(matter: Matter) -> Matter { Matter { ..matter, yours: 0, used: 0 } }

fn Cell.disowned(self) -> Cell {
  Cell {
    cold: disowned(@cold),
    hot: disowned(@hot),
    giants: disowned(@giants),
    young: disowned(@young),
    suns: disowned(@suns),
    elders: disowned(@elders),
    remnants: disowned(@remnants),
    hosts: @hosts,
  }
}

type Change =
  | add_cold_gas(Matter)
  | add_hot_gas(Matter)
  | blow_out(Share)
  | chill
  | form_stars
  | explode
  | age

// Whatever happens to a cell, it ends up just as it would have if nothing in it were yours. Nothing
// calls this. It's an ordinary function because a claim can't make a call that edits.
fn is_unaffected_by_yours(cell: Cell, change: Change) -> Bool {
  claim result

  var followed = cell, plain = cell.disowned()
  match change {
    :add_cold_gas(gas) => {
      followed.add_cold_gas(gas)
      plain.add_cold_gas(disowned(gas))
    }
    :add_hot_gas(gas) => {
      followed.add_hot_gas(gas)
      plain.add_hot_gas(disowned(gas))
    }
    :blow_out(share) => if disowned(followed.blow_out(share)) != plain.blow_out(share) {
      return false
    }
    :chill => {
      followed.chill()
      plain.chill()
    }
    :form_stars => if followed.form_stars() != plain.form_stars() { return false }
    :explode => {
      followed.explode()
      plain.explode()
    }
    :age => {
      followed.age()
      plain.age()
    }
  }

  followed.disowned() == plain
}
