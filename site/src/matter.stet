// Matter is counted in whole suns, so that none is ever lost to rounding.

// The limit is the mass of a whole cluster of galaxies. It keeps the sums here from overflowing.
pub type Mass = Int where 0 <= it <= 1_000_000_000_000_000

// A share of something, in thousandths.
pub const whole = 1000
pub type Share = Int where 0 <= it <= whole

// The heavy elements that stars make. Together they're called ash.
pub type Element = oxygen | carbon | iron

pub data Matter { hydrogen: Mass = 0, oxygen: Mass = 0, carbon: Mass = 0, iron: Mass = 0 }

pub fn Matter.ash(self) -> Int { @oxygen + @carbon + @iron }

pub fn Matter.mass(self) -> Int { @hydrogen + @ash() }

pub fn Matter.amount_of(self, element: Element) -> Mass {
  match element {
    :oxygen => @oxygen
    :carbon => @carbon
    :iron => @iron
  }
}

pub fn Matter.add(edit self, more: Matter) {
  claim @hydrogen == old @hydrogen + more.hydrogen
  claim every element: Element {
    @amount_of(element) == old @amount_of(element) + more.amount_of(element)
  }

  @hydrogen += more.hydrogen
  @oxygen += more.oxygen
  @carbon += more.carbon
  @iron += more.iron
}

// Takes out the same share of every element, rounded down. What rounding leaves stays behind.
pub fn Matter.set_aside(edit self, share: Share) -> Matter {
  claim result.hydrogen == old @hydrogen * share / whole
  claim @hydrogen + result.hydrogen == old @hydrogen
  claim every element: Element {
    result.amount_of(element) == old @amount_of(element) * share / whole
      and @amount_of(element) + result.amount_of(element) == old @amount_of(element)
  }

  part = Matter {
    hydrogen: @hydrogen * share / whole,
    oxygen: @oxygen * share / whole,
    carbon: @carbon * share / whole,
    iron: @iron * share / whole,
  }

  @hydrogen -= part.hydrogen
  @oxygen -= part.oxygen
  @carbon -= part.carbon
  @iron -= part.iron
  part
}

// Burns a share of the hydrogen into one heavy element.
pub fn Matter.fuse(edit self, share: Share, into: Element) {
  spec burnt = old @hydrogen * share / whole

  claim @mass() == old @mass()
  claim every element: Element {
    @amount_of(element) == old @amount_of(element) + (if element == into { burnt } else { 0 })
  }

  made = @hydrogen * share / whole
  @hydrogen -= made
  match into {
    :oxygen => @oxygen += made
    :carbon => @carbon += made
    :iron => @iron += made
  }
}
