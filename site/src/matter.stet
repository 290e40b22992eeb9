// Matter is counted in whole suns, so that none is ever lost to rounding.

// The limit is the mass of a whole cluster of galaxies. It keeps the sums here from overflowing.
pub type Mass = Int where 0 <= it <= 1_000_000_000_000_000

// A share of something, in thousandths.
pub const whole = 1000
pub type Share = Int where 0 <= it <= whole

// The heavy elements that stars make. Together they're called ash.
pub type Element = oxygen | carbon | iron

// Of all these suns, `yours` were poured by the viewer, and `used` of those have been thrown out by
// a star. The two only label the elements, and add nothing to the mass.
pub data Matter {
  hydrogen: Mass = 0,
  oxygen: Mass = 0,
  carbon: Mass = 0,
  iron: Mass = 0,
  yours: Mass = 0,
  used: Mass = 0,
} where used <= yours <= hydrogen + oxygen + carbon + iron

pub fn Matter.ash(self) -> Int { @oxygen + @carbon + @iron }

pub fn Matter.mass(self) -> Int { @hydrogen + @ash() }

pub fn Matter.fresh(self) -> Int { @yours - @used }

pub fn Matter.amount_of(self, element: Element) -> Mass {
  match element {
    :oxygen => @oxygen
    :carbon => @carbon
    :iron => @iron
  }
}

pub fn Matter.add(edit self, more: Matter) {
  claim @hydrogen == old @hydrogen + more.hydrogen
  claim every element: Element {
    @amount_of(element) == old @amount_of(element) + more.amount_of(element)
  }

  claim @yours == old @yours + more.yours and @used == old @used + more.used

  @hydrogen += more.hydrogen
  @oxygen += more.oxygen
  @carbon += more.carbon
  @iron += more.iron
  @yours += more.yours
  @used += more.used
}

// A share of some matter has been set aside, and weighs `part`. Of some `subset` of the matter's
// suns, such as yours or those with planets, this is how many go with it. Each element of a part is
// rounded down by itself, so it may be a few suns short of its share.
pub fn carried_in(part: Size, share: Share, subset: Mass) -> Mass {
  min(subset * share / whole, part)
}

// Takes out the same share of every element, rounded down. What rounding leaves stays behind.
pub fn Matter.set_aside(edit self, share: Share) -> Matter {
  claim result.hydrogen == old @hydrogen * share / whole
  claim @hydrogen + result.hydrogen == old @hydrogen
  claim every element: Element {
    result.amount_of(element) == old @amount_of(element) * share / whole
      and @amount_of(element) + result.amount_of(element) == old @amount_of(element)
  }

  // What's yours is well mixed, and none of it is lost or invented.
  claim @yours + result.yours == old @yours and @used + result.used == old @used
  claim result.is_well_mixed(old self, share)
  claim result.yours == carried_in(result.mass(), share, old @yours)
  claim never panics

  var part = Matter {
    hydrogen: @hydrogen * share / whole,
    oxygen: @oxygen * share / whole,
    carbon: @carbon * share / whole,
    iron: @iron * share / whole,
  }

  // Most matter is nobody's, and this is the galaxy's hottest code.
  if @yours > 0 {
    part.yours = carried_in(part.mass(), share, @yours)
    part.used = carried_in(part.mass(), share, @used)
    @yours -= part.yours
    @used -= part.used
  }

  @hydrogen -= part.hydrogen
  @oxygen -= part.oxygen
  @carbon -= part.carbon
  @iron -= part.iron
  part
}

// Whether this share of some matter has the same share of what's yours in it, fresh and used.
pub spec fn Matter.is_well_mixed(self, from: Matter, share: Share) -> Bool {
  is_fair_share(@yours, from.yours, share, @mass(), from.mass())
    and is_fair_share(@fresh(), from.fresh(), share, @mass(), from.mass())
    and is_fair_share(@used, from.used, share, @mass(), from.mass())
}

// A `share` of `all` the suns has moved on, and weighs `part`. The number that `moved` out of some
// `subset` has to be exact if that was all or none of them, and otherwise within four of its share.
pub spec fn is_fair_share(moved: Int, subset: Int, share: Share, part: Int, all: Int) -> Bool {
  if subset == 0 { return moved == 0 }
  if subset == all { return moved == part }
  (moved - subset * share / whole).abs() <= 4
}

// Burns a share of the hydrogen into one heavy element.
pub fn Matter.fuse(edit self, share: Share, into: Element) {
  spec burnt = old @hydrogen * share / whole

  claim @mass() == old @mass()
  claim every element: Element {
    @amount_of(element) == old @amount_of(element) + (if element == into { burnt } else { 0 })
  }

  made = @hydrogen * share / whole
  @hydrogen -= made
  match into {
    :oxygen => @oxygen += made
    :carbon => @carbon += made
    :iron => @iron += made
  }
}
