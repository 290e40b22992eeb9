// One cell of the galaxy, and all that can happen inside it.
import ./matter { Element, Mass, Matter, Share, carried_in, is_fair_share, whole }

part hosts, cell_claims

// A cloud needs this many suns of cold gas before it can form stars.
pub const enough_cold_gas = 1_000_000

// This share of each birth is giants.
const giant_share: Share = 400

// New stars have planets if at least this share of their cloud was ash.
pub const enough_ash: Share = 10

// An explosion heats `heated_share` of the cold gas, and leaves `core_share` of the giants behind
// as neutron stars and black holes.
const heated_share: Share = 750
const core_share: Share = 150

// These shares move on to their next stage each time that a cell ages.
const maturing_share: Share = 150
const swelling_share: Share = 20
const dying_share: Share = 6

// These shares of an elder and of a sun are left once it has shed its outer layers.
const white_dwarf_share: Share = 600
const elder_share: Share = 700

// These shares of the hydrogen that a star throws out have been burnt to ash.
const oxygen_yield: Share = 36
const carbon_yield: Share = 32
const iron_yield: Share = 50

// Giants explode within a few million years of their birth. The other stars begin as `young`, and
// slowly become `suns`, then `elders`, and at last `remnants`.
pub type Cell {
  pub readonly cold: Matter = Matter {},
  pub readonly hot: Matter = Matter {},
  pub readonly giants: Matter = Matter {},
  pub readonly young: Matter = Matter {},
  pub readonly suns: Matter = Matter {},
  pub readonly elders: Matter = Matter {},
  pub readonly remnants: Matter = Matter {},
  hosts: Hosts = Hosts {},
  your_hosts: Hosts = Hosts {},
}
  // These have to stand under the type to cover every method. cell_claims.stet spells them out.
  claim @has_no_part_over_its_whole()
  claim every pub method { @has_remnants_of(old self) }
  claim every pub method except [form_stars] { @has_had_no_birth_since(old self) }
  // Only aging takes planets away, or moves them on to older stars.
  claim every pub method except [age] { @planets() >= old @planets() }
  claim every pub method except [form_stars, age] { @hosts == old @hosts }
  // Ash and what's yours come and go with gas. Stars make ash, and nothing makes used gas fresh.
  claim every pub method except [blow_out] { @has_every_element_of(old self) }
  claim every pub method except [add_cold_gas, add_hot_gas] {
    @has_new_ash_only_from_stars(old self)
  }
  claim every pub method except [add_cold_gas, add_hot_gas, blow_out] { @yours() == old @yours() }
  claim every pub method except [add_cold_gas, add_hot_gas, blow_out, form_stars] {
    @your_fresh_gas() == old @your_fresh_gas()
  }

pub fn Cell.new() -> Cell { Cell {} }

pub fn Cell.gas(self) -> Int { @cold.mass() + @hot.mass() }

pub fn Cell.stars(self) -> Int {
  @giants.mass() + @young.mass() + @suns.mass() + @elders.mass()
}

// The suns of stars that have planets.
pub fn Cell.planets(self) -> Int { @hosts.mass() }

// All of the cell's suns that the viewer poured, whatever they've become.
pub fn Cell.yours(self) -> Int { @your_gas() + @your_stars() + @remnants.yours }

pub fn Cell.your_gas(self) -> Int { @cold.yours + @hot.yours }

pub fn Cell.your_fresh_gas(self) -> Int { @cold.fresh() + @hot.fresh() }

pub fn Cell.your_stars(self) -> Int { @giants.yours + @young.yours + @suns.yours + @elders.yours }

pub fn Cell.your_planets(self) -> Int { @your_hosts.mass() }

// How much of your stars had been used by other stars before they were born.
pub fn Cell.reborn(self) -> Int { @giants.used + @young.used + @suns.used + @elders.used }

pub fn Cell.mass(self) -> Int { @gas() + @stars() + @remnants.mass() }

pub fn Cell.ash(self) -> Int {
  @cold.ash()
    + @hot.ash()
    + @giants.ash()
    + @young.ash()
    + @suns.ash()
    + @elders.ash()
    + @remnants.ash()
}

pub fn Cell.add_cold_gas(edit self, gas: Matter) {
  claim @cold.mass() == old @cold.mass() + gas.mass()
  claim identical(self, Cell { ..old self, cold: @cold })

  @cold.add(gas)
}

pub fn Cell.add_hot_gas(edit self, gas: Matter) {
  claim @hot.mass() == old @hot.mass() + gas.mass()
  claim identical(self, Cell { ..old self, hot: @hot })

  @hot.add(gas)
}

// Gives up a share of the hot gas, for a neighbor to receive.
pub fn Cell.blow_out(edit self, share: Share) -> Matter {
  claim @mass() + result.mass() == old @mass()
  claim identical(self, Cell { ..old self, hot: @hot })

  @hot.set_aside(share)
}

// Turns all of the hot gas cold.
pub fn Cell.chill(edit self) {
  claim @is_chilled_from(old self)

  @cold.add(replace(edit @hot, Matter {}))
}

// While giants shine, their light holds up the rest of their cloud.
pub fn Cell.can_form_stars(self) -> Bool { @cold.mass() >= enough_cold_gas and @giants.mass() == 0 }

// How much of the cloud is ash, in hundredths of a percent and rounded down. This is the figure
// that the viewer is shown. Hot gas doesn't count, since a birth takes none of it.
pub fn Cell.cloud_richness(self) -> Int {
  claim (result >= 100) == (@cold.mass() > 0 and @has_ash_for_planets())

  @cold.ash() * 10_000 / max(@cold.mass(), 1)
}

// The share of a cloud that a birth sets aside. Heavy clouds collapse more completely.
fn birth_share(cold_mass: Int) -> Share {
  claim 100 <= result <= 400

  (cold_mass / 12_500).clamp(100, 400)
}

// Turns part of the cloud into stars, or returns false if it can't.
pub fn Cell.form_stars(edit self) -> Bool {
  spec share = birth_share(old @cold.mass())

  claim result == (old @cold.mass() >= 1_000_000 and old @giants.mass() == 0)
  claim if not result { identical(self, old self) }
  claim @mass() == old @mass()
  claim identical(self, Cell {
    ..old self,
    cold: @cold,
    giants: @giants,
    young: @young,
    hosts: Hosts { ..old @hosts, young: @hosts.young },
    your_hosts: Hosts { ..old @your_hosts, young: @your_hosts.young },
  })

  // The new stars hold exactly what the cloud lost, which is the same share of each element.
  claim if result {
    every element: Element {
      spec set_aside = old @cold.amount_of(element) * share / whole
      @cold.amount_of(element) == old @cold.amount_of(element) - set_aside
        and @giants.amount_of(element) + @young.amount_of(element)
          == old @young.amount_of(element) + set_aside
    }
  }

  claim if result {
    @cold.hydrogen == old @cold.hydrogen - old @cold.hydrogen * share / whole
  }

  // No birth is a dud, with no giants to explode or no stars to outlast them.
  claim if result { @giants.mass() > 0 and @young.mass() > old @young.mass() }

  // The stars that outlast the giants have planets just if a hundredth of their cloud was ash.
  claim {
    born = @young.mass() - old @young.mass()
    @planets() == old @planets() + (if old @has_ash_for_planets() { born } else { 0 })
  }

  // So those stars have planets just if a hundredth of them is ash, give or take their rounding.
  claim if result {
    (mass, ash) = (@young.mass() - old @young.mass(), @young.ash() - old @young.ash())
    if @planets() > old @planets() { (ash + 2) * 100 >= mass } else { (ash - 3) * 100 < mass }
  }

  // The new stars are yours in the same share as their cloud was, and what was used is reborn.
  claim if result {
    (cloud, born) = (old @cold, @stars() - old @stars())
    is_fair_share(@your_stars() - old @your_stars(), cloud.yours, share, born, cloud.mass())
      and is_fair_share(@reborn() - old @reborn(), cloud.used, share, born, cloud.mass())
  }

  claim @reborn() - old @reborn() == old @cold.used - @cold.used

  // Yours have planets just if the others do.
  claim {
    born = @young.yours - old @young.yours
    @your_planets() == old @your_planets() + (if old @has_ash_for_planets() { born } else { 0 })
  }

  if not @can_form_stars() { return false }
  has_enough_ash = @cold.ash() * whole >= @cold.mass() * enough_ash
  var newborn = @cold.set_aside(birth_share(@cold.mass()))
  @giants.add(newborn.set_aside(giant_share))
  @young.add(newborn)
  if has_enough_ash {
    @hosts.young += newborn.mass()
    @your_hosts.young += newborn.yours
  }

  true
}

// A star throws out gas, of which it has burnt a share to ash. Whatever is yours in it is now used.
fn thrown_out(take gas: Matter, burnt: Share, into: Element) -> Matter {
  claim result.used == result.yours == gas.yours

  gas.fuse(burnt, into)
  gas.used = gas.yours
  gas
}

// The giants explode. They throw out oxygen, and heat most of the cloud that they were born in.
pub fn Cell.explode(edit self) {
  claim @mass() == old @mass()
  claim @giants.mass() == 0

  var debris = @giants.set_aside(whole)
  @remnants.add(debris.set_aside(core_share))
  @hot.add(thrown_out(debris, oxygen_yield, :oxygen))
  @hot.add(@cold.set_aside(heated_share))
}

// Thick gas sheds its heat far sooner than thin gas. That's why the core, and any heavy cloud
// that's poured, goes through one generation of stars after another.
fn Cell.cooling_share(self) -> Share {
  thickness = min(@gas() / 150_000, 32)
  max(thickness * thickness * 3 / 10, 30)
}

// Some hot gas cools, and some stars of each age move on to the next.
pub fn Cell.age(edit self) {
  claim @mass() == old @mass()

  // If all of the stars but the giants had planets, or none did, that's still exactly so.
  claim if old @barren() == 0 { @barren() == 0 }
  claim if old @planets() == 0 { @planets() == 0 }

  // Stars with planets move on at the same rates as any others, give or take rounding.
  claim @hosts.is_aged_from(old @hosts)

  // The same goes for yours.
  claim if old @your_barren() == 0 { @your_barren() == 0 }
  claim if old @your_hosts == old @hosts { @your_hosts == @hosts }
  claim @your_hosts.is_aged_from(old @your_hosts)

  // Young stars lose nothing, so the count holds while they're the only ones with planets.
  claim if old @planets() == old @hosts.young { @planets() == old @planets() }

  @cold.add(@hot.set_aside(@cooling_share()))

  // An elder ends as a white dwarf. A few of those blow up, and scatter iron.
  var dying = @elders.set_aside(dying_share)
  dead = dying.mass()
  @remnants.add(dying.set_aside(white_dwarf_share))
  @hot.add(thrown_out(dying, iron_yield, :iron))

  // A sun that swells into an elder sheds a wind that's sooty with carbon.
  var swelling = @suns.set_aside(swelling_share)
  swollen = swelling.mass()
  new_elders = swelling.set_aside(elder_share)
  @elders.add(new_elders)
  @hot.add(thrown_out(swelling, carbon_yield, :carbon))

  maturing = @young.set_aside(maturing_share)
  @suns.add(maturing)

  aging = Aging { dead, swollen, new_elders: new_elders.mass(), matured: maturing.mass() }
  @hosts.follow(aging)
  @your_hosts.follow(aging)
  proof stays_within(old @your_hosts, old @hosts, @your_hosts, @hosts, aging)
  proof stays_within(old @your_hosts, old @yours_by_age(), @your_hosts, @yours_by_age(), aging)
}
