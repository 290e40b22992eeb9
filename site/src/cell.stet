// One cell of the galaxy, and all that can happen inside it.
import ./matter { Element, Matter, Share, whole }

// A cloud needs this many suns of cold gas before it can form stars.
pub const enough_cold_gas = 1_000_000

// A birth sets aside this share of the cloud, and `giant_share` of that becomes giants.
pub const birth_share: Share = 100
const giant_share: Share = 400

// An explosion heats `heated_share` of the cold gas, and leaves `core_share` of the giants behind
// as neutron stars and black holes.
const heated_share: Share = 750
const core_share: Share = 150

// These shares move on to their next stage each time that a cell ages.
const cooling_share: Share = 30
const maturing_share: Share = 150
const swelling_share: Share = 20
const dying_share: Share = 6

// Giants explode within a few million years of their birth. The other stars begin as `young`, and
// slowly become `suns`, then `elders`, and at last `remnants`.
pub type Cell {
  pub readonly cold: Matter = Matter {},
  pub readonly hot: Matter = Matter {},
  pub readonly giants: Matter = Matter {},
  pub readonly young: Matter = Matter {},
  pub readonly suns: Matter = Matter {},
  pub readonly elders: Matter = Matter {},
  pub readonly remnants: Matter = Matter {},
}
  // Only a birth adds to the stars.
  claim every pub method except [form_stars] { @stars() <= old @stars() }
  // Ash is never unmade, and leaves a cell only when it's blown out.
  claim every pub method except [blow_out] { @ash() >= old @ash() }

pub fn Cell.new() -> Cell { Cell {} }

pub fn Cell.gas(self) -> Int { @cold.mass() + @hot.mass() }

pub fn Cell.stars(self) -> Int {
  @giants.mass() + @young.mass() + @suns.mass() + @elders.mass()
}

pub fn Cell.mass(self) -> Int { @gas() + @stars() + @remnants.mass() }

pub fn Cell.ash(self) -> Int {
  @cold.ash()
    + @hot.ash()
    + @giants.ash()
    + @young.ash()
    + @suns.ash()
    + @elders.ash()
    + @remnants.ash()
}

pub fn Cell.add_cold_gas(edit self, gas: Matter) {
  claim @cold.mass() == old @cold.mass() + gas.mass()
  claim identical(self, Cell { ..old self, cold: @cold })

  @cold.add(gas)
}

pub fn Cell.add_hot_gas(edit self, gas: Matter) {
  claim @hot.mass() == old @hot.mass() + gas.mass()
  claim identical(self, Cell { ..old self, hot: @hot })

  @hot.add(gas)
}

// Gives up a share of the hot gas, for a neighbor to receive.
pub fn Cell.blow_out(edit self, share: Share) -> Matter {
  claim @mass() + result.mass() == old @mass()

  @hot.set_aside(share)
}

// While giants shine, their light holds up the rest of their cloud.
pub fn Cell.can_form_stars(self) -> Bool { @cold.mass() >= enough_cold_gas and @giants.mass() == 0 }

// Turns part of the cloud into stars, or returns false if it can't.
pub fn Cell.form_stars(edit self) -> Bool {
  claim result == (old @cold.mass() >= enough_cold_gas and old @giants.mass() == 0)
  claim if not result { identical(self, old self) }
  claim @mass() == old @mass()
  claim identical(self, Cell { ..old self, cold: @cold, giants: @giants, young: @young })

  // The new stars hold exactly what the cloud lost, which is the same share of each element.
  claim if result {
    every element: Element {
      spec set_aside = old @cold.amount_of(element) * birth_share / whole
      @cold.amount_of(element) == old @cold.amount_of(element) - set_aside
        and @giants.amount_of(element) + @young.amount_of(element)
          == old @young.amount_of(element) + set_aside
    }
  }

  claim if result {
    @cold.hydrogen == old @cold.hydrogen - old @cold.hydrogen * birth_share / whole
  }

  // No birth is a dud, with no giants to explode or no stars to outlast them.
  claim if result { @giants.mass() > 0 and @young.mass() > old @young.mass() }

  if not @can_form_stars() { return false }
  var newborn = @cold.set_aside(birth_share)
  @giants.add(newborn.set_aside(giant_share))
  @young.add(newborn)
  true
}

// The giants explode. They throw out oxygen, and heat most of the cloud that they were born in.
pub fn Cell.explode(edit self) {
  claim @mass() == old @mass()
  claim @giants.mass() == 0

  var debris = @giants.set_aside(whole)
  @remnants.add(debris.set_aside(core_share))
  debris.fuse(20, :oxygen)
  @hot.add(debris)
  @hot.add(@cold.set_aside(heated_share))
}

// Some hot gas cools, and some stars of each age move on to the next.
pub fn Cell.age(edit self) {
  claim @mass() == old @mass()

  @cold.add(@hot.set_aside(cooling_share))

  // An elder ends as a white dwarf. A few of those blow up, and scatter iron.
  var dying = @elders.set_aside(dying_share)
  @remnants.add(dying.set_aside(600))
  dying.fuse(60, :iron)
  @hot.add(dying)

  // A sun that swells into an elder sheds a wind that's sooty with carbon.
  var swelling = @suns.set_aside(swelling_share)
  @elders.add(swelling.set_aside(700))
  swelling.fuse(35, :carbon)
  @hot.add(swelling)

  @suns.add(@young.set_aside(maturing_share))
}
