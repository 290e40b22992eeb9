// Which of a cell's stars have planets, and how that count follows them as they age.
part of cell

// How much of the stars of each age have planets. The planets themselves weigh too little to be in
// the ledger.
data Hosts { young: Mass = 0, suns: Mass = 0, elders: Mass = 0 }

fn Hosts.mass(self) -> Int { @young + @suns + @elders }

spec fn Hosts.is_within(self, all: Hosts) -> Bool {
  @young <= all.young and @suns <= all.suns and @elders <= all.elders
}

// The suns of stars that move on as a cell ages. Of those `swollen`, `new_elders` is what's left.
data Aging { dead: Size, swollen: Size, new_elders: Size, matured: Size }

// Hosts move on along with the stars that they're among.
fn Hosts.follow(edit self, aging: Aging) {
  claim @has_followed(old self, aging)

  // Most cells have none.
  if @mass() == 0 { return }
  swollen = carried_in(aging.swollen, swelling_share, @suns)
  matured = carried_in(aging.matured, maturing_share, @young)
  @elders -= carried_in(aging.dead, dying_share, @elders)
  @elders += carried_in(aging.new_elders, elder_share, swollen)
  @suns += matured - swollen
  @young -= matured
}

spec fn Hosts.has_followed(self, before: Hosts, aging: Aging) -> Bool {
  dead = carried_in(aging.dead, dying_share, before.elders)
  swollen = carried_in(aging.swollen, swelling_share, before.suns)
  matured = carried_in(aging.matured, maturing_share, before.young)
  @young == before.young - matured
    and @suns == before.suns + matured - swollen
    and @elders == before.elders - dead + carried_in(aging.new_elders, elder_share, swollen)
}

// Some stars that are among others stay among them, and lose no more than they do.
proof fn stays_within(part: Hosts, all: Hosts, aged_part: Hosts, aged_all: Hosts, aging: Aging) {
  require aged_part.has_followed(part, aging) and aged_all.has_followed(all, aging)
  require part.is_within(all)

  claim aged_part.is_within(aged_all)
  claim 0 <= part.mass() - aged_part.mass() <= all.mass() - aged_all.mass()
}

spec fn Hosts.is_aged_from(self, before: Hosts) -> Bool {
  Hosts { young, suns, elders } = before
  matured = young * maturing_share / whole
  swollen = suns * swelling_share / whole
  dead = elders * dying_share / whole
  (@young - (young - matured)).abs() <= 3
    and (@suns - (suns + matured - swollen)).abs() <= 3
    and (@elders - (elders + swollen * elder_share / whole - dead)).abs() <= 6
}
