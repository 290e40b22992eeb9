import test_tabs { BoundingBox, BrowserTab, TestColor, css, open_blank_tab, open_tab, role, wait }
import ./cell { Cell }
import ./disc
import ./galaxy
import ./landmarks {
  best_place, brightest_flare, brightest_star, carried, circle, first_world, is_amid, place_of,
  some_places,
}
import ./patches
import ./planets
import ./rings { Point }
import ./sky
import ./viewer {
  Pointer, brightness, change_tab_and_return, color_around, color_at, colors_in_a_circle, flick,
  figures_shown, flip_infall, ledger_shown, open_galaxy, pinch_open, play_for, point_at,
  set_in_view, start_over, suns_poured, switch_to, tap, watch,
}
import ./wisps { Wisps }

with test_tabs

test "the first screen has a golden core, blue arms, nebulas, explosions and single stars" {
  set_time_limit(6m)
  (tab, world) = (open_galaxy(), first_world())
  core = color_around(tab, Point { x: 3.0, y: 0.0 })
  expect brightness(core) > 600 and core.r > core.g > core.b
  expect brightness(color_around(tab, Point { x: -90.0, y: -70.0 })) < 90

  arm = color_around(tab, best_place(world, cell => cell.young.mass() - 9 * cell.giants.mass()))
  expect arm.b > 140 and arm.b > arm.r + 40
  expect brightness(color_around(tab, best_place(world, cell => -cell.stars()))) < 130

  glowing = brightest_flare(world, flare => flare.since_birth > 3 and flare.since_explosion < -1)
  nebula = color_around(tab, glowing)
  expect nebula.r > 170 and nebula.r > nebula.g + 25

  flash = color_at(tab, brightest_flare(world, flare => 0.5 < flare.since_explosion < 1.5))
  expect brightness(flash) > 720

  elder = brightest_star(world, :elder)
  expect color_at(tab, elder).r > color_around(tab, elder + Point { x: 1.2, y: 0.0 }).r + 50
}

test "tossed gas shows as a blue cloud that turns with the galaxy, and a spark lights it" {
  set_time_limit(6m)
  (tab, rim) = (open_galaxy(), Point { x: 74.0, y: 0.0 })
  expect brightness(color_around(tab, carried(rim, 2.0))) < 110

  tap(tab, rim)
  tab.click("Play")
  watch(tab, 2s)
  cloud = color_around(tab, carried(rim, 2.0))
  expect cloud.b > 110 and cloud.b > cloud.r + 50
  expect brightness(color_around(tab, rim)) < 110

  tab.click("Spark")
  tap(tab, carried(rim, 2.0))
  watch(tab, 1s)
  expect color_around(tab, carried(rim, 2.75)).r > cloud.r + 80
}

test "the galaxy can start over from an empty sky, where dots mark the rings" {
  set_time_limit(6m)
  tab = open_galaxy()
  tab.click("Start over")
  tab.click("An empty sky")
  watch(tab, 500ms)
  expect brightness(color_around(tab, Point.zero())) < 90

  dot = rings.Rotation {}.center_of(rings.first_cell(79))
  expect color_at(tab, dot).b > color_at(tab, dot * 1.03).b + 50
  expect ledger_shown(tab) == disc.Ledger {}

  tab.click("Conditions")
  expect not tab.is_checked("Gas drifts in")
}

test "the galaxy can start over from unlit gas, or from another grown spiral" {
  set_time_limit(6m)
  tab = open_galaxy()
  first = ledger_shown(tab)

  // An empty sky turns the infall off, and the others have to turn it on again.
  start_over(tab, "An empty sky")
  start_over(tab, "Unlit gas")
  gas = galaxy.Galaxy.new(1).disc.supplied
  expect ledger_shown(tab) == disc.Ledger { gas, supplied: gas }
  expect tab.is_visible("0 million years")
  play_for(tab, 2s)
  expect ledger_shown(tab).supplied > gas

  start_over(tab, "A grown spiral")
  another = ledger_shown(tab)
  expect tab.is_visible("1,100 million years")
  expect another.supplied == first.supplied and another.stars != first.stars
  expect another.stars > first.stars / 2
}

test "gas drifts in just while its switch is on" {
  set_time_limit(6m)
  tab = open_galaxy()
  at_first = ledger_shown(tab)
  flip_infall(tab)
  play_for(tab, 2s)
  expect tab.is_visible("1,112 million years")
  expect ledger_shown(tab).supplied == at_first.supplied

  flip_infall(tab)
  play_for(tab, 2s)
  expect ledger_shown(tab).supplied > at_first.supplied

  start_over(tab, "An empty sky")
  play_for(tab, 2s)
  expect tab.is_visible("12 million years") and ledger_shown(tab) == disc.Ledger {}

  flip_infall(tab)
  play_for(tab, 2s)
  expect ledger_shown(tab).supplied > 0
}

test "the first galaxy always opens with the same figures" {
  set_time_limit(6m)
  tab = open_galaxy()
  expect tab.is_visible("1,100 million years")
  expect tab.texts(css(".ledger dd"))
    == ["24,663,773,185", "3,788,354,041", "962,230,278", "29,414,357,504"]
}

test "the ledger's bar is shared out as its figures are" {
  set_time_limit(6m)
  tab = open_galaxy()
  ledger = ledger_shown(tab)
  widths = ["gas", "stars", "remnants"].map(part => tab.bounding_box(css(".bar .{part}")).width)
  total = widths[0] + widths[1] + widths[2]
  expect total > 200.0
  for k, mass in [ledger.gas, ledger.stars, ledger.remnants] {
    expect (widths[k] - total * F64(mass) / F64(ledger.supplied)).abs() < 0.5
  }
}

test "the ledger shows the galaxy's mass, and adds up after gas is poured and time passes" {
  set_time_limit(6m)
  (tab, before) = (open_galaxy(), first_world().galaxy.disc.ledger())
  expect tab.texts(css(".ledger dt")) == ["Gas", "Stars", "Remnants", "Suns supplied"]
  expect ledger_shown(tab) == before

  // A toss covers about 108 cells, with a million suns in each on average.
  tap(tab, Point { x: 40.0, y: 0.0 })
  wait(500ms)
  tossed = ledger_shown(tab)
  expect 100_000_000 < tossed.supplied - before.supplied < 116_000_000
  expect tossed.supplied - before.supplied == tossed.gas - before.gas
  expect tab.is_visible("1,100 million years")

  // A second of holding is worth two taps, and letting go is a third.
  tab.pointer_down()
  wait(1s)
  tab.pointer_up()
  wait(500ms)
  expect 270_000_000 < ledger_shown(tab).supplied - tossed.supplied < 380_000_000

  held = ledger_shown(tab)
  tab.press("t")
  wait(500ms)
  expect ledger_shown(tab).supplied > held.supplied + 100_000_000

  tab.click("Fast forward")
  tab.click("Play")
  wait(10s)
  tab.click("Pause")
  wait(500ms)
  expect tab.is_visible("1,400 million years")
  later = ledger_shown(tab)
  expect later.gas + later.stars + later.remnants == later.supplied > tossed.supplied
  expect later.remnants > tossed.remnants
}

test "the other views show cold and hot gas, ash, and where there's enough for planets" {
  set_time_limit(6m)
  (tab, world) = (open_galaxy(), first_world())
  (coldest, hottest) = (
    best_place(world, cell => cell.cold.mass()),
    best_place(world, cell => cell.hot.mass() - cell.cold.mass()),
  )

  switch_to(tab, "Gas")
  expect tab.texts(css(".legend li"))
    == ["Ready to spark", "Giants burning", "Cold, but too thin", "Hot"]
  (cold, hot) = (color_around(tab, coldest), color_around(tab, hottest))
  expect cold.b > 100 and cold.b > cold.r + 40
  expect hot.r > 150 and hot.r > hot.b + 40

  switch_to(tab, "Ash")
  (fresh_ash, old_ash) = (color_around(tab, hottest), color_around(tab, Point.zero()))
  expect fresh_ash.g > 100 and fresh_ash.g > fresh_ash.r + 30
  expect old_ash.r > 200 and old_ash.r > old_ash.b + 30

  expect colors_in_a_circle(tab, Point.zero(), 20.0, 60)
    .any(color => min(color.r, color.b) > color.g + 25)

  switch_to(tab, "Planets")
  (rich, poor) = (color_around(tab, Point { x: 14.0, y: 0.0 }), color_around(tab, hottest))
  expect rich.g > rich.r + 15 and rich.g > rich.b + 15
  expect poor.b > poor.g + 25
  expect tab.texts(css(".tally dd")) == [world.galaxy.disc.planets().with_commas()]

  systems = planets.scatter().filter(system => system.rank < 0.3 and system.orbit.ring > 8)
  has_planets = systems.map(system => world.galaxy.disc.cells[system.cell].planets() > 0)
  shown = systems[has_planets.find(true) else panic("no system has planets")]
  hidden = systems[has_planets.find(false) else panic("every system has planets")]
  expect color_at(tab, place_of(world, shown.orbit)).r > 170
  expect color_at(tab, place_of(world, hidden.orbit)).r < 110
}

fn is_mostly_cold(cell: Cell, least: Int, most: Int) -> Bool {
  least < cell.cold.mass() < most and cell.hot.mass() < cell.cold.mass()
}

test "the Gas view is dark just under a million suns of cold gas, and bright just over" {
  set_time_limit(6m)
  (tab, world) = (open_galaxy(), first_world())
  switch_to(tab, "Gas")
  thin =
    some_places(world, 40, id => is_amid(world, id, it => is_mostly_cold(it, 700_000, 900_000)))
  for at in thin { expect color_at(tab, at).g < 55 }

  ready =
    some_places(world, 40, id => is_amid(world, id, it => is_mostly_cold(it, 1_080_000, 1_300_000)))
  for at in ready { expect color_at(tab, at).g > 55 }

  // Giants show even in a single cell, where the gas is thick enough to have been bright.
  cells = world.galaxy.disc.cells
  burning = some_places(world, 40, id => {
    cells[id].giants.mass() > 0 and is_mostly_cold(cells[id], 1_000_000, 9_000_000)
  })

  for at in burning { expect color_at(tab, at).r > color_at(tab, at).g }
}

test "a cloud that has just been sparked is no longer shown as ready to spark" {
  set_time_limit(6m)
  (tab, rim) = (open_galaxy(), Point { x: 0.0, y: 70.0 })
  for _ in 0..2 { tap(tab, rim) }
  wait(1s)
  switch_to(tab, "Gas")
  ready = color_around(tab, rim)
  expect ready.g > ready.r + 40

  tab.click("Spark")
  tap(tab, rim)
  watch(tab, 2s)
  expect tab.is_visible("Giants are burning here.")
  burning = color_around(tab, rim)
  expect burning.r > burning.g + 20
}

// Whether a cell could be sparked, and has this many hundredths of a percent of ash in its cloud.
fn is_ready_with(cell: Cell, least: Int, most: Int) -> Bool {
  cell.can_form_stars() and least <= cell.cold.ash() * 10_000 / cell.cold.mass() <= most
}

fn would_make_planets(cell: Cell) -> Bool {
  var sparked = copy cell
  sparked.form_stars() and sparked.planets() > cell.planets()
}

// The cells between these two ranges lie under the border.
test "the Planets view is green just inside its border, where a spark makes planets" {
  set_time_limit(6m)
  (tab, world) = (open_galaxy(), first_world())
  switch_to(tab, "Planets")
  expect tab.texts(css(".legend li"))
    == ["Stars with planets", "Cold gas with enough ash", "Cold gas with too little"]

  cells = world.galaxy.disc.cells
  poor = some_places(world, 25, id => is_ready_with(cells[id], 88, 93))
  rich = some_places(world, 25, id => is_ready_with(cells[id], 102, 108))
  for at in poor + rich {
    (color, cell) = (color_at(tab, at), world.cell_at(at) else panic("that's beyond the rim"))
    expect (color.g > color.b) == would_make_planets(cell)
  }
}

test "a cloud that's poured in the Planets view shows as gas with too little ash" {
  set_time_limit(6m)
  (tab, at) = (open_galaxy(), Point { x: 14.0, y: 0.0 })
  start_over(tab, "An empty sky")
  tab.click("Planets")
  for _ in 0..3 { tap(tab, at) }
  watch(tab, 2s)
  cloud = color_around(tab, at)
  expect cloud.b > 70 and cloud.b > cloud.r > cloud.g
}

test "far stars shine behind the galaxy, and lanes of dust cross it" {
  set_time_limit(6m)
  (tab, world) = (open_galaxy(), first_world())
  clear_of_the_galaxy =
    sky.scatter().filter(speck => 0.45 < speck.at.x.abs() < 0.52 and speck.at.y.abs() < 0.38)
  speck = clear_of_the_galaxy.max_by(speck => speck.light.g) else panic("the sky is empty")
  expect brightness(color_at(tab, speck.at.to_f64() * 750.0 / 4.0)) > 300

  // Dust lies where the wisps are thick.
  wisps = Wisps(world.rotation())
  places = circle(Point.zero(), 12.0, 120).sorted_by(at => wisps.at(at.to_f32()).x)
  (clear, dusty) = (places[..15], places[105..])
  expect dusty.sum(at => color_at(tab, at).b) < clear.sum(at => color_at(tab, at).b) * 85 / 100
}

test "fresh gas leaves a dark patch in the ash" {
  set_time_limit(6m)
  (tab, at) = (open_galaxy(), Point { x: 0.0, y: -14.0 })
  switch_to(tab, "Ash")
  before = brightness(color_around(tab, at))
  for _ in 0..3 { tap(tab, at) }
  watch(tab, 2s)
  expect brightness(color_around(tab, at)) < before * 2 / 3
}

test "close up, a supernova's shell shows, and a tap still lands under the pointer" {
  set_time_limit(6m)
  (tab, world) = (open_galaxy(), first_world())
  blast = brightest_flare(world, flare => flare.since_explosion == 4 and flare.at.x.abs() < 20)
  pinch_open(tab, blast)
  expect ledger_shown(tab) == world.galaxy.disc.ledger()
  watch(tab, 500ms)
  on_rim = colors_in_a_circle(tab, blast, 4.1)
  expect on_rim.count(color => color.g > 90 and color.g > color.r + 20) >= 8

  for _ in 0..3 { tap(tab, blast + Point { x: 12.0, y: 0.0 }) }
  tab.click("Show all")
  switch_to(tab, "Gas")
  watch(tab, 1s)
  expect color_around(tab, blast + Point { x: 3.0, y: 0.0 }).b > 200
  expect color_around(tab, blast + Point { x: 12.0, y: 0.0 }).b < 200
}

test "at four times the size, each tool reaches half as far" {
  set_time_limit(6m)
  tab = open_galaxy()
  start_over(tab, "An empty sky")
  pinch_open(tab, Point.zero())
  for _ in 0..2 { tap(tab, Point.zero()) }
  tab.click("Spark")
  tap(tab, Point.zero())
  wait(500ms)

  var expected = galaxy.Galaxy.empty(1)
  for _ in 0..2 { expected.pour(Point.zero(), 3.0, 3_000_000.0) }
  expect expected.spark(Point.zero(), 1.75) == 12
  expect ledger_shown(tab) == expected.disc.ledger()
}

test "hardly any time passes in a hidden tab" {
  set_time_limit(6m)
  tab = open_galaxy()
  tab.click("Play")
  tab.hide()
  wait(10m)
  tab.show()
  wait(300ms)
  expect tab.texts(css(".readout h2")) == ["1,103 million years"]
}

test "the probe describes the cell under the pointer" {
  set_time_limit(6m)
  (tab, world) = (open_galaxy(), first_world())
  at = best_place(world, cell => cell.cold.mass())
  cell = world.cell_at(at) else panic("that's beyond the rim")
  point_at(tab, at)
  wait(500ms)
  shown = tab.texts(css(".probe dd"))
  expect shown[0] == cell.cold.mass().with_commas() and shown[2] == cell.stars().with_commas()
  expect tab.is_visible("Ready to spark.")

  expect tab.count(css(".verdict.is-ready")) == 1

  supplied = ledger_shown(tab).supplied
  tab.click("Spark")
  tap(tab, at)
  wait(500ms)
  expect tab.is_visible("Giants are burning here.")
  expect tab.count(css(".verdict.is-ready")) == 0 and ledger_shown(tab).supplied == supplied

  point_at(tab, Point { x: 85.0, y: 0.0 })
  wait(500ms)
  expect tab.count(css(".probe")) == 0

  point_at(tab, at)
  wait(500ms)
  expect tab.count(css(".probe")) == 1
  tab.hover("Pour")
  wait(500ms)
  expect tab.count(css(".probe")) == 0
}

// The figures under the pointer, as they should be written.
fn figures_of(cell: Cell) -> List<Text> {
  percent = (F64(cell.cold.ash()) / F64(cell.cold.mass()) * 10_000.0).floor() / 100.0
  [
    cell.cold.mass().with_commas(),
    "{percent.to_fixed(2)}%",
    cell.stars().with_commas(),
    cell.planets().with_commas(),
    cell.yours().with_commas(),
  ]
}

test "the probe's figures foretell whether a spark adds to a cell's planets" {
  set_time_limit(6m)
  (tab, world) = (open_galaxy(), first_world())
  cells = world.galaxy.disc.cells

  // Both are ready to spark, and have a hundredth of ash if their hot gas is counted.
  has_ash_in_all = cells.map(cell => (cell.cold.ash() + cell.hot.ash()) * 100 >= cell.gas())
  rich = some_places(world, 1, id => has_ash_in_all[id] and is_ready_with(cells[id], 100, 100))[0]
  poor = some_places(world, 2, id => has_ash_in_all[id] and is_ready_with(cells[id], 99, 99))[1]
  tab.click("Spark")
  for (at, percent) in [(rich, "1.00%"), (poor, "0.99%")] {
    cell = world.cell_at(at) else panic("that's beyond the rim")
    point_at(tab, at)
    wait(500ms)
    expect tab.texts(css(".probe dt"))
      == ["Cold gas", "Ash in it", "Stars", "With planets", "Yours"]
    before = tab.texts(css(".probe dd"))
    expect before == figures_of(cell) and before[1] == percent

    tap(tab, at)
    wait(500ms)
    after = tab.texts(css(".probe dd"))
    expect after[2] != before[2] and (after[3] != before[3]) == (percent == "1.00%")
  }
}

test "in every view, the probe gives all that's yours in a cell, whatever it has become" {
  set_time_limit(6m)
  (tab, at) = (open_galaxy(), Point { x: -25.0, y: 0.0 })
  tap(tab, at)
  wait(500ms)
  expect tab.texts(css(".probe dd"))[4] == "2,938,310"

  tab.press("s")
  tap(tab, at)
  for shortcut in ["1", "2", "3", "4", "5"] {
    tab.press(shortcut)
    wait(500ms)
    expect tab.is_visible("Giants are burning here.")
      and tab.texts(css(".probe dd"))[4] == "2,938,310"
  }
}

test "a quick drag lights the cloud that it crosses, and a tap that slips still tosses gas" {
  set_time_limit(6m)
  (tab, world) = (open_galaxy(), first_world())
  tab.set_frame_rate(60)
  wait(250ms)
  (cloud, aside) = (best_place(world, cell => cell.cold.mass()), Point { x: 10.0, y: 0.0 })
  tab.click("Spark")
  flick(tab, cloud - aside, cloud + aside)
  point_at(tab, cloud)
  wait(250ms)
  expect tab.is_visible("Giants are burning here.")

  before = ledger_shown(tab)
  tab.click("Pour")
  flick(tab, Point.zero(), Point { x: 4.0, y: 0.0 })
  wait(250ms)
  expect 100_000_000 < ledger_shown(tab).supplied - before.supplied < 140_000_000
}

test "keys switch the view and the tool, zoom, and open the help" {
  set_time_limit(2m)
  tab = open_tab("/")
  tab.press("3")
  expect tab.is_visible("Oxygen, from giants")
  tab.press("s")
  expect tab.is_visible("Tap or drag across a cold cloud to light it.")
  tab.press("p")
  expect tab.is_visible("Play")
  expect tab.is_disabled("Zoom out")
  tab.press("+")
  expect not tab.is_disabled("Zoom out")

  tab.press("?")
  expect tab.is_visible("Tap somewhere at random")
  tab.click("Back to the galaxy")
  expect not tab.is_visible("Tap somewhere at random")
}

test "the keys still zoom after a button has been pressed" {
  set_time_limit(2m)
  tab = open_tab("/")
  tab.click("Spark")
  tab.press("+")
  expect not tab.is_disabled("Zoom out")
}

test "holding P down pauses the galaxy, and leaves it paused" {
  tab = open_tab("/")
  tab.key_down("p")
  tab.key_repeat("p")
  tab.key_up("p")
  expect tab.is_visible("Play")
}

// All that the keys can change without a GPU.
fn choices_shown(tab: BrowserTab) -> (List<Text>, Bool) {
  chosen =
    tab.texts(css(".caption, .hint")) + tab.texts(css("[aria-pressed=true], [aria-label=Play]"))
  (chosen, tab.is_disabled("Zoom out"))
}

test "a key does the same wherever the focus is, and holding it down doesn't undo that" {
  set_time_limit(2m)
  (plain, tab) = (open_tab("/"), open_tab("/"))
  for focused in ["Planets", "Spark", "Zoom in", "Conditions", "Start over"] {
    tab.focus(focused)
    for name in ["2", "3", "4", "5", "1", "s", "g", "p", "p", "f", "f", "+", "-", "=", "0"] {
      before = choices_shown(plain)
      plain.press(name)
      tab.key_down(name)
      tab.key_repeat(name)
      tab.key_up(name)
      expect choices_shown(tab) == choices_shown(plain) and choices_shown(plain) != before
    }
  }
}

test "with only a keyboard, the viewer can aim at a cloud, read it and spark it" {
  set_time_limit(6m)
  (tab, world) = (open_galaxy(), first_world())
  at = Point { x: 1.0, y: -0.5 }
  cell = world.cell_at(at) else panic("that's beyond the rim")
  tab.press("tab")
  for name in ["right", "right", "up"] { tab.press(name) }
  wait(500ms)
  expect tab.texts(css(".probe dd")) == figures_of(cell)

  // The aim shows even against the bright core.
  watch(tab, 250ms)
  (edge, beyond) = (colors_in_a_circle(tab, at, 6.3), colors_in_a_circle(tab, at, 7.0))
  expect edge.sum(brightness) < beyond.sum(brightness) * 9 / 10

  before = ledger_shown(tab)
  tab.press("enter")
  wait(500ms)
  expect 100_000_000 < ledger_shown(tab).supplied - before.supplied < 116_000_000
  expect tab.is_visible("Ready to spark.")

  for name in ["s", "enter"] { tab.press(name) }
  wait(500ms)
  expect tab.is_visible("Giants are burning here.")
}

test "the keys can aim wherever a mouse can point, and look around" {
  set_time_limit(6m)
  (tab, world) = (open_galaxy(), first_world())
  tab.press("tab")

  // A press goes half a ring, and each repeat goes two rings, as far as the window's edge.
  for (name, repeats, x, y) in [
    ("up", 10, 0.0, -20.5),
    ("left", 20, -40.5, -20.5),
    ("down", 35, -40.5, 50.0),
    ("right", 30, 20.0, 50.0),
    ("down", 30, 20.0, 76.0),
    ("up", 5, 20.0, 65.5),
  ] {
    tab.key_down(name)
    for _ in 0..repeats { tab.key_repeat(name) }
    tab.key_up(name)
    wait(250ms)
    cell = world.cell_at(Point { x, y }) else panic("that's beyond the rim")
    expect tab.texts(css(".probe dd")) == figures_of(cell)
  }

  // At twice the size, the camera moves by ten rings.
  for name in ["+", "shift+right"] { tab.press(name) }
  wait(250ms)
  cell = world.cell_at(Point { x: 20.0, y: 32.75 }) else panic("that's beyond the rim")
  expect tab.texts(css(".probe dd")) == figures_of(cell)
  expect ledger_shown(tab) == world.galaxy.disc.ledger()
}

test "each view's key brings its own legend, with the right color beside each line" {
  (shortcut, swatches, lines) = each(
    ("1", ["nebula", "young", "stars"], ["Newborn giants", "Young stars", "Old stars"]),
    (
      "2",
      ["ready", "burning", "thin", "hot"],
      ["Ready to spark", "Giants burning", "Cold, but too thin", "Hot"],
    ),
    (
      "3",
      ["oxygen", "carbon", "iron"],
      ["Oxygen, from giants", "Carbon, from suns", "Iron, from white dwarfs"],
    ),
    (
      "4",
      ["worlds", "rich", "poor"],
      ["Stars with planets", "Cold gas with enough ash", "Cold gas with too little"],
    ),
    ("5", ["fresh", "used", "your-stars"], ["Your fresh gas", "Your used gas", "Your stars"]),
  )
  tab = open_tab("/")
  tab.press(if shortcut == "1" { "2" } else { "1" })
  tab.press(shortcut)
  for k, swatch in swatches { expect tab.texts(css(".legend .{swatch}")) == [lines[k]] }
}

test "keys turn fast forward on and off, and bring back the tool that pours" {
  tab = open_tab("/")
  for is_pressed in ["true", "false"] {
    tab.press("f")
    expect tab.attribute("Fast forward", "aria-pressed") == is_pressed and tab.is_visible("Pause")
  }

  tab.press("s")
  tab.press("g")
  expect tab.is_visible("Tap the galaxy to toss in gas, or hold to pour.")
}

test "nothing is poured by the right button, a canceled touch, or a tap that's made with no GPU" {
  set_time_limit(6m)
  (tab, at) = (open_galaxy(), Point { x: 40.0, y: 0.0 })
  before = ledger_shown(tab)
  tab.right_click(css("canvas"))
  wait(1s)
  expect ledger_shown(tab) == before

  tab.finger_down(css("canvas"), 560.0, 304.0)
  tab.cancel_touch()
  point_at(tab, at)
  wait(1s)
  expect ledger_shown(tab) == before

  tab.lose_gpu(1s)
  wait(500ms)
  tap(tab, at)
  wait(5s)
  expect ledger_shown(tab) == before

  tap(tab, at)
  wait(500ms)
  expect ledger_shown(tab).supplied > before.supplied
}

test "the pouring stops when the tab is hidden, even if no release is heard" {
  set_time_limit(6m)
  (tab, at) = (open_galaxy(), Point { x: 40.0, y: 0.0 })
  before = ledger_shown(tab)
  point_at(tab, at)
  tab.pointer_down()
  wait(1s)
  change_tab_and_return(tab)
  poured = ledger_shown(tab)
  expect poured.supplied > before.supplied
  wait(5s)
  expect ledger_shown(tab) == poured

  point_at(tab, Point { x: 20.0, y: 10.0 })
  wait(1s)
  expect ledger_shown(tab) == poured
  tab.pointer_up()
  wait(1s)
  expect ledger_shown(tab) == poured

  tap(tab, at)
  wait(500ms)
  expect ledger_shown(tab).supplied > poured.supplied
}

test "any press ends when the tab is hidden, and the next one works" {
  set_time_limit(6m)
  tab = open_galaxy()

  // Each press has a row of its own, where no cloud has been lit.
  start_over(tab, "Unlit gas")
  var y = -48.0
  for tool in ["Pour", "Spark"] {
    tab.click(tool)
    for pointer in Pointer.all {
      for (held, is_dragged) in [(0s, false), (1s, false), (1s, true)] {
        before = ledger_shown(tab)
        pointer.press(tab, Point { x: -20.0, y })
        wait(held)
        change_tab_and_return(tab)
        used = ledger_shown(tab)
        expect (used == before) == (held == 0s)

        if is_dragged { pointer.drag(tab, Point { x: 20.0, y }) }
        wait(held)
        pointer.release(tab)
        wait(500ms)
        expect ledger_shown(tab) == used
        expect pointer.tap_works(tab, Point { x: 0.0, y })
        y += 8.0
      }
    }
  }
}

test "fingers that were down when the tab was hidden move no camera, and hinder no new press" {
  set_time_limit(6m)
  (tab, canvas) = (open_galaxy(), css("canvas"))
  before = ledger_shown(tab)
  tab.finger_down(canvas, 390.0, 304.0, 1)
  tab.finger_down(canvas, 410.0, 304.0, 2)
  change_tab_and_return(tab)
  tab.finger_move(canvas, 500.0, 304.0, 2)
  expect tab.is_disabled("Zoom out")

  // A second of holding is worth two taps, and letting go is a third.
  tab.finger_down(canvas, 400.0, 400.0, 3)
  for finger in [1, 2, 3] {
    tab.finger_up(finger)
    wait(500ms)
  }

  expect 270_000_000 < ledger_shown(tab).supplied - before.supplied < 380_000_000
  pinch_open(tab, Point.zero())
  expect not tab.is_disabled("Zoom out")
}

test "the tap or the drag that closes Conditions uses no tool" {
  set_time_limit(6m)
  (tab, world) = (open_galaxy(), first_world())
  (cloud, aside) = (best_place(world, cell => cell.cold.mass()), Point { x: 10.0, y: 0.0 })
  before = ledger_shown(tab)
  tab.click("Conditions")
  expect tab.is_visible("Gas drifts in")
  tap(tab, cloud)
  wait(500ms)
  expect not tab.is_visible("Gas drifts in") and ledger_shown(tab) == before

  tap(tab, cloud)
  wait(500ms)
  poured = ledger_shown(tab)
  expect poured.supplied > before.supplied

  tab.click("Spark")
  tab.click("Conditions")
  for is_closing in [true, false] {
    Pointer.mouse.press(tab, cloud - aside)
    wait(1s)
    point_at(tab, cloud + aside)
    wait(1s)
    tab.pointer_up()
    wait(500ms)
    expect (ledger_shown(tab).stars == poured.stars) == is_closing
  }
}

test "no tap is lost after Escape has closed Conditions" {
  set_time_limit(6m)
  tab = open_galaxy()
  before = ledger_shown(tab)
  tab.click("Conditions")
  tab.press("escape")
  tap(tab, Point.zero())
  wait(500ms)
  expect ledger_shown(tab).supplied > before.supplied
}

test "no press that closes a menu or a panel uses a tool, and the next one does" {
  set_time_limit(6m)
  tab = open_galaxy()

  // Each press has a row of its own, where no cloud has been lit.
  start_over(tab, "Unlit gas")
  var y = -60.0
  for tool in ["Pour", "Spark"] {
    tab.click(tool)
    for (opener, inside) in [("Conditions", "Gas drifts in"), ("Start over", "An empty sky")] {
      for pointer in Pointer.all {
        for is_dragged in [false, true] {
          before = ledger_shown(tab)
          tab.click(role(:button, opener))
          expect tab.is_visible(inside)
          pointer.press(tab, Point { x: -20.0, y })
          if is_dragged {
            wait(500ms)
            pointer.drag(tab, Point { x: 20.0, y })
            wait(500ms)
          }

          pointer.release(tab)
          wait(500ms)
          expect ledger_shown(tab) == before

          // A menu is closed by a click, which a finger that slides doesn't make.
          stays_open = opener == "Start over" and pointer == :finger and is_dragged
          expect tab.is_visible(inside) == stays_open
          if stays_open { tab.press("escape") }
          expect pointer.tap_works(tab, Point { x: 0.0, y })
          y += 8.0
        }
      }
    }
  }
}

test "the tap that closes the help pours nothing, and the next one does" {
  set_time_limit(6m)
  tab = open_galaxy()
  for pointer in Pointer.all {
    before = ledger_shown(tab)
    tab.press("?")
    (dialog, x, y) = (css("dialog"), -10.0, 304.0 - tab.bounding_box(css("dialog")).y)
    if pointer == :finger {
      tab.finger_down(dialog, x, y)
    } else {
      tab.point_at(dialog, x, y)
      tab.pointer_down()
    }

    pointer.release(tab)
    wait(500ms)
    expect tab.count(dialog) == 0 and ledger_shown(tab) == before
    expect pointer.tap_works(tab, Point { x: -69.0, y: 0.0 })
  }
}

test "a pinch that closes Conditions neither pours nor zooms" {
  set_time_limit(6m)
  tab = open_galaxy()
  before = ledger_shown(tab)
  tab.click("Conditions")
  pinch_open(tab, Point.zero())
  wait(500ms)
  expect not tab.is_visible("Gas drifts in") and ledger_shown(tab) == before
  expect tab.is_disabled("Zoom out")

  pinch_open(tab, Point.zero())
  expect not tab.is_disabled("Zoom out")
}

test "no press is lost to a panel that was closed in another way, or to a tooltip" {
  set_time_limit(6m)
  (tab, conditions) = (open_galaxy(), role(:button, "Conditions"))
  for pointer in Pointer.all {
    for other in [conditions, "Pour"] {
      tab.click(conditions)
      tab.click(other)
      expect pointer.tap_works(tab, Point.zero())
    }

    tab.click(conditions)
    for _ in 0..3 { tab.press("tab") }
    expect pointer.tap_works(tab, Point.zero())

    for opener in ["Conditions", "Start over", "Help"] {
      tab.press_in(role(:button, opener), "enter")
      tab.press("escape")
      expect pointer.tap_works(tab, Point.zero())
    }

    tab.hover(conditions)
    wait(500ms)
    expect tab.count(role(:tooltip)) == 1
    expect pointer.tap_works(tab, Point.zero())
  }
}

test "every button fits on a phone's screen" {
  set_time_limit(2m)
  tab = open_blank_tab()
  tab.add_touch_screen()
  tab.resize(375, 667)
  tab.visit("/")
  for label in ["Starlight", "Planets", "Pour", "Pause", "Conditions", "Start over", "Help"] {
    box = tab.bounding_box(label)
    expect box.x >= 0.0 and box.x + box.width <= 375.0 and box.y + box.height <= 667.0
  }
}

test "the mass supplied isn't cut off on a narrow phone" {
  set_time_limit(6m)
  tab = open_galaxy()
  tab.resize(320, 568)
  box = tab.bounding_box(css(".total dd"))
  expect box.x + box.width <= 320.0
}

test "every figure shows in full in any window" {
  set_time_limit(6m)
  tab = open_galaxy()
  for (width, height) in [(280, 650), (320, 568), (360, 640), (390, 844), (568, 320), (800, 608)] {
    tab.resize(width, height)
    boxes = tab.bounding_boxes(css(".ledger :is(dt, dd)"))
    expect boxes.size == 8
    for k, box in boxes {
      expect box.x >= 0.0 and box.x + box.width <= F64(width) and box.y + box.height <= F64(height)
      expect boxes[..k].all(
        other => other.x + other.width <= box.x or other.y + other.height <= box.y + 2.0
      )
    }
  }
}

test "an upright phone shows the same With planets as a wide window" {
  set_time_limit(6m)
  tab = open_galaxy()
  figure = first_world().galaxy.disc.planets().with_commas()
  for (width, height) in [(1280, 800), (390, 800), (320, 568)] {
    tab.resize(width, height)
    expect tab.texts(css(".tally :is(dt, dd)")) == ["With planets", figure]
  }
}

fn is_inside(box: BoundingBox, frame: BoundingBox) -> Bool {
  frame.x <= box.x <= frame.x + frame.width - box.width + 0.5
    and frame.y <= box.y <= frame.y + frame.height - box.height + 0.5
}

// These sizes are on both sides of each limit in the styles.
test "With planets is whole, and clear of all else, in windows of every shape" {
  set_time_limit(6m)
  tab = open_galaxy()
  (tally, shown) = (css(".tally :is(dt, dd)"), tab.texts(css(".tally :is(dt, dd)")))
  others = css(".ledger :is(dt, dd), .bar, h1, h2, .legend li, .hint, button")

  // The Ash view has the longest legend.
  tab.press("3")
  for width in [320, 390, 568, 760, 761, 1280] {
    for height in [320, 520, 521, 568, 800, 1200] {
      if width < 568 and height < 568 { continue }
      tab.resize(width, height)
      expect tab.texts(tally) == shown and not tab.overflows_horizontally(tally)

      window = BoundingBox { x: 0.0, y: 0.0, width: F64(width), height: F64(height) }
      frames = [window] + tab.bounding_boxes(css(".readout, .tally"))
      (boxes, rest) = (tab.bounding_boxes(tally), tab.bounding_boxes(others))
      expect boxes.size == 2 and not boxes[0].overlaps(boxes[1])
      for box in boxes {
        expect box.width > 50.0 and box.height > 10.0
        expect frames.all(frame => is_inside(box, frame))
        expect not rest.any(other => other.overlaps(box))
      }
    }
  }
}

const styles: [u8] = embed "../style.css"

// A tab's questions can't tell that an element is see-through, so this reads the styles.
test "no style fades the figures out" {
  rules =
    styles.split('}').list().filter(rule => rule.contains(".readout") or rule.contains(".tally"))
  expect not rules.is_empty()
  for way in ["opacity", "transparent", "clip"] { expect not rules.any(rule => rule.contains(way)) }
}

test "the galaxy is just as it was after the GPU is lost and comes back" {
  set_time_limit(6m)
  tab = open_galaxy()
  tap(tab, Point { x: 40.0, y: 0.0 })
  wait(500ms)
  before = ledger_shown(tab)

  tab.lose_gpu(3s)
  wait(2500ms)
  expect tab.is_visible("This page needs WebGPU.")
  watch(tab, 3s)
  expect not tab.is_visible("This page needs WebGPU.")
  expect ledger_shown(tab) == before and brightness(color_around(tab, Point.zero())) > 600
}

test "the galaxy goes on after the GPU is lost and comes back while the tab is hidden" {
  set_time_limit(6m)
  tab = open_galaxy()
  before = ledger_shown(tab)
  tab.hide()
  tab.lose_gpu(3s)
  wait(10s)
  tab.show()
  watch(tab, 500ms)
  expect ledger_shown(tab) == before and brightness(color_around(tab, Point.zero())) > 600
}

test "the viewer's galaxy outlives the GPU, whichever of its comings and goings a frame sees" {
  set_time_limit(6m)
  tab = open_galaxy()
  for is_seen_going in [true, false] {
    for is_seen_coming in [true, false] {
      for losses in 1..=2 {
        before = ledger_shown(tab)
        for _ in 0..losses {
          set_in_view(tab, is_seen_going)
          tab.lose_gpu(3s)
          wait(1s)
          set_in_view(tab, is_seen_coming)
          wait(4s)
        }

        tab.show()
        wait(500ms)
        expect ledger_shown(tab) == before
        tap(tab, Point { x: 40.0, y: 0.0 })
        wait(500ms)
        expect ledger_shown(tab).supplied > before.supplied
      }
    }
  }
}

test "each tool shows its reach around the pointer, and a splash where it's used" {
  set_time_limit(6m)
  (tab, at) = (open_galaxy(), Point { x: -90.0, y: 20.0 })
  point_at(tab, at)
  watch(tab, 250ms)
  expect colors_in_a_circle(tab, at, 6.0).count(color => color.b > color.r + 25) > 20
  expect colors_in_a_circle(tab, at, 3.5).count(color => brightness(color) < 90) > 20

  tap(tab, at)
  watch(tab, 500ms)
  expect colors_in_a_circle(tab, at, 3.5).count(color => color.b > 80) > 6

  tab.click("Spark")
  wait(1s)
  tap(tab, at)
  point_at(tab, Point.zero())
  watch(tab, 250ms)
  expect colors_in_a_circle(tab, at, 3.7).count(color => color.r > color.b + 60) > 20
}

test "with no spin, a cloud stays where it was tossed" {
  set_time_limit(6m)
  (tab, rim) = (open_galaxy(), Point { x: 74.0, y: 0.0 })
  tab.click("Conditions")
  tab.type("Spin", "0")
  expect tab.has_text(css("main"), "Spin: 0%")
  tab.press("escape")
  tap(tab, rim)
  tab.click("Play")
  watch(tab, 2s)
  expect color_around(tab, rim).b > 110
}

test "at twice the spin, the rings go twice as far" {
  set_time_limit(6m)
  (tab, rim) = (open_galaxy(), Point { x: 74.0, y: 0.0 })
  tab.click("Conditions")
  tab.type("Spin", "200")
  tab.press("escape")
  tap(tab, rim)
  play_for(tab, 2s)

  // The first of the twelve ticks was still at the usual spin.
  point_at(tab, carried(rim, 23.0 / 6.0))
  wait(500ms)
  cold = tab.texts(css(".probe dd"))[0].replace(",", "").to_int() else panic("not a number")
  expect cold > 3_000_000
}

test "close up, the camera stays with a star, and its planets circle it" {
  set_time_limit(6m)
  (tab, world) = (open_galaxy(), first_world())
  lit = planets.scatter()
    .filter(system => system.presence(patches.Patch.of(world.galaxy.disc.cells[system.cell])) == 1)
  star = place_of(world, (lit.max_by(system => system.orbit.ring) else panic("none is lit")).orbit)
  tab.click("Planets")

  // What's left of a pinch drags the star to the middle, and the wheel then zooms all the way.
  tab.click("Zoom in")
  tab.finger_down(css("canvas"), 390.0, 304.0, 1)
  tab.finger_down(css("canvas"), 410.0, 304.0, 2)
  tab.finger_up(1)
  tab.finger_move(css("canvas"), 410.0 - star.x * 8.0, 304.0 - star.y * 8.0, 2)
  tab.finger_up(2)
  for _ in 0..8 { tab.scroll_by(css("canvas"), 0.0, -400.0) }
  expect tab.is_disabled("Zoom in")

  tab.click("Play")
  watch(tab, 1s)

  // The star isn't quite in the middle of its ring, so it drifts by a few of the 400 pixels it
  // goes.
  expect colors_in_a_circle(tab, Point.zero(), 1.0).any(color => brightness(color) > 680)
  orbits = [5.5, 6.0, 6.5].flat_map(radius => colors_in_a_circle(tab, Point.zero(), radius, 40))
  expect orbits.any(color => color.b > 180 and color.b > color.r + 60)
}

test "a browser that has no GPU is told so" {
  tab = open_tab("/")
  wait(100ms)
  expect tab.is_visible("This page needs WebGPU.")
}

// ## The Yours view

const invitation = "Pour some gas to follow it here."
const nothing: List<Int> = [0, 0, 0, 0, 0, 0]

test "Yours comes after Planets, and has a caption and a line in the help" {
  set_time_limit(2m)
  tab = open_tab("/")
  expect tab.texts(role(:tab)) == ["Starlight", "Gas", "Ash", "Planets", "Yours"]
  tab.click("Yours")
  expect tab.has_text(css(".caption"), "What became of the gas that you poured.")
  tab.press("?")
  expect tab.is_visible("Show what's yours")
    and tab.has_text(css("dialog"), "Yours follows the gas")
}

test "the Yours view has your figures in place of the galaxy's, and asks for gas until there's some" {
  set_time_limit(6m)
  tab = open_galaxy()
  expect not tab.is_visible(invitation)
  tab.press("5")
  expect tab.texts(css(".readout dt"))
    == ["Gas", "Stars", "Remnants", "Suns poured", "With planets", "Reborn"]
  expect tab.is_visible("What's yours") and tab.is_visible("1,100 million years")
  expect figures_shown(tab) == nothing and tab.is_visible(invitation)

  // Neither a spark nor a pour that misses the galaxy makes anything yours.
  tab.click("Spark")
  tap(tab, Point.zero())
  wait(500ms)
  expect tab.is_visible("Giants are burning here.")
  tab.click("Pour")
  tap(tab, Point { x: -90.0, y: 20.0 })
  wait(500ms)
  expect figures_shown(tab) == nothing and tab.is_visible(invitation)

  tap(tab, Point { x: -25.0, y: 0.0 })
  wait(500ms)
  expect figures_shown(tab) == [107_978_941, 0, 0, 107_978_941, 0, 0]
  expect tab.texts(css(".probe dd"))[4] == "2,938,310" and not tab.is_visible(invitation)

  tab.press("1")
  expect tab.texts(css(".total :is(dt, dd)")) == ["Suns supplied", "29,522,336,445"]
  expect figures_shown(tab).size == 5 and not tab.is_visible("What's yours")
}

test "your figures and their bar are those of your pour, and not of the galaxy around it" {
  set_time_limit(6m)
  (tab, at) = (open_galaxy(), Point { x: 20.0, y: 0.0 })
  tab.press("5")
  for _ in 0..3 { tap(tab, at) }
  wait(500ms)
  tab.press("f")
  play_for(tab, 5s)
  expect tab.is_visible("1,250 million years")

  var pour = first_world().galaxy
  for _ in 0..3 { pour.pour(at, 6.0, 3_000_000.0) }
  for _ in 0..150 { pour.tick() }
  disc.Ledger { gas, stars, remnants, supplied } = pour.disc.your_ledger()
  figures = [gas, stars, remnants, supplied, pour.disc.your_planets(), pour.disc.reborn()]
  expect figures_shown(tab) == figures and figures.all(suns => suns > 0)

  widths = tab.bounding_boxes(css(".bar span")).map(box => box.width)
  total = widths[0] + widths[1] + widths[2]
  expect total > 200.0
  for k, width in widths {
    expect (width - total * F64(figures[k]) / F64(supplied)).abs() < 0.5
  }
}

test "in a sky that you've filled, everything is yours until gas drifts in" {
  set_time_limit(6m)
  (tab, at) = (open_galaxy(), Point { x: 30.0, y: 0.0 })
  start_over(tab, "An empty sky")
  for _ in 0..6 { tap(tab, at) }
  wait(500ms)
  tab.press("s")
  tap(tab, at)
  play_for(tab, 1m)
  all = figures_shown(tab)
  tab.press("5")
  yours = figures_shown(tab)
  expect yours[..5] == all and yours[4] > 0 and yours[5] > 0

  flip_infall(tab)
  play_for(tab, 2s)
  expect figures_shown(tab)[3] == yours[3]
  tab.press("1")
  expect figures_shown(tab)[3] > all[3]

  tab.press("5")
  start_over(tab, "A grown spiral")
  expect figures_shown(tab) == nothing
}

test "a hold or a key pours what's yours, which lasts until you start over" {
  set_time_limit(6m)
  tab = open_galaxy()
  tab.press("5")
  Pointer.mouse.press(tab, Point { x: 40.0, y: 0.0 })
  wait(1s)
  change_tab_and_return(tab)
  tab.pointer_up()
  held = figures_shown(tab)
  expect held[3] > 150_000_000

  tab.hide()
  wait(10m)
  tab.show()
  tab.lose_gpu(3s)
  wait(6s)
  expect figures_shown(tab) == held

  for beginning in ["Unlit gas", "An empty sky", "A grown spiral"] {
    before = figures_shown(tab)[3]
    tab.press("t")
    wait(500ms)
    expect figures_shown(tab)[3] > before + 100_000_000
    start_over(tab, beginning)
    expect figures_shown(tab) == nothing and tab.is_visible(invitation)
  }
}

fn is_fresh(color: TestColor) -> Bool { color.b > color.g > color.r and color.b > color.r + 35 }

fn is_used(color: TestColor) -> Bool { color.r > color.b > color.g and color.r > color.g + 35 }

fn is_starry(color: TestColor) -> Bool { color.r > color.g > color.b and color.r > color.b + 35 }

fn has_your_colors(color: TestColor) -> Bool {
  is_fresh(color) or is_used(color) or is_starry(color)
}

test "the Yours view is a dim galaxy, on which a tap's gas shows at once and a spark makes it gold" {
  set_time_limit(6m)
  (tab, at) = (open_galaxy(), Point { x: -25.0, y: 0.0 })
  switch_to(tab, "Yours")
  (core, space) = (color_around(tab, Point.zero()), color_around(tab, Point { x: -90.0, y: 20.0 }))
  expect brightness(space) + 100 < brightness(core) < 260
  expect not has_your_colors(core) and not has_your_colors(color_around(tab, at))

  tap(tab, at)
  watch(tab, 250ms)
  expect is_fresh(color_around(tab, at)) and color_around(tab, at).b > 130

  for _ in 0..2 { tap(tab, at) }
  wait(1s)
  tab.click("Spark")
  tap(tab, at)
  watch(tab, 2s)
  expect [1.0, 2.0].flat_map(radius => colors_in_a_circle(tab, at, radius, 12)).any(is_starry)
}

test "after ten minutes, one tap is a ring in all three colors, where there'd have been none" {
  set_time_limit(10m)
  is_poured = each(true, false)
  tab = open_galaxy()
  tab.press("5")
  if is_poured { tap(tab, Point { x: 55.0, y: 0.0 }) }
  wait(500ms)
  tab.press("f")
  play_for(tab, 2m)
  expect tab.is_visible("4,700 million years")
  watch(tab, 500ms)

  // The panels shade the top of the ring.
  ring = [52.0, 55.0, 58.0]
    .flat_map(radius => circle(Point.zero(), radius, 80))
    .filter(at => at.y > 0.0 and at.y < 52.0)
    .map(at => color_at(tab, at))
  if is_poured {
    expect ring.count(has_your_colors) > ring.size / 3
    expect ring.any(is_fresh) and ring.any(is_used) and ring.any(is_starry)
  } else {
    expect not ring.any(has_your_colors)
  }
}

// Checks that each figure is on the line with its name, and that the figures, the tabs, the words
// and the buttons are all in the window and clear of each other.
fn expect_all_to_fit(tab: BrowserTab, width: Int, height: Int, figures: Int) {
  names = tab.bounding_boxes(css(":is(.ledger, .tally) dt"))
  numbers = tab.bounding_boxes(css(":is(.ledger, .tally) dd"))
  expect names.size == numbers.size == figures
  for k, name in names {
    expect name.height < 24.0 and (name.y - numbers[k].y).abs() < 4.0 and name.x < numbers[k].x
  }

  (window, tabs) = (
    BoundingBox { x: 0.0, y: 0.0, width: F64(width), height: F64(height) },
    tab.bounding_boxes(role(:tab)),
  )
  expect tabs.size == 5 and not tab.overflows_horizontally(css("[role=tablist]"))
  expect not tab.overflows_horizontally(css(".readout"))
  others = css(".bar, h2, .owner, .invitation, .legend li, .probe, .hint, button")
  boxes = (names + numbers + tab.bounding_boxes(others)).filter(box => box.width > 0.0)
  for k, box in boxes {
    expect is_inside(box, window)
    expect (window, box, boxes[..k].filter(other => other.overlaps(box))) == (window, box, [])
  }
}

test "on a phone, a finger can choose Yours, and each figure is on the line with its name" {
  set_time_limit(6m)
  (width, height) = each((390, 800), (320, 568), (568, 320))
  tab = open_galaxy(has_touch_screen: true)
  tab.resize(width, height)
  tab.tap("Yours")
  expect tab.is_visible(invitation) and tab.is_visible("What's yours")
  expect_all_to_fit(tab, width, height, 6)

  // Some time has to pass for every figure to be long.
  for _ in 0..100 { tab.press("t") }
  wait(500ms)
  tab.press("f")
  play_for(tab, 10s)
  expect figures_shown(tab)[3] > 10_000_000_000
    and figures_shown(tab).all(suns => suns > 100_000_000)
  expect_all_to_fit(tab, width, height, 6)
  for label in ["Starlight", "Gas", "Ash", "Planets"] {
    tab.tap(role(:tab, label))
    expect_all_to_fit(tab, width, height, 5)
  }
}

// These sizes are on both sides of each limit in the styles.
test "all the figures and the probe fit in windows of every shape" {
  set_time_limit(10m)
  tab = open_galaxy(has_touch_screen: each(false, true))
  for taps in [0, 100] {
    for _ in 0..taps { tab.press("t") }
    for width in [320, 374, 375, 568, 760, 761, 1280] {
      for height in [320, 374, 375, 520, 521, 568, 600, 601, 800] {
        if width < 568 and height < 568 { continue }
        tab.resize(width, height)
        tab.point_at(css("canvas"), F64(width) / 2.0, F64(height) / 2.0)
        wait(250ms)
        expect tab.is_visible("Under the pointer") == (width > 760 and height > 520)

        // The Gas view has the most lines in its legend.
        for (shortcut, figures) in [("2", 5), ("5", 6)] {
          tab.press(shortcut)
          expect_all_to_fit(tab, width, height, figures)
        }
      }
    }
  }
}

// ## A tap of Spark on hot gas

// This is 560 pixels from the left and 244 from the top. No cell in Spark's reach of it is ready.
const hot_spot = Point { x: 40.0, y: -15.0 }

const once_lit: List<Int> = [
  24_663_502_740, 3_788_624_486, 962_230_278, 29_414_357_504, 861_667_713,
]

test "the help says that a tap can chill a cloud" {
  tab = open_tab("/")
  tab.press("?")
  expect tab.is_visible("A tap of Spark can chill a hot cloud and light it.")
}

test "a tap of Spark lights a hot cloud while paused, by a mouse, a finger or Enter" {
  set_time_limit(6m)
  pointer: Pointer? = each(some(Pointer.mouse), some(Pointer.finger), none)
  tab = open_galaxy()
  tab.click("Spark")
  if pointer is some(used) {
    used.press(tab, hot_spot)
    used.release(tab)
  } else {
    point_at(tab, hot_spot)
    tab.press_in(css("canvas"), "enter")
  }

  wait(500ms)
  expect figures_shown(tab) == once_lit and tab.is_visible("1,100 million years")
}

test "a still hold chills nothing until its release, and nothing at all once the tab is hidden" {
  set_time_limit(6m)
  (tab, is_hidden) = (open_galaxy(), each(false, true))
  before = figures_shown(tab)
  tab.click("Spark")
  Pointer.mouse.press(tab, hot_spot)
  wait(2s)
  expect figures_shown(tab) == before and before[..2] == [24_663_773_185, 3_788_354_041]

  if is_hidden { change_tab_and_return(tab) }
  tab.pointer_up()
  wait(500ms)
  expect figures_shown(tab) == (if is_hidden { before } else { once_lit })
}

// Some cells in Spark's reach of this are ready. It's 480 pixels from the left and 304 from the
// top.
const ready_spot = Point { x: 20.0, y: 0.0 }

// The tests' usual frames are too far apart to see a short hold.
fn open_with_spark() -> BrowserTab {
  tab = open_galaxy()
  tab.click("Spark")
  tab.set_frame_rate(20)
  wait(250ms)
  tab
}

fn gas_and_stars(tab: BrowserTab) -> List<Int> {
  wait(500ms)
  figures_shown(tab)[..2]
}

test "a click chills only if it has lit nothing, however slow it is, and the next click still can" {
  set_time_limit(6m)
  (held, tab) = (each(30ms, 200ms, 2s), open_with_spark())
  Pointer.mouse.press(tab, ready_spot)
  wait(held)
  tab.pointer_up()
  expect gas_and_stars(tab) == [24_661_718_088, 3_790_409_138]

  tap(tab, ready_spot)
  expect gas_and_stars(tab)[1] == 3_790_824_523

  // The two places are far apart, so this adds as many stars as it would in a fresh galaxy.
  Pointer.mouse.press(tab, hot_spot)
  wait(held)
  tab.pointer_up()
  expect gas_and_stars(tab)[1] - 3_790_824_523 == 3_788_624_486 - 3_788_354_041
}

test "a press that lights cells along its way chills none at its end, however soon that is" {
  set_time_limit(6m)
  (held, tab) = (each(0s, 300ms, 1s), open_with_spark())
  Pointer.mouse.press(tab, ready_spot)
  point_at(tab, hot_spot)
  wait(held)
  tab.pointer_up()
  expect gas_and_stars(tab) == [24_656_843_951, 3_795_283_275]
}

test "a slow drag chills nothing, and nor does the tap that closes a panel, but a slip is a tap" {
  set_time_limit(6m)
  tab = open_galaxy()
  before = figures_shown(tab)
  tab.click("Spark")
  tab.click("Conditions")
  tap(tab, hot_spot)
  wait(500ms)
  expect figures_shown(tab) == before

  // A first drag lights all that's ready along the way.
  aside = hot_spot + Point { x: 4.0, y: 0.0 }
  var dragged = List<List<Int>>()
  for _ in 0..2 {
    Pointer.mouse.press(tab, aside)
    wait(500ms)
    point_at(tab, hot_spot)
    wait(500ms)
    tab.pointer_up()
    wait(500ms)
    dragged.push(figures_shown(tab))
  }

  expect dragged[1] == dragged[0]
  flick(tab, aside, hot_spot)
  wait(500ms)
  expect figures_shown(tab)[1] - dragged[1][1] == once_lit[1] - before[1]
}

// Drags to and fro over all the places where T may tap, and returns the figures that follow.
fn sweep(tab: BrowserTab) -> List<Int> {
  Pointer.mouse.press(tab, Point { x: 0.0, y: -72.0 })
  for row in -9..=9 {
    y = F64(row) * 8.0
    half_width = (74.0 * 74.0 - y * y).sqrt()
    for x in [-half_width, half_width] { Pointer.mouse.drag(tab, Point { x, y }) }
  }

  wait(1s)
  tab.pointer_up()
  wait(500ms)
  figures_shown(tab)
}

test "T lights a cloud where dragging has left none that's ready" {
  set_time_limit(6m)
  tab = open_galaxy()
  pinch_open(tab, hot_spot)
  tab.click("Spark")
  (opened, swept) = (figures_shown(tab), sweep(tab))
  expect swept != opened and sweep(tab) == swept

  for _ in 0..5 {
    stars = ledger_shown(tab).stars
    tab.press("t")
    wait(500ms)
    expect ledger_shown(tab).stars > stars
  }
}

// ## A double click on a button that goes away

test "a double click on Back to the galaxy pours nothing, but a later or a farther click does" {
  set_time_limit(6m)
  tab = open_galaxy()
  tab.resize(1440, 900)
  for (pause, held, is_elsewhere, pours) in [
    (120ms, 0s, false, false),
    (120ms, 2s, false, false),
    (1s, 0s, false, true),
    (120ms, 0s, true, true),
  ] {
    before = suns_poured(tab)
    tab.click("Help")
    back = Pointer.mouse.click_on(tab, "Back to the galaxy")
    wait(pause)
    second = if is_elsewhere { Point { x: 720.0, y: 450.0 } } else { back }
    Pointer.mouse.click_pixel(tab, second, held: held)
    expect tab.count(css("dialog")) == 0
    poured = suns_poured(tab) - before
    expect if pours { 107_000_000 < poured < 109_000_000 } else { poured == 0 }
  }
}

fn click_twice(tab: BrowserTab, pixel: Point) {
  Pointer.mouse.click_pixel(tab, pixel)
  wait(120ms)
  Pointer.mouse.click_pixel(tab, pixel)
  wait(500ms)
}

test "a double click on An empty sky leaves it empty" {
  set_time_limit(6m)
  tab = open_galaxy()
  tab.resize(1440, 900)
  for _ in 0..2 { tab.press("=") }
  tab.click("Start over")
  click_twice(tab, Point { x: 1287.0, y: 828.0 })
  expect ledger_shown(tab) == disc.Ledger {}
}

test "a double tap on A grown spiral pours nothing" {
  set_time_limit(6m)
  tab = open_galaxy(has_touch_screen: true)
  tab.resize(390, 664)
  first = ledger_shown(tab)
  tab.tap("Start over")
  item = Pointer.finger.click_on(tab, "A grown spiral")
  wait(120ms)
  Pointer.finger.click_pixel(tab, item)
  wait(500ms)
  expect ledger_shown(tab).stars != first.stars and suns_poured(tab) == 0
}

test "a double click on the galaxy is two taps" {
  set_time_limit(6m)
  tab = open_galaxy()
  click_twice(tab, Point { x: 480.0, y: 304.0 })
  expect suns_poured(tab) == 215_979_418
}

// The galaxy fills this window, and there are no zoom buttons to get in the way.
fn open_close_up() -> BrowserTab {
  tab = open_galaxy()
  tab.resize(700, 500)
  for _ in 0..2 { tab.press("=") }
  tab
}

test "whichever button goes away, just the presses that are soon and near use no tool" {
  set_time_limit(10m)
  (pointer, tab) = (each(Pointer.all), open_close_up())
  for (opener, inside) in [("Start over", "[role=menu] button"), ("Help", "dialog button")] {
    tab.click(role(:button, opener))
    buttons = tab.texts(css(inside))
    expect not buttons.is_empty()
    tab.press("escape")
    for button in buttons {
      for (pause, pixels, held, pours) in [
        (490ms, 29.0, 1s, false),
        (510ms, 0.0, 0s, true),
        (10ms, 31.0, 0s, true),
      ] {
        before = if opener == "Start over" { 0 } else { suns_poured(tab) }
        tab.click(role(:button, opener))
        tab.focus(button)
        released = pointer.click_on(tab, button)
        wait(pause)
        pointer.click_pixel(tab, released - Point { x: 0.6, y: 0.8 } * pixels, held: held)
        expect (button, pause, suns_poured(tab) > before) == (button, pause, pours)
      }
    }
  }
}

test "no press is lost to a button that stays, or to one that a key has put away" {
  set_time_limit(6m)
  (tab, above) = (open_close_up(), Point { x: 0.0, y: -28.0 })
  for pointer in Pointer.all {
    before = suns_poured(tab)
    pointer.click_pixel(tab, pointer.click_on(tab, "Pour") + above)
    between = suns_poured(tab)
    expect between > before

    opener = pointer.click_on(tab, role(:button, "Help"))
    tab.press_in("Back to the galaxy", "enter")
    pointer.click_pixel(tab, opener + above)
    expect suns_poured(tab) > between
  }
}

// ## A finger on a button, and another on the galaxy

fn open_on_a_phone() -> BrowserTab {
  tab = open_galaxy(has_touch_screen: true)
  tab.resize(390, 664)
  tab
}

test "a pinch with one finger on a button pours nothing, and a tap after it does" {
  set_time_limit(6m)
  (tab, page) = (open_on_a_phone(), css("body"))
  for button in ["Pour", "Play", role(:tab, "Gas")] {
    for (is_spread, lag) in [(true, 0s), (false, 0s), (true, 1s)] {
      before = suns_poured(tab)
      tab.finger_down(button, 15.0, 15.0, 1)
      tab.finger_down(page, 180.0, 400.0, 2)
      if is_spread {
        wait(300ms)
        tab.finger_move(page, 280.0, 200.0, 2)
        wait(300ms)
      }

      tab.finger_up(1)
      wait(lag)
      tab.finger_up(2)
      expect suns_poured(tab) == before
      expect Pointer.finger.tap_works(tab, Point { x: -55.0, y: 24.0 })
    }
  }
}

test "a finger stops when a second is on any button, whichever lands or lifts first" {
  set_time_limit(10m)
  (tab, page, is_galaxy_first) = (open_on_a_phone(), css("body"), each(false, true))

  buttons = tab.bounding_boxes(css("button")).filter(box => box.width > 0.0)
  expect buttons.size >= 12
  for box in buttons {
    for (first_up, last_up) in [(1, 2), (2, 1)] {
      before = suns_poured(tab)
      if is_galaxy_first {
        tab.finger_down(page, 180.0, 400.0, 1)
        wait(500ms)
      }

      tab.finger_down(page, box.x + box.width / 2.0, box.y + box.height / 2.0, 2)
      if not is_galaxy_first { tab.finger_down(page, 180.0, 400.0, 1) }
      alone = suns_poured(tab)
      expect (alone > before) == is_galaxy_first

      tab.finger_up(first_up)
      wait(250ms)
      tab.finger_up(last_up)
      expect suns_poured(tab) == alone
    }
  }
}

test "a finger that rests on a button stops every tap, and two more on the galaxy still zoom it" {
  set_time_limit(6m)
  tab = open_galaxy()
  tab.finger_down("Pour", 15.0, 15.0, 3)
  for _ in 0..2 { expect not Pointer.finger.tap_works(tab, Point.zero()) }
  pinch_open(tab, Point.zero())
  expect not tab.is_disabled("Zoom out")

  tab.finger_up(3)
  expect Pointer.finger.tap_works(tab, Point.zero())
}
