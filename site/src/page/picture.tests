// What the GPU draws in each view.
import test_tabs { TestColor, css, wait }
import ../cell { Cell }
import ../planets
import ../rings { Point }
import ../sky
import ../wisps { Wisps }
import ./landmarks {
  best_place, brightest_flare, brightest_star, carried, circle, first_world, is_amid, is_ready_with,
  place_of, some_places,
}
import ./viewer {
  brightness, color_around, color_at, colors_in_a_circle, mouse, open_galaxy, pixel_of, play_for,
  start_over, switch_to, watch,
}

with test_tabs

fn is_mostly_cold(cell: Cell, least: Int, most: Int) -> Bool {
  least < cell.cold.mass() < most and cell.hot.mass() < cell.cold.mass()
}

fn would_make_planets(cell: Cell) -> Bool {
  var sparked = copy cell
  sparked.form_stars() and sparked.planets() > cell.planets()
}

fn is_fresh(color: TestColor) -> Bool { color.b > color.g > color.r and color.b > color.r + 35 }

fn is_used(color: TestColor) -> Bool { color.r > color.b > color.g and color.r > color.g + 35 }

fn is_starry(color: TestColor) -> Bool { color.r > color.g > color.b and color.r > color.b + 35 }

fn has_your_colors(color: TestColor) -> Bool {
  is_fresh(color) or is_used(color) or is_starry(color)
}

// ## Starlight and the tools

test "the first screen has a golden core, blue arms, nebulas, explosions and single stars" {
  set_time_limit(6m)
  (tab, world) = (open_galaxy(), first_world())
  core = color_around(tab, Point { x: 3.0, y: 0.0 })
  expect brightness(core) > 600 and core.r > core.g > core.b
  expect brightness(color_around(tab, Point { x: -90.0, y: -70.0 })) < 90

  arm = color_around(tab, best_place(world, cell => cell.young.mass() - 9 * cell.giants.mass()))
  expect arm.b > 140 and arm.b > arm.r + 40
  expect brightness(color_around(tab, best_place(world, cell => -cell.stars()))) < 130

  glowing = brightest_flare(world, flare => flare.since_birth > 3 and flare.since_explosion < -1)
  nebula = color_around(tab, glowing)
  expect nebula.r > 170 and nebula.r > nebula.g + 25

  flash = color_at(tab, brightest_flare(world, flare => 0.5 < flare.since_explosion < 1.5))
  expect brightness(flash) > 720

  elder = brightest_star(world, :elder)
  expect color_at(tab, elder).r > color_around(tab, elder + Point { x: 1.2, y: 0.0 }).r + 50
}

test "far stars shine behind the galaxy, and lanes of dust cross it" {
  set_time_limit(6m)
  (tab, world) = (open_galaxy(), first_world())
  clear_of_the_galaxy =
    sky.scatter().filter(speck => 0.45 < speck.at.x.abs() < 0.52 and speck.at.y.abs() < 0.38)
  speck = clear_of_the_galaxy.max_by(speck => speck.light.g) else panic("the sky is empty")
  expect brightness(color_at(tab, speck.at.to_f64() * 750.0 / 4.0)) > 300

  // Dust lies where the wisps are thick.
  wisps = Wisps(world.rotation())
  places = circle(Point.zero(), 12.0, 120).sorted_by(at => wisps.at(at.to_f32()).x)
  (clear, dusty) = (places[..15], places[105..])
  expect dusty.sum(at => color_at(tab, at).b) < clear.sum(at => color_at(tab, at).b) * 85 / 100
}

test "tossed gas shows as a blue cloud that turns with the galaxy, and a spark lights it" {
  set_time_limit(6m)
  (tab, rim) = (open_galaxy(), Point { x: 74.0, y: 0.0 })
  expect brightness(color_around(tab, carried(rim, 2.0))) < 110

  mouse.tap(tab, pixel_of(rim))
  tab.click("Play")
  watch(tab, 2s)
  cloud = color_around(tab, carried(rim, 2.0))
  expect cloud.b > 110 and cloud.b > cloud.r + 50
  expect brightness(color_around(tab, rim)) < 110

  tab.click("Spark")
  mouse.tap(tab, pixel_of(carried(rim, 2.0)))
  watch(tab, 1s)
  expect color_around(tab, carried(rim, 2.75)).r > cloud.r + 80
}

test "each tool shows its reach around the pointer, and a splash where it's used" {
  set_time_limit(6m)
  (tab, at) = (open_galaxy(), Point { x: -90.0, y: 20.0 })
  mouse.move(tab, pixel_of(at))
  watch(tab, 250ms)
  expect colors_in_a_circle(tab, at, 6.0).count(color => color.b > color.r + 25) > 20
  expect colors_in_a_circle(tab, at, 3.5).count(color => brightness(color) < 90) > 20

  mouse.tap(tab, pixel_of(at))
  watch(tab, 500ms)
  expect colors_in_a_circle(tab, at, 3.5).count(color => color.b > 80) > 6

  tab.click("Spark")
  wait(1s)
  mouse.tap(tab, pixel_of(at))
  mouse.move(tab, pixel_of(Point.zero()))
  watch(tab, 250ms)
  expect colors_in_a_circle(tab, at, 3.7).count(color => color.r > color.b + 60) > 20
}

// ## Gas, Ash and Planets

test "the other views show cold and hot gas, ash, and where there's enough for planets" {
  set_time_limit(6m)
  (tab, world) = (open_galaxy(), first_world())
  (coldest, hottest) = (
    best_place(world, cell => cell.cold.mass()),
    best_place(world, cell => cell.hot.mass() - cell.cold.mass()),
  )

  switch_to(tab, "Gas")
  expect tab.texts(css(".legend li"))
    == ["Ready to spark", "Giants burning", "Cold, but too thin", "Hot"]
  (cold, hot) = (color_around(tab, coldest), color_around(tab, hottest))
  expect cold.b > 100 and cold.b > cold.r + 40
  expect hot.r > 150 and hot.r > hot.b + 40

  switch_to(tab, "Ash")
  (new_ash, old_ash) = (color_around(tab, hottest), color_around(tab, Point.zero()))
  expect new_ash.g > 100 and new_ash.g > new_ash.r + 30
  expect old_ash.r > 200 and old_ash.r > old_ash.b + 30

  expect colors_in_a_circle(tab, Point.zero(), 20.0, 60)
    .any(color => min(color.r, color.b) > color.g + 25)

  switch_to(tab, "Planets")
  (rich, poor) = (color_around(tab, Point { x: 14.0, y: 0.0 }), color_around(tab, hottest))
  expect rich.g > rich.r + 15 and rich.g > rich.b + 15
  expect poor.b > poor.g + 25
  expect tab.texts(css(".tally dd")) == [world.galaxy.disc.ledger().planets.with_commas()]

  systems = planets.scatter().filter(system => system.rank < 0.3 and system.orbit.ring > 8)
  has_planets = systems.map(system => world.galaxy.disc.cells[system.cell].planets() > 0)
  shown = systems[has_planets.find(true) else panic("no system has planets")]
  hidden = systems[has_planets.find(false) else panic("every system has planets")]
  expect color_at(tab, place_of(world, shown.orbit)).r > 170
  expect color_at(tab, place_of(world, hidden.orbit)).r < 110
}

test "the Gas view is dark just under a million suns of cold gas, and bright just over" {
  set_time_limit(6m)
  (tab, world) = (open_galaxy(), first_world())
  switch_to(tab, "Gas")
  thin =
    some_places(world, 40, id => is_amid(world, id, it => is_mostly_cold(it, 700_000, 900_000)))
  for at in thin { expect color_at(tab, at).g < 55 }

  ready =
    some_places(world, 40, id => is_amid(world, id, it => is_mostly_cold(it, 1_080_000, 1_300_000)))
  for at in ready { expect color_at(tab, at).g > 55 }

  // Giants show even in a single cell, where the gas is thick enough to have been bright.
  cells = world.galaxy.disc.cells
  burning = some_places(world, 40, id => {
    cells[id].giants.mass() > 0 and is_mostly_cold(cells[id], 1_000_000, 9_000_000)
  })

  for at in burning { expect color_at(tab, at).r > color_at(tab, at).g }
}

test "a cloud that has just been sparked is no longer shown as ready to spark" {
  set_time_limit(6m)
  (tab, rim) = (open_galaxy(), Point { x: 0.0, y: 70.0 })
  for _ in 0..2 { mouse.tap(tab, pixel_of(rim)) }
  wait(1s)
  switch_to(tab, "Gas")
  ready = color_around(tab, rim)
  expect ready.g > ready.r + 40

  tab.click("Spark")
  mouse.tap(tab, pixel_of(rim))
  watch(tab, 2s)
  expect tab.is_visible("Giants are burning here.")
  burning = color_around(tab, rim)
  expect burning.r > burning.g + 20
}

test "poured gas leaves a dark patch in the ash" {
  set_time_limit(6m)
  (tab, at) = (open_galaxy(), Point { x: 0.0, y: -14.0 })
  switch_to(tab, "Ash")
  before = brightness(color_around(tab, at))
  for _ in 0..3 { mouse.tap(tab, pixel_of(at)) }
  watch(tab, 2s)
  expect brightness(color_around(tab, at)) < before * 2 / 3
}

// The cells between these two ranges lie under the border.
test "the Planets view is green just inside its border, where a spark makes planets" {
  set_time_limit(6m)
  (tab, world) = (open_galaxy(), first_world())
  switch_to(tab, "Planets")
  expect tab.texts(css(".legend li"))
    == ["Stars with planets", "Cold gas with enough ash", "Cold gas with too little"]

  cells = world.galaxy.disc.cells
  poor = some_places(world, 25, id => is_ready_with(cells[id], 88, 93))
  rich = some_places(world, 25, id => is_ready_with(cells[id], 102, 108))
  for at in poor + rich {
    (color, cell) = (color_at(tab, at), world.cell_at(at) else panic("that's beyond the rim"))
    expect (color.g > color.b) == would_make_planets(cell)
  }
}

test "a cloud that's poured in the Planets view shows as gas with too little ash" {
  set_time_limit(6m)
  (tab, at) = (open_galaxy(), Point { x: 14.0, y: 0.0 })
  start_over(tab, "An empty sky")
  tab.click("Planets")
  for _ in 0..3 { mouse.tap(tab, pixel_of(at)) }
  watch(tab, 2s)
  cloud = color_around(tab, at)
  expect cloud.b > 70 and cloud.b > cloud.r > cloud.g
}

// ## Yours

test "the Yours view is a dim galaxy, on which a tap's gas shows at once and a spark makes it gold" {
  set_time_limit(6m)
  (tab, at) = (open_galaxy(), Point { x: -25.0, y: 0.0 })
  switch_to(tab, "Yours")
  (core, space) = (color_around(tab, Point.zero()), color_around(tab, Point { x: -90.0, y: 20.0 }))
  expect brightness(space) + 100 < brightness(core) < 260
  expect not has_your_colors(core) and not has_your_colors(color_around(tab, at))

  mouse.tap(tab, pixel_of(at))
  watch(tab, 250ms)
  expect is_fresh(color_around(tab, at)) and color_around(tab, at).b > 130

  for _ in 0..2 { mouse.tap(tab, pixel_of(at)) }
  wait(1s)
  tab.click("Spark")
  mouse.tap(tab, pixel_of(at))
  watch(tab, 2s)
  expect [1.0, 2.0].flat_map(radius => colors_in_a_circle(tab, at, radius, 12)).any(is_starry)
}

test "after ten minutes, one tap is a ring in all three colors, where there'd have been none" {
  set_time_limit(10m)
  is_poured = each(true, false)
  tab = open_galaxy()
  tab.press("5")
  if is_poured { mouse.tap(tab, pixel_of(Point { x: 55.0, y: 0.0 })) }
  wait(500ms)
  tab.press("f")
  play_for(tab, 2m)
  expect tab.is_visible("4,700 million years")
  watch(tab, 500ms)

  // The panels shade the top of the ring.
  ring = [52.0, 55.0, 58.0]
    .flat_map(radius => circle(Point.zero(), radius, 80))
    .filter(at => at.y > 0.0 and at.y < 52.0)
    .map(at => color_at(tab, at))
  if is_poured {
    expect ring.count(has_your_colors) > ring.size / 3
    expect ring.any(is_fresh) and ring.any(is_used) and ring.any(is_starry)
  } else {
    expect not ring.any(has_your_colors)
  }
}
