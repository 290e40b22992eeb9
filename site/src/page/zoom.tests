// The galaxy close up.
import test_tabs { css, wait }
import ../galaxy
import ../patches
import ../planets
import ../rings { Point }
import ./landmarks { brightest_flare, first_world, place_of }
import ./viewer {
  brightness, color_around, colors_in_a_circle, ledger_shown, mouse, open_galaxy, pinch_open,
  pixel_of, start_over, switch_to, watch,
}

with test_tabs

test "close up, a supernova's shell shows, and a tap still lands under the pointer" {
  set_time_limit(6m)
  (tab, world) = (open_galaxy(), first_world())
  blast = brightest_flare(world, flare => flare.since_explosion == 4 and flare.at.x.abs() < 20)
  pinch_open(tab, blast)
  expect ledger_shown(tab) == world.galaxy.disc.ledger()
  watch(tab, 500ms)
  on_rim = colors_in_a_circle(tab, blast, 4.1)
  expect on_rim.count(color => color.g > 90 and color.g > color.r + 20) >= 8

  for _ in 0..3 { mouse.tap(tab, pixel_of(blast + Point { x: 12.0, y: 0.0 })) }
  tab.click("Show all")
  switch_to(tab, "Gas")
  watch(tab, 1s)
  expect color_around(tab, blast + Point { x: 3.0, y: 0.0 }).b > 200
  expect color_around(tab, blast + Point { x: 12.0, y: 0.0 }).b < 200
}

test "at four times the size, each tool reaches half as far" {
  set_time_limit(6m)
  tab = open_galaxy()
  start_over(tab, "An empty sky")
  pinch_open(tab, Point.zero())
  for _ in 0..2 { mouse.tap(tab, pixel_of(Point.zero())) }
  tab.click("Spark")
  mouse.tap(tab, pixel_of(Point.zero()))
  wait(500ms)

  var expected = galaxy.Galaxy.empty(1)
  for _ in 0..2 { expected.pour(Point.zero(), 3.0, 3_000_000.0) }
  expect expected.spark(Point.zero(), 1.75) == 12
  expect ledger_shown(tab) == expected.disc.ledger()
}

test "close up, the camera stays with a star, and its planets circle it" {
  set_time_limit(6m)
  (tab, world) = (open_galaxy(), first_world())
  lit = planets.scatter()
    .filter(system => system.presence(patches.Patch.of(world.galaxy.disc.cells[system.cell])) == 1)
  star = place_of(world, (lit.max_by(system => system.orbit.ring) else panic("none is lit")).orbit)
  tab.click("Planets")

  // What's left of a pinch drags the star to the middle, and the wheel then zooms all the way.
  tab.click("Zoom in")
  tab.finger_down(css("canvas"), 390.0, 304.0, 1)
  tab.finger_down(css("canvas"), 410.0, 304.0, 2)
  tab.finger_up(1)
  tab.finger_move(css("canvas"), 410.0 - star.x * 8.0, 304.0 - star.y * 8.0, 2)
  tab.finger_up(2)
  for _ in 0..8 { tab.scroll_by(css("canvas"), 0.0, -400.0) }
  expect tab.is_disabled("Zoom in")

  tab.click("Play")
  watch(tab, 1s)

  // The star isn't quite in the middle of its ring, so it drifts by a few of the 400 pixels it
  // goes.
  expect colors_in_a_circle(tab, Point.zero(), 1.0).any(color => brightness(color) > 680)
  orbits = [5.5, 6.0, 6.5].flat_map(radius => colors_in_a_circle(tab, Point.zero(), radius, 40))
  expect orbits.any(color => color.b > 180 and color.b > color.r + 60)
}
