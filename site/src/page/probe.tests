// What the probe says of the cell under the pointer.
import test_tabs { css, wait }
import ../galaxy
import ../rings { Point }
import ../world { Brush }
import ./landmarks { best_place, first_world, is_ready_with, some_places }
import ./viewer {
  figures_of, ledger_shown, mouse, open_galaxy, pixel_of, play_for, probe_shown, set_spin,
}

with test_tabs

test "the probe describes the cell under the pointer" {
  set_time_limit(6m)
  (tab, world) = (open_galaxy(), first_world())
  at = best_place(world, cell => cell.cold.mass())
  cell = world.cell_at(at) else panic("that's beyond the rim")
  mouse.move(tab, pixel_of(at))
  wait(500ms)
  shown = probe_shown(tab)
  expect shown["Cold gas"] == cell.cold.mass().with_commas()
    and shown["Stars"] == cell.stars().with_commas()
  expect tab.is_visible("Ready to spark.")

  expect tab.count(css(".verdict.is-ready")) == 1

  supplied = ledger_shown(tab).supplied
  tab.click("Spark")
  mouse.tap(tab, pixel_of(at))
  wait(500ms)
  expect tab.is_visible("Giants are burning here.")
  expect tab.count(css(".verdict.is-ready")) == 0 and ledger_shown(tab).supplied == supplied

  mouse.move(tab, pixel_of(Point { x: 85.0, y: 0.0 }))
  wait(500ms)
  expect tab.count(css(".probe")) == 0

  mouse.move(tab, pixel_of(at))
  wait(500ms)
  expect tab.count(css(".probe")) == 1
  tab.hover("Pour")
  wait(500ms)
  expect tab.count(css(".probe")) == 0
}

test "the probe's figures foretell whether a spark adds to a cell's planets" {
  set_time_limit(6m)
  (tab, world) = (open_galaxy(), first_world())
  cells = world.galaxy.disc.cells

  // Both are ready to spark, and have a hundredth of ash if their hot gas is counted.
  has_ash_in_all = cells.map(cell => (cell.cold.ash() + cell.hot.ash()) * 100 >= cell.gas())
  rich = some_places(world, 1, id => has_ash_in_all[id] and is_ready_with(cells[id], 100, 100))[0]
  poor = some_places(world, 2, id => has_ash_in_all[id] and is_ready_with(cells[id], 99, 99))[1]
  tab.click("Spark")
  for (at, percent) in [(rich, "1.00%"), (poor, "0.99%")] {
    cell = world.cell_at(at) else panic("that's beyond the rim")
    mouse.move(tab, pixel_of(at))
    wait(500ms)
    expect tab.texts(css(".probe dt"))
      == ["Cold gas", "Ash in it", "Stars", "With planets", "Yours"]
    before = probe_shown(tab)
    expect before == figures_of(cell) and before["Ash in it"] == percent

    mouse.tap(tab, pixel_of(at))
    wait(500ms)
    after = probe_shown(tab)
    expect after["Stars"] != before["Stars"]
      and (after["With planets"] != before["With planets"]) == (percent == "1.00%")
  }
}

test "in every view, the probe gives all that's yours in a cell, whatever it has become" {
  set_time_limit(6m)
  (tab, at) = (open_galaxy(), Point { x: -25.0, y: 0.0 })
  mouse.tap(tab, pixel_of(at))
  wait(500ms)
  expect probe_shown(tab)["Yours"] == "2,938,310"

  tab.press("s")
  mouse.tap(tab, pixel_of(at))
  for shortcut in ["1", "2", "3", "4", "5"] {
    tab.press(shortcut)
    wait(500ms)
    expect tab.is_visible("Giants are burning here.") and probe_shown(tab)["Yours"] == "2,938,310"
  }
}

test "the probe's Yours adds up a cell's gas, stars and remnants" {
  set_time_limit(6m)
  (tab, at) = (open_galaxy(), Point { x: -24.5, y: 0.0 })
  set_spin(tab, 0)
  play_for(tab, 1s)
  expect tab.is_visible("1,106 million years")
  mouse.tap(tab, pixel_of(at))
  wait(500ms)
  tab.click("Spark")
  mouse.tap(tab, pixel_of(at))
  wait(500ms)
  play_for(tab, 4s)
  expect tab.is_visible("1,130 million years")
  mouse.move(tab, pixel_of(at))
  wait(500ms)
  shown = probe_shown(tab)
  expect (shown["Cold gas"], shown["Stars"], shown["Yours"])
    == ("1,623,408", "1,337,256", "3,215,955")

  // The page doesn't show the three parts, so the same steps are taken here without it.
  still = galaxy.Conditions { spin: 0.0 }
  var world = first_world()
  world.step(1.0, conditions: still)
  world.tap(Brush { tool: :pour, at, reach: 6.0 })
  world.tap(Brush { tool: :spark, at, reach: 3.5 })
  world.step(4.0, conditions: still)
  cell = world.cell_at(at) else panic("that's beyond the rim")
  expect shown == figures_of(cell)
  expect (cell.your_gas(), cell.your_stars(), cell.remnants.yours) == (2_458_206, 695_101, 62_648)
}
