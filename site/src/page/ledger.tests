// The ledger's figures and its bar.
import test_tabs { BrowserTab, css, wait }
import ../disc { Ledger }
import ../rings { Point }
import ./landmarks { first_world }
import ./viewer {
  change_tab_and_return, flip_infall, invitation, is_all_over, ledger_shown, mouse, open_galaxy,
  pixel_of, play_for, probe_shown, start_over,
}

with test_tabs

const nothing = Ledger { reborn: 0 }

fn expect_bar_to_match_the_figures(tab: BrowserTab) {
  ledger = ledger_shown(tab)
  boxes = ["gas", "stars", "remnants"].map(part => tab.bounding_box(css(".bar .{part}")))
  total = boxes[0].width + boxes[1].width + boxes[2].width
  expect total > 200.0 and boxes == tab.bounding_boxes(css(".bar span"))
  for k, mass in [ledger.gas, ledger.stars, ledger.remnants] {
    expect (boxes[k].width - total * F64(mass) / F64(ledger.supplied)).abs() < 0.5
  }
}

// ## The galaxy's

test "the first galaxy always opens with the same figures" {
  set_time_limit(6m)
  tab = open_galaxy()
  expect tab.is_visible("1,100 million years")
  expect tab.texts(css(".ledger dd"))
    == ["24,663,773,185", "3,788,354,041", "962,230,278", "29,414,357,504"]
}

test "the ledger's bar is shared out as its figures are" {
  set_time_limit(6m)
  expect_bar_to_match_the_figures(open_galaxy())
}

test "the ledger shows the galaxy's mass, and adds up after gas is poured and time passes" {
  set_time_limit(6m)
  (tab, before) = (open_galaxy(), first_world().galaxy.disc.ledger())
  expect tab.texts(css(".ledger dt")) == ["Gas", "Stars", "Remnants", "Suns supplied"]
  expect ledger_shown(tab) == before

  // A toss covers about 108 cells, with a million suns in each on average.
  at = Point { x: 40.0, y: 0.0 }
  mouse.tap(tab, pixel_of(at))
  wait(500ms)
  tossed = ledger_shown(tab)
  expect 100_000_000 < tossed.supplied - before.supplied < 116_000_000
  expect tossed.supplied - before.supplied == tossed.gas - before.gas
  expect tab.is_visible("1,100 million years")

  // A second of holding is worth two taps, and letting go is a third.
  mouse.tap(tab, pixel_of(at), held: 1s)
  wait(500ms)
  expect 270_000_000 < ledger_shown(tab).supplied - tossed.supplied < 380_000_000

  held = ledger_shown(tab)
  tab.press("t")
  wait(500ms)
  expect ledger_shown(tab).supplied > held.supplied + 100_000_000

  tab.click("Fast forward")
  tab.click("Play")
  wait(10s)
  tab.click("Pause")
  wait(500ms)
  expect tab.is_visible("1,400 million years")
  later = ledger_shown(tab)
  expect later.gas + later.stars + later.remnants == later.supplied > tossed.supplied
  expect later.remnants > tossed.remnants
}

// ## Yours

test "the Yours view has your figures in place of the galaxy's, and asks for gas until there's some" {
  set_time_limit(6m)
  tab = open_galaxy()
  expect not tab.is_visible(invitation)
  tab.press("5")
  expect tab.texts(css(".readout dt"))
    == ["Gas", "Stars", "Remnants", "Suns poured", "With planets", "Reborn"]
  expect tab.is_visible("What's yours") and tab.is_visible("1,100 million years")
  expect ledger_shown(tab) == nothing and tab.is_visible(invitation)

  // Neither a spark nor a pour that misses the galaxy makes anything yours.
  tab.click("Spark")
  mouse.tap(tab, pixel_of(Point.zero()))
  wait(500ms)
  expect tab.is_visible("Giants are burning here.")
  tab.click("Pour")
  mouse.tap(tab, pixel_of(Point { x: -90.0, y: 20.0 }))
  wait(500ms)
  expect ledger_shown(tab) == nothing and tab.is_visible(invitation)

  mouse.tap(tab, pixel_of(Point { x: -25.0, y: 0.0 }))
  wait(500ms)
  expect ledger_shown(tab) == Ledger { ..nothing, gas: 107_978_941, supplied: 107_978_941 }
  expect probe_shown(tab)["Yours"] == "2,938,310" and not tab.is_visible(invitation)

  tab.press("1")
  expect tab.texts(css(".total :is(dt, dd)")) == ["Suns supplied", "29,522,336,445"]
  expect ledger_shown(tab).reborn is none and not tab.is_visible("What's yours")
}

test "your figures and their bar are those of your pour, and not of the galaxy around it" {
  set_time_limit(6m)
  (tab, at) = (open_galaxy(), Point { x: 20.0, y: 0.0 })
  tab.press("5")
  for _ in 0..3 { mouse.tap(tab, pixel_of(at)) }
  wait(500ms)
  tab.press("f")
  play_for(tab, 5s)
  expect tab.is_visible("1,250 million years")

  var pour = first_world().galaxy
  for _ in 0..3 { pour.pour(at, 6.0, 3_000_000.0) }
  for _ in 0..150 { pour.tick() }
  expect ledger_shown(tab) == pour.disc.your_ledger() and is_all_over(ledger_shown(tab), 0)
  expect_bar_to_match_the_figures(tab)
}

test "in a sky that you've filled, everything is yours until gas drifts in" {
  set_time_limit(6m)
  (tab, at) = (open_galaxy(), Point { x: 30.0, y: 0.0 })
  start_over(tab, "An empty sky")
  for _ in 0..6 { mouse.tap(tab, pixel_of(at)) }
  wait(500ms)
  tab.press("s")
  mouse.tap(tab, pixel_of(at))
  play_for(tab, 1m)
  all = ledger_shown(tab)
  tab.press("5")
  yours = ledger_shown(tab)
  expect Ledger { ..yours, reborn: none } == all and is_all_over(yours, 0)

  flip_infall(tab)
  play_for(tab, 2s)
  expect ledger_shown(tab).supplied == yours.supplied
  tab.press("1")
  expect ledger_shown(tab).supplied > all.supplied

  tab.press("5")
  start_over(tab, "A grown spiral")
  expect ledger_shown(tab) == nothing
}

test "a hold or a key pours what's yours, which lasts until you start over" {
  set_time_limit(6m)
  tab = open_galaxy()
  tab.press("5")
  mouse.press(tab, pixel_of(Point { x: 40.0, y: 0.0 }))
  wait(1s)
  change_tab_and_return(tab)
  mouse.release(tab)
  held = ledger_shown(tab)
  expect held.supplied > 150_000_000

  tab.hide()
  wait(10m)
  tab.show()
  tab.lose_gpu(3s)
  wait(6s)
  expect ledger_shown(tab) == held

  for beginning in ["Unlit gas", "An empty sky", "A grown spiral"] {
    before = ledger_shown(tab).supplied
    tab.press("t")
    wait(500ms)
    expect ledger_shown(tab).supplied > before + 100_000_000
    start_over(tab, beginning)
    expect ledger_shown(tab) == nothing and tab.is_visible(invitation)
  }
}
