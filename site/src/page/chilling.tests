// A tap of Spark on hot gas.
import test_tabs { BrowserTab, css, wait }
import ../disc { Ledger }
import ../rings { Point }
import ./viewer {
  Pointer, change_tab_and_return, finger, ledger_shown, mouse, open_galaxy, pinch_open, pixel_of,
}

with test_tabs

// This is 560 pixels from the left and 244 from the top. No cell in Spark's reach of it is ready.
const hot_spot = Point { x: 40.0, y: -15.0 }

// Some cells in Spark's reach of this are ready. It's 480 pixels from the left and 304 from the
// top.
const ready_spot = Point { x: 20.0, y: 0.0 }

// The first galaxy, after a tap on the hot spot.
const once_lit = Ledger {
  gas: 24_663_502_740,
  stars: 3_788_624_486,
  remnants: 962_230_278,
  supplied: 29_414_357_504,
  planets: 861_667_713,
}

// The tests' usual frames are too far apart to see a short hold.
fn open_with_spark() -> BrowserTab {
  tab = open_galaxy()
  tab.click("Spark")
  tab.set_frame_rate(20)
  wait(250ms)
  tab
}

fn ledger_soon(tab: BrowserTab) -> Ledger {
  wait(500ms)
  ledger_shown(tab)
}

fn gas_and_stars(ledger: Ledger) -> (Int, Int) { (ledger.gas, ledger.stars) }

// Drags to and fro over all the places where T may tap, and returns the figures that follow.
fn sweep(tab: BrowserTab) -> Ledger {
  mouse.press(tab, pixel_of(Point { x: 0.0, y: -72.0 }))
  for row in -9..=9 {
    y = F64(row) * 8.0
    half_width = (74.0 * 74.0 - y * y).sqrt()
    for x in [-half_width, half_width] { mouse.move(tab, pixel_of(Point { x, y })) }
  }

  wait(1s)
  mouse.release(tab)
  wait(500ms)
  ledger_shown(tab)
}

test "a tap of Spark lights a hot cloud while paused, by a mouse, a finger or Enter" {
  set_time_limit(6m)
  pointer: Pointer? = each(some(mouse), some(finger), none)
  tab = open_galaxy()
  tab.click("Spark")
  if pointer is some(used) {
    used.tap(tab, pixel_of(hot_spot))
  } else {
    mouse.move(tab, pixel_of(hot_spot))
    tab.press_in(css("canvas"), "enter")
  }

  wait(500ms)
  expect ledger_shown(tab) == once_lit and tab.is_visible("1,100 million years")
}

test "a still hold chills nothing until its release, and nothing at all once the tab is hidden" {
  set_time_limit(6m)
  (tab, is_hidden) = (open_galaxy(), each(false, true))
  before = ledger_shown(tab)
  tab.click("Spark")
  mouse.press(tab, pixel_of(hot_spot))
  wait(2s)
  expect ledger_shown(tab) == before and gas_and_stars(before) == (24_663_773_185, 3_788_354_041)

  if is_hidden { change_tab_and_return(tab) }
  mouse.release(tab)
  wait(500ms)
  expect ledger_shown(tab) == (if is_hidden { before } else { once_lit })
}

test "a click chills only if it has lit nothing, however slow it is, and the next click still can" {
  set_time_limit(6m)
  (held, tab) = (each(30ms, 200ms, 2s), open_with_spark())
  mouse.tap(tab, pixel_of(ready_spot), held: held)
  expect gas_and_stars(ledger_soon(tab)) == (24_661_718_088, 3_790_409_138)

  mouse.tap(tab, pixel_of(ready_spot))
  expect ledger_soon(tab).stars == 3_790_824_523

  // The two places are far apart, so this adds as many stars as it would in the first galaxy.
  mouse.tap(tab, pixel_of(hot_spot), held: held)
  expect ledger_soon(tab).stars - 3_790_824_523 == 3_788_624_486 - 3_788_354_041
}

test "a press that lights cells along its way chills none at its end, however soon that is" {
  set_time_limit(6m)
  (held, tab) = (each(0s, 300ms, 1s), open_with_spark())
  mouse.press(tab, pixel_of(ready_spot))
  mouse.move(tab, pixel_of(hot_spot))
  wait(held)
  mouse.release(tab)
  expect gas_and_stars(ledger_soon(tab)) == (24_656_843_951, 3_795_283_275)
}

test "a slow drag chills nothing, and nor does the tap that closes a panel, but a slip is a tap" {
  set_time_limit(6m)
  tab = open_galaxy()
  before = ledger_shown(tab)
  tab.click("Spark")
  tab.click("Conditions")
  mouse.tap(tab, pixel_of(hot_spot))
  wait(500ms)
  expect ledger_shown(tab) == before

  // A first drag lights all that's ready along the way.
  aside = hot_spot + Point { x: 4.0, y: 0.0 }
  var dragged = List<Ledger>()
  for _ in 0..2 {
    mouse.press(tab, pixel_of(aside))
    wait(500ms)
    mouse.move(tab, pixel_of(hot_spot))
    wait(500ms)
    mouse.release(tab)
    wait(500ms)
    dragged.push(ledger_shown(tab))
  }

  expect dragged[1] == dragged[0]
  mouse.flick(tab, pixel_of(aside), pixel_of(hot_spot))
  wait(500ms)
  expect ledger_shown(tab).stars - dragged[1].stars == once_lit.stars - before.stars
}

test "T lights a cloud where dragging has left none that's ready" {
  set_time_limit(6m)
  tab = open_galaxy()
  pinch_open(tab, hot_spot)
  tab.click("Spark")
  (opened, swept) = (ledger_shown(tab), sweep(tab))
  expect swept != opened and sweep(tab) == swept

  for _ in 0..5 {
    stars = ledger_shown(tab).stars
    tab.press("t")
    wait(500ms)
    expect ledger_shown(tab).stars > stars
  }
}
