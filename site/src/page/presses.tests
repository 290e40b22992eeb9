// What a press on the galaxy does, and when it ends.
import test_tabs { BoundingBox, css, wait }
import ../rings { Point }
import ./landmarks { best_place, first_world }
import ./viewer {
  Pixel, Pointer, change_tab_and_return, finger, ledger_shown, mouse, open_galaxy, pinch_open,
  pixel_of, start_over, suns_poured,
}

with test_tabs

test "a quick drag lights the cloud that it crosses, and a tap that slips still tosses gas" {
  set_time_limit(6m)
  (tab, world) = (open_galaxy(), first_world())
  tab.set_frame_rate(60)
  wait(250ms)
  (cloud, aside) = (best_place(world, cell => cell.cold.mass()), Point { x: 10.0, y: 0.0 })
  tab.click("Spark")
  mouse.flick(tab, pixel_of(cloud - aside), pixel_of(cloud + aside))
  mouse.move(tab, pixel_of(cloud))
  wait(250ms)
  expect tab.is_visible("Giants are burning here.")

  before = ledger_shown(tab)
  tab.click("Pour")
  mouse.flick(tab, pixel_of(Point.zero()), pixel_of(Point { x: 4.0, y: 0.0 }))
  wait(250ms)
  expect 100_000_000 < ledger_shown(tab).supplied - before.supplied < 140_000_000
}

test "a double click on the galaxy is two taps" {
  set_time_limit(6m)
  tab = open_galaxy()
  mouse.tap_twice(tab, Pixel { x: 480.0, y: 304.0 })
  expect suns_poured(tab) == 215_979_418
}

test "a press on the ledger reaches the galaxy behind it" {
  set_time_limit(6m)
  (tab, pixel) = (open_galaxy(), Pixel { x: 1380.0, y: 90.0 })
  tab.resize(1440, 900)
  for _ in 0..2 { tab.press("=") }
  speck = BoundingBox { x: pixel.x, y: pixel.y, width: 1.0, height: 1.0 }
  expect tab.bounding_box(css(".ledger")).overlaps(speck)
  mouse.tap(tab, pixel)
  expect suns_poured(tab) == 27_067_202
}

test "nothing is poured by the right button, a canceled touch, or a tap that's made with no GPU" {
  set_time_limit(6m)
  (tab, at) = (open_galaxy(), Point { x: 40.0, y: 0.0 })
  before = ledger_shown(tab)
  tab.right_click(css("canvas"))
  wait(1s)
  expect ledger_shown(tab) == before

  finger.press(tab, pixel_of(at))
  tab.cancel_touch()
  mouse.move(tab, pixel_of(at))
  wait(1s)
  expect ledger_shown(tab) == before

  tab.lose_gpu(1s)
  wait(500ms)
  mouse.tap(tab, pixel_of(at))
  wait(5s)
  expect ledger_shown(tab) == before

  mouse.tap(tab, pixel_of(at))
  wait(500ms)
  expect ledger_shown(tab).supplied > before.supplied
}

test "the pouring stops when the tab is hidden, even if no release is heard" {
  set_time_limit(6m)
  (tab, at) = (open_galaxy(), Point { x: 40.0, y: 0.0 })
  before = ledger_shown(tab)
  mouse.press(tab, pixel_of(at))
  wait(1s)
  change_tab_and_return(tab)
  poured = ledger_shown(tab)
  expect poured.supplied > before.supplied
  wait(5s)
  expect ledger_shown(tab) == poured

  mouse.move(tab, pixel_of(Point { x: 20.0, y: 10.0 }))
  wait(1s)
  expect ledger_shown(tab) == poured
  mouse.release(tab)
  wait(1s)
  expect ledger_shown(tab) == poured

  mouse.tap(tab, pixel_of(at))
  wait(500ms)
  expect ledger_shown(tab).supplied > poured.supplied
}

test "any press ends when the tab is hidden, and the next one works" {
  set_time_limit(6m)
  tab = open_galaxy()

  // Each press has a row of its own, where no cloud has been lit.
  start_over(tab, "Unlit gas")
  var y = -48.0
  for tool in ["Pour", "Spark"] {
    tab.click(tool)
    for pointer in Pointer.all {
      for (held, is_dragged) in [(0s, false), (1s, false), (1s, true)] {
        before = ledger_shown(tab)
        pointer.press(tab, pixel_of(Point { x: -20.0, y }))
        wait(held)
        change_tab_and_return(tab)
        used = ledger_shown(tab)
        expect (used == before) == (held == 0s)

        if is_dragged { pointer.move(tab, pixel_of(Point { x: 20.0, y })) }
        wait(held)
        pointer.release(tab)
        wait(500ms)
        expect ledger_shown(tab) == used
        expect pointer.tap_works(tab, pixel_of(Point { x: 0.0, y }))
        y += 8.0
      }
    }
  }
}

test "fingers that were down when the tab was hidden move no camera, and hinder no new press" {
  set_time_limit(6m)
  (tab, canvas) = (open_galaxy(), css("canvas"))
  before = ledger_shown(tab)
  tab.finger_down(canvas, 390.0, 304.0, 1)
  tab.finger_down(canvas, 410.0, 304.0, 2)
  change_tab_and_return(tab)
  tab.finger_move(canvas, 500.0, 304.0, 2)
  expect tab.is_disabled("Zoom out")

  // A second of holding is worth two taps, and letting go is a third.
  tab.finger_down(canvas, 400.0, 400.0, 3)
  for number in [1, 2, 3] {
    tab.finger_up(number)
    wait(500ms)
  }

  expect 270_000_000 < ledger_shown(tab).supplied - before.supplied < 380_000_000
  pinch_open(tab, Point.zero())
  expect not tab.is_disabled("Zoom out")
}
