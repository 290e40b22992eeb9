// Presses that weren't meant for the galaxy, and those like them that were.
import test_tabs { BrowserTab, css, role, wait }
import ../disc { Ledger }
import ../rings { Point }
import ./landmarks { best_place, first_world }
import ./viewer {
  Pixel, Pointer, finger, ledger_shown, mouse, open_galaxy, pinch_open, pixel_of, start_over,
  suns_poured,
}

with test_tabs

// The galaxy fills this window, and there are no zoom buttons to get in the way.
fn open_close_up() -> BrowserTab {
  tab = open_galaxy()
  tab.resize(700, 500)
  for _ in 0..2 { tab.press("=") }
  tab
}

fn open_on_a_phone() -> BrowserTab {
  tab = open_galaxy(has_touch_screen: true)
  tab.resize(390, 664)
  tab
}

fn moved(from: Pixel, x: F64, y: F64) -> Pixel { Pixel { x: from.x + x, y: from.y + y } }

// ## A press that closes a panel

test "the tap or the drag that closes Conditions uses no tool" {
  set_time_limit(6m)
  (tab, world) = (open_galaxy(), first_world())
  (cloud, aside) = (best_place(world, cell => cell.cold.mass()), Point { x: 10.0, y: 0.0 })
  before = ledger_shown(tab)
  tab.click("Conditions")
  expect tab.is_visible("Gas drifts in")
  mouse.tap(tab, pixel_of(cloud))
  wait(500ms)
  expect not tab.is_visible("Gas drifts in") and ledger_shown(tab) == before

  mouse.tap(tab, pixel_of(cloud))
  wait(500ms)
  poured = ledger_shown(tab)
  expect poured.supplied > before.supplied

  tab.click("Spark")
  tab.click("Conditions")
  for is_closing in [true, false] {
    mouse.press(tab, pixel_of(cloud - aside))
    wait(1s)
    mouse.move(tab, pixel_of(cloud + aside))
    wait(1s)
    mouse.release(tab)
    wait(500ms)
    expect (ledger_shown(tab).stars == poured.stars) == is_closing
  }
}

test "no tap is lost after Escape has closed Conditions" {
  set_time_limit(6m)
  tab = open_galaxy()
  before = ledger_shown(tab)
  tab.click("Conditions")
  tab.press("escape")
  mouse.tap(tab, pixel_of(Point.zero()))
  wait(500ms)
  expect ledger_shown(tab).supplied > before.supplied
}

test "no press that closes a menu or a panel uses a tool, and the next one does" {
  set_time_limit(6m)
  tab = open_galaxy()

  // Each press has a row of its own, where no cloud has been lit.
  start_over(tab, "Unlit gas")
  var y = 64.0
  for tool in ["Pour", "Spark"] {
    tab.click(tool)
    for (opener, inside) in [("Conditions", "Gas drifts in"), ("Start over", "An empty sky")] {
      for pointer in Pointer.all {
        for is_dragged in [false, true] {
          before = ledger_shown(tab)
          tab.click(role(:button, opener))
          expect tab.is_visible(inside)
          pointer.press(tab, Pixel { x: 320.0, y })
          if is_dragged {
            wait(500ms)
            pointer.move(tab, Pixel { x: 480.0, y })
            wait(500ms)
          }

          pointer.release(tab)
          wait(500ms)
          expect ledger_shown(tab) == before

          // A menu is closed by a click, which a finger that slides doesn't make.
          stays_open = opener == "Start over" and pointer == :finger and is_dragged
          expect tab.is_visible(inside) == stays_open
          if stays_open { tab.press("escape") }
          expect pointer.tap_works(tab, Pixel { x: 400.0, y })
          y += 32.0
        }
      }
    }
  }
}

test "the tap that closes the help pours nothing, and the next one does" {
  set_time_limit(6m)
  tab = open_galaxy()
  for pointer in Pointer.all {
    before = ledger_shown(tab)
    tab.press("?")
    dialog = css("dialog")
    pointer.press_on(tab, dialog, -10.0, 304.0 - tab.bounding_box(dialog).y)
    pointer.release(tab)
    wait(500ms)
    expect tab.count(dialog) == 0 and ledger_shown(tab) == before
    expect pointer.tap_works(tab, pixel_of(Point { x: -69.0, y: 0.0 }))
  }
}

test "a pinch that closes Conditions neither pours nor zooms" {
  set_time_limit(6m)
  tab = open_galaxy()
  before = ledger_shown(tab)
  tab.click("Conditions")
  pinch_open(tab, Point.zero())
  wait(500ms)
  expect not tab.is_visible("Gas drifts in") and ledger_shown(tab) == before
  expect tab.is_disabled("Zoom out")

  pinch_open(tab, Point.zero())
  expect not tab.is_disabled("Zoom out")
}

test "no press is lost to a panel that was closed in another way, or to a tooltip" {
  set_time_limit(6m)
  (tab, conditions) = (open_galaxy(), role(:button, "Conditions"))
  for pointer in Pointer.all {
    for other in [conditions, "Pour"] {
      tab.click(conditions)
      tab.click(other)
      expect pointer.tap_works(tab, pixel_of(Point.zero()))
    }

    tab.click(conditions)
    for _ in 0..3 { tab.press("tab") }
    expect pointer.tap_works(tab, pixel_of(Point.zero()))

    for opener in ["Conditions", "Start over", "Help"] {
      tab.press_in(role(:button, opener), "enter")
      tab.press("escape")
      expect pointer.tap_works(tab, pixel_of(Point.zero()))
    }

    tab.hover(conditions)
    wait(500ms)
    expect tab.count(role(:tooltip)) == 1
    expect pointer.tap_works(tab, pixel_of(Point.zero()))
  }
}

// ## A double click on a button that goes away

test "a double click on Back to the galaxy pours nothing, but a later or a farther click does" {
  set_time_limit(6m)
  tab = open_galaxy()
  tab.resize(1440, 900)
  for (pause, held, is_elsewhere, pours) in [
    (120ms, 0s, false, false),
    (120ms, 2s, false, false),
    (1s, 0s, false, true),
    (120ms, 0s, true, true),
  ] {
    before = suns_poured(tab)
    tab.click("Help")
    back = mouse.tap_on(tab, "Back to the galaxy")
    wait(pause)
    second = if is_elsewhere { Pixel { x: 720.0, y: 450.0 } } else { back }
    mouse.tap(tab, second, held: held)
    expect tab.count(css("dialog")) == 0
    poured = suns_poured(tab) - before
    expect if pours { 107_000_000 < poured < 109_000_000 } else { poured == 0 }
  }
}

test "a double click on An empty sky leaves it empty" {
  set_time_limit(6m)
  tab = open_galaxy()
  tab.resize(1440, 900)
  for _ in 0..2 { tab.press("=") }
  tab.click("Start over")
  mouse.tap_twice(tab, Pixel { x: 1287.0, y: 828.0 })
  expect ledger_shown(tab) == Ledger {}
}

test "a double tap on A grown spiral pours nothing" {
  set_time_limit(6m)
  tab = open_galaxy(has_touch_screen: true)
  tab.resize(390, 664)
  first = ledger_shown(tab)
  tab.tap("Start over")
  item = finger.tap_on(tab, "A grown spiral")
  wait(120ms)
  finger.tap(tab, item)
  wait(500ms)
  expect ledger_shown(tab).stars != first.stars and suns_poured(tab) == 0
}

test "whichever button goes away, just the presses that are soon and near use no tool" {
  set_time_limit(10m)
  (pointer, tab) = (each(Pointer.all), open_close_up())
  for (opener, inside) in [("Start over", "[role=menu] button"), ("Help", "dialog button")] {
    tab.click(role(:button, opener))
    buttons = tab.texts(css(inside))
    expect not buttons.is_empty()
    tab.press("escape")
    for button in buttons {
      for (pause, pixels, held, pours) in [
        (490ms, 29.0, 1s, false),
        (510ms, 0.0, 0s, true),
        (10ms, 31.0, 0s, true),
      ] {
        before = if opener == "Start over" { 0 } else { suns_poured(tab) }
        tab.click(role(:button, opener))
        tab.focus(button)
        released = pointer.tap_on(tab, button)
        wait(pause)
        pointer.tap(tab, moved(released, -0.6 * pixels, -0.8 * pixels), held: held)
        expect (button, pause, suns_poured(tab) > before) == (button, pause, pours)
      }
    }
  }
}

test "no press is lost to a button that stays, or to one that a key has put away" {
  set_time_limit(6m)
  tab = open_close_up()
  for pointer in Pointer.all {
    before = suns_poured(tab)
    pointer.tap(tab, moved(pointer.tap_on(tab, "Pour"), 0.0, -28.0))
    between = suns_poured(tab)
    expect between > before

    opener = pointer.tap_on(tab, role(:button, "Help"))
    tab.press_in("Back to the galaxy", "enter")
    pointer.tap(tab, moved(opener, 0.0, -28.0))
    expect suns_poured(tab) > between
  }
}

// ## A finger on a button, and another on the galaxy

test "a pinch with one finger on a button pours nothing, and a tap after it does" {
  set_time_limit(6m)
  (tab, page) = (open_on_a_phone(), css("body"))
  for button in ["Pour", "Play", role(:tab, "Gas")] {
    for (is_spread, lag) in [(true, 0s), (false, 0s), (true, 1s)] {
      before = suns_poured(tab)
      tab.finger_down(button, 15.0, 15.0, 1)
      tab.finger_down(page, 180.0, 400.0, 2)
      if is_spread {
        wait(300ms)
        tab.finger_move(page, 280.0, 200.0, 2)
        wait(300ms)
      }

      tab.finger_up(1)
      wait(lag)
      tab.finger_up(2)
      expect suns_poured(tab) == before
      expect finger.tap_works(tab, Pixel { x: 180.0, y: 400.0 })
    }
  }
}

test "a finger stops when a second is on any button, whichever lands or lifts first" {
  set_time_limit(10m)
  (tab, page, is_galaxy_first) = (open_on_a_phone(), css("body"), each(false, true))

  buttons = tab.bounding_boxes(css("button")).filter(box => box.width > 0.0)
  expect buttons.size >= 12
  for box in buttons {
    for (first_up, last_up) in [(1, 2), (2, 1)] {
      before = suns_poured(tab)
      if is_galaxy_first {
        tab.finger_down(page, 180.0, 400.0, 1)
        wait(500ms)
      }

      tab.finger_down(page, box.x + box.width / 2.0, box.y + box.height / 2.0, 2)
      if not is_galaxy_first { tab.finger_down(page, 180.0, 400.0, 1) }
      alone = suns_poured(tab)
      expect (alone > before) == is_galaxy_first

      tab.finger_up(first_up)
      wait(250ms)
      tab.finger_up(last_up)
      expect suns_poured(tab) == alone
    }
  }
}

test "a finger that rests on a button stops every tap, and two more on the galaxy still zoom it" {
  set_time_limit(6m)
  tab = open_galaxy()
  tab.finger_down("Pour", 15.0, 15.0, 3)
  for _ in 0..2 { expect not finger.tap_works(tab, pixel_of(Point.zero())) }
  pinch_open(tab, Point.zero())
  expect not tab.is_disabled("Zoom out")

  tab.finger_up(3)
  expect finger.tap_works(tab, pixel_of(Point.zero()))
}
