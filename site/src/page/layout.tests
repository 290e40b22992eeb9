// That everything fits, in windows of every shape.
import test_tabs { BoundingBox, BrowserTab, css, open_blank_tab, role, wait }
import ./landmarks { first_world }
import ./viewer { invitation, is_all_over, ledger_shown, open_galaxy, play_for }

with test_tabs

const styles: [u8] = embed "../../style.css"

fn is_inside(box: BoundingBox, frame: BoundingBox) -> Bool {
  frame.x <= box.x <= frame.x + frame.width - box.width + 0.5
    and frame.y <= box.y <= frame.y + frame.height - box.height + 0.5
}

// Checks that each figure is on the line with its name, and that the figures, the tabs, the words
// and the buttons are all in the window and clear of each other.
fn expect_all_to_fit(tab: BrowserTab, width: Int, height: Int, figures: Int) {
  names = tab.bounding_boxes(css(":is(.ledger, .tally) dt"))
  numbers = tab.bounding_boxes(css(":is(.ledger, .tally) dd"))
  expect names.size == numbers.size == figures
  for k, name in names {
    expect name.height < 24.0 and (name.y - numbers[k].y).abs() < 4.0 and name.x < numbers[k].x
  }

  (window, tabs) = (
    BoundingBox { x: 0.0, y: 0.0, width: F64(width), height: F64(height) },
    tab.bounding_boxes(role(:tab)),
  )
  expect tabs.size == 5 and not tab.overflows_horizontally(css("[role=tablist]"))
  expect not tab.overflows_horizontally(css(".readout"))
  others = css(".bar, h2, .owner, .invitation, .legend li, .probe, .hint, button")
  boxes = (names + numbers + tab.bounding_boxes(others)).filter(box => box.width > 0.0)
  for k, box in boxes {
    expect is_inside(box, window)
    expect (window, box, boxes[..k].filter(other => other.overlaps(box))) == (window, box, [])
  }
}

test "every button fits on a phone's screen" {
  set_time_limit(2m)
  tab = open_blank_tab()
  tab.add_touch_screen()
  tab.resize(375, 667)
  tab.visit("/")
  for label in ["Starlight", "Planets", "Pour", "Pause", "Conditions", "Start over", "Help"] {
    box = tab.bounding_box(label)
    expect box.x >= 0.0 and box.x + box.width <= 375.0 and box.y + box.height <= 667.0
  }
}

test "the mass supplied isn't cut off on a narrow phone" {
  set_time_limit(6m)
  tab = open_galaxy()
  tab.resize(320, 568)
  box = tab.bounding_box(css(".total dd"))
  expect box.x + box.width <= 320.0
}

test "every figure shows in full in any window" {
  set_time_limit(6m)
  tab = open_galaxy()
  for (width, height) in [(280, 650), (320, 568), (360, 640), (390, 844), (568, 320), (800, 608)] {
    tab.resize(width, height)
    boxes = tab.bounding_boxes(css(".ledger :is(dt, dd)"))
    expect boxes.size == 8
    for k, box in boxes {
      expect box.x >= 0.0 and box.x + box.width <= F64(width) and box.y + box.height <= F64(height)
      expect boxes[..k].all(
        other => other.x + other.width <= box.x or other.y + other.height <= box.y + 2.0
      )
    }
  }
}

test "an upright phone shows the same With planets as a wide window" {
  set_time_limit(6m)
  tab = open_galaxy()
  figure = first_world().galaxy.disc.ledger().planets.with_commas()
  for (width, height) in [(1280, 800), (390, 800), (320, 568)] {
    tab.resize(width, height)
    expect tab.texts(css(".tally :is(dt, dd)")) == ["With planets", figure]
  }
}

// These sizes are on both sides of each limit in the styles.
test "With planets is whole, and clear of all else, in windows of every shape" {
  set_time_limit(6m)
  tab = open_galaxy()
  (tally, shown) = (css(".tally :is(dt, dd)"), tab.texts(css(".tally :is(dt, dd)")))
  others = css(".ledger :is(dt, dd), .bar, h1, h2, .legend li, .hint, button")

  // The Ash view has the longest legend.
  tab.press("3")
  for width in [320, 390, 568, 760, 761, 1280] {
    for height in [320, 520, 521, 568, 800, 1200] {
      if width < 568 and height < 568 { continue }
      tab.resize(width, height)
      expect tab.texts(tally) == shown and not tab.overflows_horizontally(tally)

      window = BoundingBox { x: 0.0, y: 0.0, width: F64(width), height: F64(height) }
      frames = [window] + tab.bounding_boxes(css(".readout, .tally"))
      (boxes, rest) = (tab.bounding_boxes(tally), tab.bounding_boxes(others))
      expect boxes.size == 2 and not boxes[0].overlaps(boxes[1])
      for box in boxes {
        expect box.width > 50.0 and box.height > 10.0
        expect frames.all(frame => is_inside(box, frame))
        expect not rest.any(other => other.overlaps(box))
      }
    }
  }
}

test "on a phone, a finger can choose Yours, and each figure is on the line with its name" {
  set_time_limit(6m)
  (width, height) = each((390, 800), (320, 568), (568, 320))
  tab = open_galaxy(has_touch_screen: true)
  tab.resize(width, height)
  tab.tap("Yours")
  expect tab.is_visible(invitation) and tab.is_visible("What's yours")
  expect_all_to_fit(tab, width, height, 6)

  // Some time has to pass for every figure to be long.
  for _ in 0..100 { tab.press("t") }
  wait(500ms)
  tab.press("f")
  play_for(tab, 10s)
  expect ledger_shown(tab).supplied > 10_000_000_000 and is_all_over(ledger_shown(tab), 100_000_000)
  expect_all_to_fit(tab, width, height, 6)
  for label in ["Starlight", "Gas", "Ash", "Planets"] {
    tab.tap(role(:tab, label))
    expect_all_to_fit(tab, width, height, 5)
  }
}

// These sizes are on both sides of each limit in the styles.
test "all the figures and the probe fit in windows of every shape" {
  set_time_limit(10m)
  tab = open_galaxy(has_touch_screen: each(false, true))
  for taps in [0, 100] {
    for _ in 0..taps { tab.press("t") }
    for width in [320, 374, 375, 568, 760, 761, 1280] {
      for height in [320, 374, 375, 520, 521, 568, 600, 601, 800] {
        if width < 568 and height < 568 { continue }
        tab.resize(width, height)
        tab.point_at(css("canvas"), F64(width) / 2.0, F64(height) / 2.0)
        wait(250ms)
        expect tab.is_visible("Under the pointer") == (width > 760 and height > 520)

        // The Gas view has the most lines in its legend.
        for (shortcut, figures) in [("2", 5), ("5", 6)] {
          tab.press(shortcut)
          expect_all_to_fit(tab, width, height, figures)
        }
      }
    }
  }
}

// A tab's questions can't tell that an element is see-through, so this reads the styles.
test "no style fades the figures out" {
  rules =
    styles.split('}').list().filter(rule => rule.contains(".readout") or rule.contains(".tally"))
  expect not rules.is_empty()
  for way in ["opacity", "transparent", "clip"] { expect not rules.any(rule => rule.contains(way)) }
}
