// That everything fits, in windows of every shape.
import test_tabs { BoundingBox, BrowserTab, css, open_blank_tab, role, wait }
import ./landmarks { first_world }
import ./viewer { Pixel, invitation, is_all_over, ledger_shown, mouse, open_galaxy, play_for }

with test_tabs

const styles: [u8] = embed "../../style.css"

// Returns the window's box.
fn resize(tab: BrowserTab, width: Int, height: Int) -> BoundingBox {
  tab.resize(width, height)
  BoundingBox { x: 0.0, y: 0.0, width: F64(width), height: F64(height) }
}

fn is_inside(box: BoundingBox, frame: BoundingBox, slack: F64 = 0.0) -> Bool {
  frame.x <= box.x <= frame.x + frame.width - box.width + slack
    and frame.y <= box.y <= frame.y + frame.height - box.height + slack
}

// Whether a box is read after another, which is to its left or on an earlier line.
fn comes_after(box: BoundingBox, other: BoundingBox) -> Bool {
  other.x + other.width <= box.x or other.y + other.height <= box.y + 2.0
}

// Checks that the boxes are all in the window, and clear of each other.
fn expect_room_for(window: BoundingBox, boxes: [BoundingBox]) {
  for k, box in boxes {
    expect (window, box, is_inside(box, window)) == (window, box, true)
    expect (window, box, boxes[..k].filter(other => other.overlaps(box))) == (window, box, [])
  }
}

// Checks that there are `count` figures in order, each of them whole and on the line with its name.
// Returns the boxes of the names and the figures.
fn expect_figures_to_fit(tab: BrowserTab, window: BoundingBox, count: Int) -> List<BoundingBox> {
  var boxes = List<BoundingBox>()
  panel = tab.bounding_box(css(".readout"))
  for list in [".ledger", ".tally"] {
    (frame, parts) = (tab.bounding_box(css(list)), css("{list} :is(dt, dd)"))
    expect is_inside(frame, panel, slack: 0.5) and not tab.overflows_horizontally(parts)
    for box in tab.bounding_boxes(parts) {
      expect is_inside(box, frame, slack: 0.5) and boxes.all(other => comes_after(box, other))
      boxes.push(box)
    }
  }

  expect boxes.size == 2 * count
  for k in 0..count {
    (name, figure) = (boxes[2 * k], boxes[2 * k + 1])
    expect 10.0 < name.height < 24.0 and figure.height > 10.0
    expect (name.y - figure.y).abs() < 4.0 and name.x < figure.x
  }

  expect_room_for(window, boxes)
  boxes
}

// The same, and that there's room for the tabs, the words and the buttons too.
fn expect_all_to_fit(tab: BrowserTab, window: BoundingBox, count: Int) {
  figures = expect_figures_to_fit(tab, window, count)
  expect tab.bounding_boxes(role(:tab)).size == 5
  expect not tab.overflows_horizontally(css("[role=tablist], .readout"))
  others = css(".bar, h2, .owner, .invitation, .legend li, .probe, .hint, button")
  expect_room_for(window, figures + tab.bounding_boxes(others).filter(box => box.width > 0.0))

  // On a phone, the title's box reaches under the Help button.
  expect_room_for(window, figures + [tab.bounding_box(css("h1"))])
}

test "every button fits on a phone's screen" {
  set_time_limit(2m)
  tab = open_blank_tab()
  tab.add_touch_screen()
  window = resize(tab, 375, 667)
  tab.visit("/")
  labels = ["Starlight", "Planets", "Pour", "Pause", "Conditions", "Start over", "Help"]
  expect_room_for(window, labels.map(label => tab.bounding_box(label)))
}

test "every figure shows in full in any window" {
  set_time_limit(6m)
  tab = open_galaxy()
  for (width, height) in [(280, 650), (320, 568), (360, 640), (390, 844), (568, 320), (800, 608)] {
    _ = expect_figures_to_fit(tab, resize(tab, width, height), 5)
  }
}

test "an upright phone shows the same With planets as a wide window" {
  set_time_limit(6m)
  tab = open_galaxy()
  figure = first_world().galaxy.disc.ledger().planets.with_commas()
  for (width, height) in [(1280, 800), (390, 800), (320, 568)] {
    tab.resize(width, height)
    expect tab.texts(css(".tally :is(dt, dd)")) == ["With planets", figure]
  }
}

test "With planets is whole, and clear of all else, beside the longest legend" {
  set_time_limit(6m)
  (tab, tally) = (open_galaxy(), css(".tally :is(dt, dd)"))
  shown = tab.texts(tally)

  // That's the Ash view's.
  tab.press("3")
  for width in [320, 390, 568, 760, 761, 1280] {
    for height in [320, 520, 521, 568, 800, 1200] {
      if width < 568 and height < 568 { continue }
      expect_all_to_fit(tab, resize(tab, width, height), 5)
      expect tab.texts(tally) == shown and tab.bounding_boxes(tally).all(box => box.width > 50.0)
    }
  }
}

test "on a phone, a finger can choose Yours, and each figure is on the line with its name" {
  set_time_limit(6m)
  (width, height) = each((390, 800), (320, 568), (568, 320))
  tab = open_galaxy(has_touch_screen: true)
  window = resize(tab, width, height)
  tab.tap("Yours")
  expect tab.is_visible(invitation) and tab.is_visible("What's yours")
  expect_all_to_fit(tab, window, 6)

  // Some time has to pass for every figure to be long.
  for _ in 0..100 { tab.press("t") }
  wait(500ms)
  tab.press("f")
  play_for(tab, 10s)
  expect ledger_shown(tab).supplied > 10_000_000_000 and is_all_over(ledger_shown(tab), 100_000_000)
  expect_all_to_fit(tab, window, 6)
  for label in ["Starlight", "Gas", "Ash", "Planets"] {
    tab.tap(role(:tab, label))
    expect_all_to_fit(tab, window, 5)
  }
}

// These sizes are on both sides of each limit in the styles.
test "all the figures and the probe fit in windows of every shape" {
  set_time_limit(10m)
  tab = open_galaxy(has_touch_screen: each(false, true))
  for taps in [0, 100] {
    for _ in 0..taps { tab.press("t") }
    for width in [320, 374, 375, 568, 760, 761, 1280] {
      for height in [320, 374, 375, 520, 521, 568, 600, 601, 800] {
        if width < 568 and height < 568 { continue }
        window = resize(tab, width, height)
        mouse.move(tab, Pixel { x: window.width / 2.0, y: window.height / 2.0, within: "canvas" })
        wait(250ms)
        expect tab.is_visible("Under the pointer") == (width > 760 and height > 520)

        // The Gas view has the most lines in its legend.
        for (shortcut, figures) in [("2", 5), ("5", 6)] {
          tab.press(shortcut)
          expect_all_to_fit(tab, window, figures)
        }
      }
    }
  }
}

// A tab's questions can't tell that an element is see-through, so this reads the styles.
test "no style fades the figures out" {
  rules =
    styles.split('}').list().filter(rule => rule.contains(".readout") or rule.contains(".tally"))
  expect not rules.is_empty()
  for way in ["opacity", "transparent", "clip"] { expect not rules.any(rule => rule.contains(way)) }
}
