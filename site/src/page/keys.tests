// The keyboard.
import test_tabs { BrowserTab, css, open_tab, wait }
import ../rings { Point }
import ./landmarks { first_world }
import ./viewer {
  brightness, colors_in_a_circle, figures_of, ledger_shown, mouse, open_galaxy, pixel_of,
  probe_shown, suns_poured, watch,
}

with test_tabs

// All that the keys can change without a GPU.
fn choices_shown(tab: BrowserTab) -> (List<Text>, Bool) {
  chosen =
    tab.texts(css(".caption, .hint")) + tab.texts(css("[aria-pressed=true], [aria-label=Play]"))
  (chosen, tab.is_disabled("Zoom out"))
}

// The galaxy has the focus, and the mouse is 480 pixels from the left and 304 from the top.
fn open_and_aim() -> BrowserTab {
  tab = open_galaxy()
  tab.press("tab")
  mouse.move(tab, pixel_of(Point { x: 20.0, y: 0.0 }))
  tab
}

fn hold_key(tab: BrowserTab, name: Str, repeats: Int) {
  tab.key_down(name)
  for _ in 0..repeats { tab.key_repeat(name) }
  tab.key_up(name)
}

// ## Shortcuts

test "keys switch the view and the tool, zoom, and open the help" {
  set_time_limit(2m)
  tab = open_tab("/")
  tab.press("3")
  expect tab.is_visible("Oxygen, from giants")
  tab.press("s")
  expect tab.is_visible("Tap or drag across a cold cloud to light it.")
  tab.press("p")
  expect tab.is_visible("Play")
  expect tab.is_disabled("Zoom out")
  tab.press("+")
  expect not tab.is_disabled("Zoom out")

  tab.press("?")
  expect tab.is_visible("Tap somewhere at random")
  tab.click("Back to the galaxy")
  expect not tab.is_visible("Tap somewhere at random")
}

test "the keys still zoom after a button has been pressed" {
  set_time_limit(2m)
  tab = open_tab("/")
  tab.click("Spark")
  tab.press("+")
  expect not tab.is_disabled("Zoom out")
}

test "keys turn fast forward on and off, and bring back the tool that pours" {
  tab = open_tab("/")
  for is_pressed in ["true", "false"] {
    tab.press("f")
    expect tab.attribute("Fast forward", "aria-pressed") == is_pressed and tab.is_visible("Pause")
  }

  tab.press("s")
  tab.press("g")
  expect tab.is_visible("Tap the galaxy to toss in gas, or hold to pour.")
}

test "fast forward leaves a paused galaxy paused" {
  set_time_limit(6m)
  tab = open_galaxy()
  tab.press("f")
  wait(2s)
  expect tab.attribute("Fast forward", "aria-pressed") == "true" and tab.is_visible("Play")
  expect tab.is_visible("1,100 million years") and ledger_shown(tab).stars == 3_788_354_041
}

test "holding P down pauses the galaxy, and leaves it paused" {
  tab = open_tab("/")
  hold_key(tab, "p", 1)
  expect tab.is_visible("Play")
}

test "a key does the same wherever the focus is, and holding it down doesn't undo that" {
  set_time_limit(2m)
  (plain, tab) = (open_tab("/"), open_tab("/"))
  for focused in ["Planets", "Spark", "Zoom in", "Conditions", "Start over"] {
    tab.focus(focused)
    for name in ["2", "3", "4", "5", "1", "s", "g", "p", "p", "f", "f", "+", "-", "=", "0"] {
      before = choices_shown(plain)
      plain.press(name)
      hold_key(tab, name, 1)
      expect choices_shown(tab) == choices_shown(plain) and choices_shown(plain) != before
    }
  }
}

// ## Aiming and tapping

test "with only a keyboard, the viewer can aim at a cloud, read it and spark it" {
  set_time_limit(6m)
  (tab, world) = (open_galaxy(), first_world())
  at = Point { x: 1.0, y: -0.5 }
  cell = world.cell_at(at) else panic("that's beyond the rim")
  tab.press("tab")
  for name in ["right", "right", "up"] { tab.press(name) }
  wait(500ms)
  expect probe_shown(tab) == figures_of(cell)

  // The aim shows even against the bright core.
  watch(tab, 250ms)
  (edge, beyond) = (colors_in_a_circle(tab, at, 6.3), colors_in_a_circle(tab, at, 7.0))
  expect edge.sum(brightness) < beyond.sum(brightness) * 9 / 10

  before = ledger_shown(tab)
  tab.press("enter")
  wait(500ms)
  expect 100_000_000 < ledger_shown(tab).supplied - before.supplied < 116_000_000
  expect tab.is_visible("Ready to spark.")

  for name in ["s", "enter"] { tab.press(name) }
  wait(500ms)
  expect tab.is_visible("Giants are burning here.")
}

test "the keys can aim wherever a mouse can point, and look around" {
  set_time_limit(6m)
  (tab, world) = (open_galaxy(), first_world())
  tab.press("tab")

  // A press goes half a ring, and each repeat goes two rings, as far as the window's edge.
  for (name, repeats, x, y) in [
    ("up", 10, 0.0, -20.5),
    ("left", 20, -40.5, -20.5),
    ("down", 35, -40.5, 50.0),
    ("right", 30, 20.0, 50.0),
    ("down", 30, 20.0, 76.0),
    ("up", 5, 20.0, 65.5),
  ] {
    hold_key(tab, name, repeats)
    wait(250ms)
    cell = world.cell_at(Point { x, y }) else panic("that's beyond the rim")
    expect probe_shown(tab) == figures_of(cell)
  }

  // At twice the size, the camera moves by ten rings.
  for name in ["+", "shift+right"] { tab.press(name) }
  wait(250ms)
  cell = world.cell_at(Point { x: 20.0, y: 32.75 }) else panic("that's beyond the rim")
  expect probe_shown(tab) == figures_of(cell)
  expect ledger_shown(tab) == world.galaxy.disc.ledger()
}

test "Enter taps once however long it's held, and T taps at each repeat" {
  set_time_limit(6m)
  tab = open_and_aim()
  hold_key(tab, "enter", 9)
  expect suns_poured(tab) == 107_989_709

  hold_key(tab, "t", 9)
  expect 1_000_000_000 < suns_poured(tab) - 107_989_709 < 1_160_000_000
}

test "a key does nothing while Ctrl, Alt or Meta is held" {
  set_time_limit(6m)
  tab = open_and_aim()
  tab.press("5")
  for modifier in ["ctrl", "alt", "meta"] {
    for name in ["enter", "t", "2"] { tab.press("{modifier}+{name}") }
    expect tab.is_visible("What's yours") and suns_poured(tab) == 0
  }

  tab.press("enter")
  expect suns_poured(tab) == 107_989_709
}
