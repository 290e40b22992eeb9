// The buttons, the menus and the help.
import test_tabs { css, open_tab, role, wait }
import ../disc { Ledger }
import ../galaxy
import ../rings { Point }
import ./landmarks { carried }
import ./viewer {
  brightness, color_around, color_at, flip_infall, ledger_shown, mouse, open_galaxy, pixel_of,
  play_for, probe_shown, set_spin, start_over, suns_in, suns_poured, watch,
}

with test_tabs

// ## Start over

test "the galaxy can start over from an empty sky, where dots mark the rings" {
  set_time_limit(6m)
  tab = open_galaxy()
  tab.click("Start over")
  tab.click("An empty sky")
  watch(tab, 500ms)
  expect brightness(color_around(tab, Point.zero())) < 90

  dot = rings.Rotation {}.center_of(rings.first_cell(79))
  expect color_at(tab, dot).b > color_at(tab, dot * 1.03).b + 50
  expect ledger_shown(tab) == Ledger {}

  tab.click("Conditions")
  expect not tab.is_checked("Gas drifts in")
}

test "the galaxy can start over from unlit gas, or from another grown spiral" {
  set_time_limit(6m)
  tab = open_galaxy()
  first = ledger_shown(tab)

  // An empty sky turns the infall off, and the others have to turn it on again.
  start_over(tab, "An empty sky")
  start_over(tab, "Unlit gas")
  gas = galaxy.Galaxy.new(1).disc.supplied
  expect ledger_shown(tab) == Ledger { gas, supplied: gas }
  expect tab.is_visible("0 million years")
  play_for(tab, 2s)
  expect ledger_shown(tab).supplied > gas

  start_over(tab, "A grown spiral")
  another = ledger_shown(tab)
  expect tab.is_visible("1,100 million years")
  expect another.supplied == first.supplied and another.stars != first.stars
  expect another.stars > first.stars / 2
}

test "starting over keeps the pause, the view, the tool, the speed, the spin and the zoom" {
  set_time_limit(6m)
  tab = open_galaxy()
  for name in ["5", "s", "f", "=", "="] { tab.press(name) }
  set_spin(tab, 50)
  start_over(tab, "An empty sky")
  expect tab.is_visible("Play") and tab.is_visible("0 million years")
  expect tab.texts(css("[role=tab][aria-selected=true]")) == ["Yours"]
  for label in ["Spark", "Fast forward"] { expect tab.attribute(label, "aria-pressed") == "true" }
  tab.click("Conditions")
  expect tab.value("Spin") == "50"
  tab.press("escape")

  // At four times the size, a tap has a quarter of the area.
  tab.press("g")
  mouse.tap(tab, pixel_of(Point.zero()))
  expect suns_poured(tab) == 27_895_824
}

// ## Conditions

test "gas drifts in just while its switch is on" {
  set_time_limit(6m)
  tab = open_galaxy()
  at_first = ledger_shown(tab)
  flip_infall(tab)
  play_for(tab, 2s)
  expect tab.is_visible("1,112 million years")
  expect ledger_shown(tab).supplied == at_first.supplied

  flip_infall(tab)
  play_for(tab, 2s)
  expect ledger_shown(tab).supplied > at_first.supplied

  start_over(tab, "An empty sky")
  play_for(tab, 2s)
  expect tab.is_visible("12 million years") and ledger_shown(tab) == Ledger {}

  flip_infall(tab)
  play_for(tab, 2s)
  expect ledger_shown(tab).supplied > 0
}

test "with no spin, a cloud stays where it was tossed" {
  set_time_limit(6m)
  (tab, rim) = (open_galaxy(), Point { x: 74.0, y: 0.0 })
  set_spin(tab, 0)
  mouse.tap(tab, pixel_of(rim))
  tab.click("Play")
  watch(tab, 2s)
  expect color_around(tab, rim).b > 110
}

test "at twice the spin, the rings go twice as far" {
  set_time_limit(6m)
  (tab, rim) = (open_galaxy(), Point { x: 74.0, y: 0.0 })
  set_spin(tab, 200)
  mouse.tap(tab, pixel_of(rim))
  play_for(tab, 2s)

  // The first of the twelve ticks was still at the usual spin.
  mouse.move(tab, pixel_of(carried(rim, 23.0 / 6.0)))
  wait(500ms)
  expect suns_in(probe_shown(tab)["Cold gas"]) > 3_000_000
}

// ## The views and the help

test "each view's key brings its own legend, with the right color beside each line" {
  (shortcut, swatches, lines) = each(
    ("1", ["nebula", "young", "stars"], ["Newborn giants", "Young stars", "Old stars"]),
    (
      "2",
      ["ready", "burning", "thin", "hot"],
      ["Ready to spark", "Giants burning", "Cold, but too thin", "Hot"],
    ),
    (
      "3",
      ["oxygen", "carbon", "iron"],
      ["Oxygen, from giants", "Carbon, from suns", "Iron, from white dwarfs"],
    ),
    (
      "4",
      ["worlds", "rich", "poor"],
      ["Stars with planets", "Cold gas with enough ash", "Cold gas with too little"],
    ),
    ("5", ["fresh", "used", "your-stars"], ["Your fresh gas", "Your used gas", "Your stars"]),
  )
  tab = open_tab("/")
  tab.press(if shortcut == "1" { "2" } else { "1" })
  tab.press(shortcut)
  for k, swatch in swatches { expect tab.texts(css(".legend .{swatch}")) == [lines[k]] }
}

test "Yours comes after Planets, and has a caption and a line in the help" {
  set_time_limit(2m)
  tab = open_tab("/")
  expect tab.texts(role(:tab)) == ["Starlight", "Gas", "Ash", "Planets", "Yours"]
  tab.click("Yours")
  expect tab.has_text(css(".caption"), "What became of the gas that you poured.")
  tab.press("?")
  expect tab.is_visible("Show what's yours")
    and tab.has_text(css("dialog"), "Yours follows the gas")
}

test "the help says that a tap can chill a cloud" {
  tab = open_tab("/")
  tab.press("?")
  expect tab.is_visible("A tap of Spark can chill a hot cloud and light it.")
}
