// What a viewer does and sees, for the page's tests. A Point is a place in the galaxy, before any
// zooming.
import test_tabs { BrowserTab, TestColor, css, open_blank_tab, wait }
import ../cell { Cell }
import ../disc { Ledger }
import ../rings { Point }
import ./landmarks { circle }

// It opens paused, as it does for anyone who asks for less motion.
pub fn open_galaxy(has_touch_screen: Bool = false) -> BrowserTab {
  tab = open_blank_tab()
  if has_touch_screen { tab.add_touch_screen() }
  tab.add_gpu()
  tab.resize(800, 608)
  tab.set_frame_rate(4)
  tab.set_reduced_motion(true)
  tab.visit("/")
  wait(100ms)
  tab.set_gpu_drawing(false)
  tab
}

// This is measured from the top left corner of a window of any size. A pointer there meets whatever
// is on top, such as a menu's backdrop, but its step fails if that isn't `within` this selector.
pub data Pixel { x: F64, y: F64, within: Text = "body" }

// Where a place is in the window that `open_galaxy` makes. Nothing may cover the galaxy there.
pub fn pixel_of(at: Point) -> Pixel {
  Pixel { x: 400.0 + at.x * 4.0, y: 304.0 + at.y * 4.0, within: "canvas" }
}

// ## The mouse and fingers

pub type Pointer = mouse | finger
pub const mouse = Pointer.mouse
pub const finger = Pointer.finger

pub fn Pointer.move(self, tab: BrowserTab, to: Pixel) {
  (element, x, y) = (css(to.within), to.x, to.y)
  if self == :finger { tab.finger_move(element, x, y) } else { tab.point_at(element, x, y) }
}

pub fn Pointer.press(self, tab: BrowserTab, at: Pixel) {
  @press_on(tab, css(at.within), at.x, at.y)
}

pub fn Pointer.press_on(self, tab: BrowserTab, element: Str, x: F64, y: F64) {
  if self == :finger { return tab.finger_down(element, x, y) }
  tab.point_at(element, x, y)
  tab.pointer_down()
}

pub fn Pointer.release(self, tab: BrowserTab) {
  if self == :finger { tab.finger_up() } else { tab.pointer_up() }
}

pub fn Pointer.tap(self, tab: BrowserTab, at: Pixel, held: Duration = 0s) {
  @press(tab, at)
  wait(held)
  @release(tab)
}

pub fn Pointer.tap_twice(self, tab: BrowserTab, at: Pixel) {
  @tap(tab, at)
  wait(120ms)
  @tap(tab, at)
  wait(500ms)
}

// Taps the middle of a button, and returns that pixel.
pub fn Pointer.tap_on(self, tab: BrowserTab, button: Str) -> Pixel {
  box = tab.bounding_box(button)
  (x, y) = (box.width / 2.0, box.height / 2.0)
  @press_on(tab, button, x, y)
  @release(tab)
  Pixel { x: box.x + x, y: box.y + y }
}

// Whether a tap changes the ledger.
pub fn Pointer.tap_works(self, tab: BrowserTab, at: Pixel) -> Bool {
  before = ledger_shown(tab)
  @tap(tab, at)
  wait(500ms)
  ledger_shown(tab) != before
}

// A drag that takes a tenth of a second.
pub fn Pointer.flick(self, tab: BrowserTab, from: Pixel, to: Pixel) {
  @press(tab, from)
  wait(50ms)
  @move(tab, to)
  wait(50ms)
  @release(tab)
}

// Spreads two fingers, which magnifies four times about a place.
pub fn pinch_open(tab: BrowserTab, at: Point) {
  (canvas, Pixel { x, y, .. }) = (css("canvas"), pixel_of(at))
  tab.finger_down(canvas, x - 12.0, y, 1)
  tab.finger_down(canvas, x + 12.0, y, 2)
  tab.finger_move(canvas, x - 48.0, y, 1)
  tab.finger_move(canvas, x + 48.0, y, 2)
  tab.finger_up(1)
  tab.finger_up(2)
}

// ## The picture

pub fn color_at(tab: BrowserTab, at: Point) -> TestColor {
  Pixel { x, y, .. } = pixel_of(at)
  tab.color_at(css("canvas"), x, y)
}

pub fn brightness(color: TestColor) -> Int { color.r + color.g + color.b }

// The mean color of a few pixels around a place, which evens out the wisps and single stars.
pub fn color_around(tab: BrowserTab, at: Point) -> TestColor {
  var sum = TestColor {}
  for (x, y) in [(0.0, 0.0), (0.5, 0.0), (-0.5, 0.0), (0.0, 0.5), (0.0, -0.5)] {
    color = color_at(tab, at + Point { x, y })
    sum = TestColor { r: sum.r + color.r, g: sum.g + color.g, b: sum.b + color.b }
  }

  TestColor { r: sum.r / 5, g: sum.g / 5, b: sum.b / 5 }
}

pub fn colors_in_a_circle(
  tab: BrowserTab,
  center: Point,
  radius: F64,
  count: Size = 24,
) -> List<TestColor> {
  circle(center, radius, count).map(at => color_at(tab, at))
}

// Lets time pass. Only the last frame is drawn, since the tests' GPU is slow.
pub fn watch(tab: BrowserTab, time: Duration) {
  wait(time - 250ms)
  tab.set_gpu_drawing(true)
  wait(250ms)
  tab.set_gpu_drawing(false)
}

// ## The controls and the tab

pub fn switch_to(tab: BrowserTab, label: Str) {
  tab.click(label)
  watch(tab, 500ms)
}

pub fn start_over(tab: BrowserTab, beginning: Str) {
  tab.click("Start over")
  tab.click(beginning)
  wait(500ms)
}

// Plays a paused galaxy, and pauses it again until the figures have caught up.
pub fn play_for(tab: BrowserTab, time: Duration) {
  tab.click("Play")
  wait(time)
  tab.click("Pause")
  wait(500ms)
}

pub fn set_in_view(tab: BrowserTab, is_in_view: Bool) {
  if is_in_view { tab.show() } else { tab.hide() }
}

pub fn change_tab_and_return(tab: BrowserTab) {
  tab.hide()
  tab.show()
}

pub fn set_spin(tab: BrowserTab, percent: Int) {
  tab.click("Conditions")
  tab.type("Spin", "{percent}")
  expect tab.has_text(css("main"), "Spin: {percent}%")
  tab.press("escape")
}

pub fn flip_infall(tab: BrowserTab) {
  tab.click("Conditions")
  tab.click("Gas drifts in")
  tab.press("escape")
}

// ## The figures

// The figures in one part of the page, by their names.
fn figures_in(tab: BrowserTab, part: Str) -> Map<Text, Text> {
  texts = tab.texts(css("{part} :is(dt, dd)"))
  Map.of(List.filled_by(texts.size / 2, k => (texts[2 * k], texts[2 * k + 1])), pair => pair)
}

pub fn suns_in(figure: Str) -> Int { figure.replace(",", "").to_int() else panic("not a number") }

// The galaxy's ledger, or in the Yours view the viewer's.
pub fn ledger_shown(tab: BrowserTab) -> Ledger {
  figures = figures_in(tab, ":is(.ledger, .tally)")
  reborn = figures.get("Reborn").map(figure => suns_in(figure))
  expect figures.size == if reborn is none { 5 } else { 6 }
  Ledger {
    gas: suns_in(figures["Gas"]),
    stars: suns_in(figures["Stars"]),
    remnants: suns_in(figures["Remnants"]),
    supplied: suns_in(figures[if reborn is none { "Suns supplied" } else { "Suns poured" }]),
    planets: suns_in(figures["With planets"]),
    reborn,
  }
}

// Whether every figure of the viewer's ledger is more than this.
pub fn is_all_over(yours: Ledger, least: Int) -> Bool {
  Ledger { gas, stars, remnants, supplied, planets, reborn } = yours
  reborn is some(suns) and [gas, stars, remnants, supplied, planets, suns].all(it => it > least)
}

// Reads Suns poured in the Yours view, once the figures have caught up.
pub fn suns_poured(tab: BrowserTab) -> Int {
  tab.press("5")
  wait(500ms)
  ledger_shown(tab).supplied
}

pub fn probe_shown(tab: BrowserTab) -> Map<Text, Text> { figures_in(tab, ".probe") }

// The probe's figures for a cell, as they should be written.
pub fn figures_of(cell: Cell) -> Map<Text, Text> {
  percent = (F64(cell.cold.ash()) / F64(cell.cold.mass()) * 10_000.0).floor() / 100.0
  var figures = Map<Text, Text>()
  figures["Cold gas"] = cell.cold.mass().with_commas()
  figures["Ash in it"] = "{percent.to_fixed(2)}%"
  figures["Stars"] = cell.stars().with_commas()
  figures["With planets"] = cell.planets().with_commas()
  figures["Yours"] = cell.yours().with_commas()
  figures
}

pub const invitation = "Pour some gas to follow it here."
