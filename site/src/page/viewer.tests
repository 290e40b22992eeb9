// What a viewer does and sees, for the page's tests. Places are in the galaxy, before any zooming.
import test_tabs { BrowserTab, TestColor, css, open_blank_tab, wait }
import ../cell { Cell }
import ../disc
import ../rings { Point }
import ./landmarks { circle }

// In this window, a ring is four pixels wide, and the galaxy's center is at (400, 304). It opens
// paused, as it does for anyone who asks for less motion.
pub fn open_galaxy(has_touch_screen: Bool = false) -> BrowserTab {
  tab = open_blank_tab()
  if has_touch_screen { tab.add_touch_screen() }
  tab.add_gpu()
  tab.resize(800, 608)
  tab.set_frame_rate(4)
  tab.set_reduced_motion(true)
  tab.visit("/")
  wait(100ms)
  tab.set_gpu_drawing(false)
  tab
}

pub fn color_at(tab: BrowserTab, at: Point) -> TestColor {
  tab.color_at(css("canvas"), 400.0 + at.x * 4.0, 304.0 + at.y * 4.0)
}

pub fn brightness(color: TestColor) -> Int { color.r + color.g + color.b }

// The mean color of a few pixels around a place, which evens out the wisps and single stars.
pub fn color_around(tab: BrowserTab, at: Point) -> TestColor {
  var sum = TestColor {}
  for (x, y) in [(0.0, 0.0), (0.5, 0.0), (-0.5, 0.0), (0.0, 0.5), (0.0, -0.5)] {
    color = color_at(tab, at + Point { x, y })
    sum = TestColor { r: sum.r + color.r, g: sum.g + color.g, b: sum.b + color.b }
  }

  TestColor { r: sum.r / 5, g: sum.g / 5, b: sum.b / 5 }
}

pub fn colors_in_a_circle(
  tab: BrowserTab,
  center: Point,
  radius: F64,
  count: Size = 24,
) -> List<TestColor> {
  circle(center, radius, count).map(at => color_at(tab, at))
}

pub fn point_at(tab: BrowserTab, at: Point) {
  tab.point_at(css("canvas"), 400.0 + at.x * 4.0, 304.0 + at.y * 4.0)
}

pub fn tap(tab: BrowserTab, at: Point) {
  point_at(tab, at)
  tab.pointer_down()
  tab.pointer_up()
}

pub type Pointer = mouse | finger

// This presses whatever is at a place, which may be the backdrop of a menu.
pub fn Pointer.press(self, tab: BrowserTab, at: Point) {
  @press_pixel(tab, Point { x: 400.0 + at.x * 4.0, y: 304.0 + at.y * 4.0 })
}

// A `pixel` is measured from the top left corner of a window of any size.
pub fn Pointer.press_pixel(self, tab: BrowserTab, pixel: Point) {
  if self == :finger { return tab.finger_down(css("body"), pixel.x, pixel.y) }
  tab.point_at(css("body"), pixel.x, pixel.y)
  tab.pointer_down()
}

pub fn Pointer.click_pixel(self, tab: BrowserTab, pixel: Point, held: Duration = 0s) {
  @press_pixel(tab, pixel)
  wait(held)
  @release(tab)
}

// Clicks the middle of a button, and returns that pixel.
pub fn Pointer.click_on(self, tab: BrowserTab, button: Str) -> Point {
  box = tab.bounding_box(button)
  (x, y) = (box.width / 2.0, box.height / 2.0)
  if self == :finger {
    tab.finger_down(button, x, y)
  } else {
    tab.point_at(button, x, y)
    tab.pointer_down()
  }

  @release(tab)
  Point { x: box.x + x, y: box.y + y }
}

pub fn Pointer.drag(self, tab: BrowserTab, to: Point) {
  (x, y) = (400.0 + to.x * 4.0, 304.0 + to.y * 4.0)
  if self == :finger { tab.finger_move(css("body"), x, y) } else { tab.point_at(css("body"), x, y) }
}

pub fn Pointer.release(self, tab: BrowserTab) {
  if self == :finger { tab.finger_up() } else { tab.pointer_up() }
}

// Whether a tap changes the ledger.
pub fn Pointer.tap_works(self, tab: BrowserTab, at: Point) -> Bool {
  before = ledger_shown(tab)
  @press(tab, at)
  @release(tab)
  wait(500ms)
  ledger_shown(tab) != before
}

// A drag that takes a tenth of a second.
pub fn flick(tab: BrowserTab, from: Point, to: Point) {
  point_at(tab, from)
  tab.pointer_down()
  wait(50ms)
  point_at(tab, to)
  wait(50ms)
  tab.pointer_up()
}

// Lets time pass. Only the last frame is drawn, since the tests' GPU is slow.
pub fn watch(tab: BrowserTab, time: Duration) {
  wait(time - 250ms)
  tab.set_gpu_drawing(true)
  wait(250ms)
  tab.set_gpu_drawing(false)
}

// The ledger's four figures, then With planets, and then Reborn if it's there.
pub fn figures_shown(tab: BrowserTab) -> List<Int> {
  tab.texts(css(":is(.ledger, .tally) dd"))
    .map(text => text.replace(",", "").to_int() else panic("not a number"))
}

pub fn ledger_shown(tab: BrowserTab) -> disc.Ledger {
  figures = figures_shown(tab)
  disc.Ledger { gas: figures[0], stars: figures[1], remnants: figures[2], supplied: figures[3] }
}

// Reads Suns poured in the Yours view, once the figures have caught up.
pub fn suns_poured(tab: BrowserTab) -> Int {
  tab.press("5")
  wait(500ms)
  ledger_shown(tab).supplied
}

pub fn switch_to(tab: BrowserTab, label: Str) {
  tab.click(label)
  watch(tab, 500ms)
}

pub fn start_over(tab: BrowserTab, beginning: Str) {
  tab.click("Start over")
  tab.click(beginning)
  wait(500ms)
}

// Plays a paused galaxy, and pauses it again until the figures have caught up.
pub fn play_for(tab: BrowserTab, time: Duration) {
  tab.click("Play")
  wait(time)
  tab.click("Pause")
  wait(500ms)
}

pub fn set_in_view(tab: BrowserTab, is_in_view: Bool) {
  if is_in_view { tab.show() } else { tab.hide() }
}

pub fn change_tab_and_return(tab: BrowserTab) {
  tab.hide()
  tab.show()
}

pub fn set_spin(tab: BrowserTab, percent: Int) {
  tab.click("Conditions")
  tab.type("Spin", "{percent}")
  expect tab.has_text(css("main"), "Spin: {percent}%")
  tab.press("escape")
}

pub fn flip_infall(tab: BrowserTab) {
  tab.click("Conditions")
  tab.click("Gas drifts in")
  tab.press("escape")
}

// Spreads two fingers, which magnifies four times about a place.
pub fn pinch_open(tab: BrowserTab, at: Point) {
  (canvas, x, y) = (css("canvas"), 400.0 + at.x * 4.0, 304.0 + at.y * 4.0)
  tab.finger_down(canvas, x - 12.0, y, 1)
  tab.finger_down(canvas, x + 12.0, y, 2)
  tab.finger_move(canvas, x - 48.0, y, 1)
  tab.finger_move(canvas, x + 48.0, y, 2)
  tab.finger_up(1)
  tab.finger_up(2)
}

pub fn click_twice(tab: BrowserTab, pixel: Point) {
  Pointer.mouse.click_pixel(tab, pixel)
  wait(120ms)
  Pointer.mouse.click_pixel(tab, pixel)
  wait(500ms)
}

// The figures under the pointer, as they should be written.
pub fn figures_of(cell: Cell) -> List<Text> {
  percent = (F64(cell.cold.ash()) / F64(cell.cold.mass()) * 10_000.0).floor() / 100.0
  [
    cell.cold.mass().with_commas(),
    "{percent.to_fixed(2)}%",
    cell.stars().with_commas(),
    cell.planets().with_commas(),
    cell.yours().with_commas(),
  ]
}

pub const invitation = "Pour some gas to follow it here."
