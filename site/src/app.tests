import test_tabs { BrowserTab, TestColor, css, open_blank_tab, open_tab, wait }

with test_tabs

// The galaxy's center is in the middle of this window.
fn open_galaxy() -> BrowserTab {
  tab = open_blank_tab()
  tab.add_gpu()
  tab.resize(480, 320)
  tab.set_frame_rate(4)
  tab.visit("/")
  wait(500ms)
  tab
}

fn color(tab: BrowserTab, x: F64, y: F64) -> TestColor { tab.color_at(css("canvas"), x, y) }

fn brightness(color: TestColor) -> Int { color.r + color.g + color.b }

test "the first screen has a bright golden core, in a dark sky" {
  tab = open_galaxy()
  core = color(tab, 240.0, 160.0)
  expect brightness(core) > 500 and core.r > core.g > core.b
  expect brightness(color(tab, 10.0, 10.0)) < 90
}

test "a browser that has no GPU is told so" {
  tab = open_tab("/")
  wait(100ms)
  expect tab.is_visible("This page needs WebGPU.")
}
