// The page's frames, with a GPU that comes and goes and a tab that's hidden. The page's other tests
// are in page/, by subject.
import test_tabs { css, open_tab, wait }
import ./rings { Point }
import ./page/viewer {
  brightness, color_around, ledger_shown, mouse, open_galaxy, pixel_of, set_in_view, watch,
}

with test_tabs

test "a browser that has no GPU is told so" {
  tab = open_tab("/")
  wait(100ms)
  expect tab.is_visible("This page needs WebGPU.")
}

test "the galaxy is just as it was after the GPU is lost and comes back" {
  set_time_limit(6m)
  tab = open_galaxy()
  mouse.tap(tab, pixel_of(Point { x: 40.0, y: 0.0 }))
  wait(500ms)
  before = ledger_shown(tab)

  tab.lose_gpu(3s)
  wait(2500ms)
  expect tab.is_visible("This page needs WebGPU.")
  watch(tab, 3s)
  expect not tab.is_visible("This page needs WebGPU.")
  expect ledger_shown(tab) == before and brightness(color_around(tab, Point.zero())) > 600
}

test "the galaxy goes on after the GPU is lost and comes back while the tab is hidden" {
  set_time_limit(6m)
  tab = open_galaxy()
  before = ledger_shown(tab)
  tab.hide()
  tab.lose_gpu(3s)
  wait(10s)
  tab.show()
  watch(tab, 500ms)
  expect ledger_shown(tab) == before and brightness(color_around(tab, Point.zero())) > 600
}

test "the viewer's galaxy outlives the GPU, whichever of its comings and goings a frame sees" {
  set_time_limit(6m)
  tab = open_galaxy()
  for is_seen_going in [true, false] {
    for is_seen_coming in [true, false] {
      for losses in 1..=2 {
        before = ledger_shown(tab)
        for _ in 0..losses {
          set_in_view(tab, is_seen_going)
          tab.lose_gpu(3s)
          wait(1s)
          set_in_view(tab, is_seen_coming)
          wait(4s)
        }

        tab.show()
        wait(500ms)
        expect ledger_shown(tab) == before
        mouse.tap(tab, pixel_of(Point { x: 40.0, y: 0.0 }))
        wait(500ms)
        expect ledger_shown(tab).supplied > before.supplied
      }
    }
  }
}

test "hardly any time passes in a hidden tab" {
  set_time_limit(6m)
  tab = open_galaxy()
  tab.click("Play")
  tab.hide()
  wait(10m)
  tab.show()
  wait(300ms)
  expect tab.texts(css(".readout h2")) == ["1,103 million years"]
}
