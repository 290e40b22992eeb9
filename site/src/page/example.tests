// The example in README.md, step by step.
import test_tabs { wait }
import ../rings { Point }
import ./viewer { ledger_shown, mouse, open_galaxy, pixel_of, start_over }

with test_tabs

test "a cloud that's poured in an empty sky and sparked has planets ten seconds later" {
  set_time_limit(6m)
  (tab, cloud) = (open_galaxy(), pixel_of(Point { x: 0.0, y: 40.0 }))
  start_over(tab, "An empty sky")
  mouse.tap(tab, cloud, held: 5s)
  wait(500ms)
  expect ledger_shown(tab).gas > 1_000_000_000

  tab.press("s")
  mouse.tap(tab, cloud)
  wait(500ms)
  expect ledger_shown(tab).stars > 0 and ledger_shown(tab).planets == 0

  for name in ["4", "f", "p"] { tab.press(name) }
  wait(10s)
  expect ledger_shown(tab).planets > 100_000_000
}
