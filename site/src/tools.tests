import shading { vec2 }
import ./hand { Hand }
import ./rings { Point, cell_count }

type Pixels = Int where -12 <= it <= 12
type Milliseconds = Int where 1 <= it <= 300

// The pointer goes to a place, and stays for a `time` that may end in a frame.
data Step { x: Pixels, y: Pixels, time: Milliseconds, has_frame: Bool }
type Gesture = List<Step> where 1 <= it.size <= 3

// Out here about one cell in four is ready, so a small circle has one about as often as not.
fn brush_at(pixel: Vec2) -> Brush {
  Brush { tool: :spark, at: Point { x: 58.0, y: 0.0 } + pixel.to_f64() / 4.0, reach: 0.9 }
}

data Viewer {
  world: World = World(:unlit, 1),
  hand: Hand = Hand(),
  tools: Tools = Tools(),
  now: F64 = 0.0,
}

fn Viewer.frame(edit self) {
  @tools.apply(edit @world, @hand.take_work(@now), 0.1, pixel => brush_at(pixel))
}

// Returns the event of its release, which no frame has yet seen.
fn Viewer.press(edit self, gesture: Gesture) -> PointerEvent {
  var event = PointerEvent {}
  for k, step in gesture {
    event = PointerEvent { x: F64(step.x), y: F64(step.y), time_stamp: @now }
    if k == 0 { @hand.press(event) } else { _ = @hand.move(event) }
    @now += F64(step.time)
    if step.has_frame { @frame() }
  }

  event.time_stamp = @now
  @hand.lift(event)
  event
}

// How many ready cells have been lit, and how many cells have been chilled.
fn lit_and_chilled(before: World, after: World) -> (Int, Int) {
  var lit = 0, chilled = 0
  for id in 0..cell_count {
    (was, now) = (before.galaxy.disc.cells[id], after.galaxy.disc.cells[id])
    if was.can_form_stars() and not now.can_form_stars() { lit += 1 }
    if now.hot != was.hot { chilled += 1 }
  }

  (lit, chilled)
}

test "a press lights ready cells or chills one cell, and never both" (
  first: Gesture,
  second: Gesture,
) {
  set_time_limit(2m)
  var viewer = Viewer {}
  for gesture in [first, second] {
    before = copy viewer.world
    release = viewer.press(gesture)
    viewer.frame()
    (lit, chilled) = lit_and_chilled(before, viewer.world)
    expect chilled <= (if lit > 0 { 0 } else { 1 })

    // A quick or a still press is a tap. It leaves nothing ready, and if it lit nothing it does
    // just what one tap would.
    if gesture.size == 1 or gesture.sum(step => step.time) < 500 {
      brush = brush_at(Point { x: release.x, y: release.y }.to_f32())
      cells = viewer.world.galaxy.disc.cells
      expect not before.rotation().cells_near(brush.at, 0.9).any(id => cells[id].can_form_stars())

      var tapped = copy before
      tapped.tap(brush)
      expect lit > 0 or cells == tapped.galaxy.disc.cells
    }
  }
}

test "two presses do the same whether or not a frame comes between them" (
  first: Gesture,
  second: Gesture,
) {
  set_time_limit(2m)
  var slow = Viewer {}, quick = Viewer {}
  for gesture in [first, second] {
    _ = slow.press(gesture)
    slow.frame()
    _ = quick.press(gesture)
  }

  quick.frame()
  expect quick.world.galaxy.disc.ledger() == slow.world.galaxy.disc.ledger()
}

// The first pixel of the middle row where a tap would chill a cell, or else where it would light
// one.
fn first_pixel(chills: Bool) -> Vec2 {
  before = World(:unlit, 1)
  for x in -40..40 {
    var tapped = copy before
    tapped.tap(brush_at(vec2(F32(x), 0)))
    (lit, chilled) = lit_and_chilled(before, tapped)
    if (if chills { chilled } else { lit }) > 0 { return vec2(F32(x), 0) }
  }

  panic("no such pixel")
}

test "a key's tap is a press of its own, even while a pointer is held down" {
  (ready, hot) = (first_pixel(false), first_pixel(true))
  (held, tapped) = each((ready, hot), (hot, ready))
  var viewer = Viewer {}
  (before, event) = (copy viewer.world, PointerEvent { x: F64(held.x) })
  viewer.hand.press(event)
  viewer.now = 200.0
  viewer.frame()
  viewer.hand.tap(tapped)
  viewer.hand.lift(event)
  viewer.frame()
  (lit, chilled) = lit_and_chilled(before, viewer.world)
  expect lit > 0 and chilled == 1
}
