import ./intent { Release }

type Pixels = Int where -60 <= it <= 60
type Milliseconds = Int where 1 <= it <= 200

// A move of the pointer, which may be followed by a frame.
data Step { dx: Pixels, dy: Pixels, time: Milliseconds, has_frame: Bool }
type Steps = List<Step> where it.size <= 8

// What came of a gesture. `path` is where its pointer went, and `panned` is how far the camera did.
data Outcome { path: List<Vec2>, taps: List<Vec2>, held: List<Vec2>, panned: Vec2 }

fn Outcome.add(edit self, work: Work) {
  for use in work.uses {
    if use.is_tap { @taps.push(use.at) } else { @held.push(use.at) }
  }
}

fn drag(
  edit hand: Hand,
  start: PointerEvent,
  steps: [Step],
  closes_panel: Bool = false,
) -> Outcome {
  var event = copy start
  var outcome = Outcome { path: [place_of(event)], taps: [], held: [], panned: Vec2.zero() }
  hand.note(Landing { closes_panel })
  hand.press(event)
  for step in steps {
    event.x += F64(step.dx)
    event.y += F64(step.dy)
    event.time_stamp += F64(step.time)
    outcome.path.push(place_of(event))
    if hand.move(event) is some(motion) { outcome.panned += vec2(F32(motion.dx), F32(motion.dy)) }
    if step.has_frame { outcome.add(hand.take_work(event.time_stamp)) }
  }

  hand.lift(event)
  outcome.add(hand.take_work(event.time_stamp))

  // Once it's over, nothing more comes of it.
  expect hand.take_work(event.time_stamp + 1000.0) == Work {}
  outcome
}

// Places all along a path, less than a pixel apart.
fn finely(path: [Vec2]) -> List<Vec2> {
  var places = List<Vec2>()
  for k, to in path {
    from = path[max(k - 1, 0)]
    for part in 0..=100 { places.push(from.mix(to, F32(part) / 100)) }
  }

  places
}

test "the tool is used all along a drag, at any speed, and nowhere else" (steps: Steps) {
  var hand = Hand()
  outcome = drag(edit hand, PointerEvent { touch: each(false, true) }, steps)
  (path, used) = (finely(outcome.path), outcome.taps + outcome.held)
  expect path.all(at => used.any(place => (place - at).length() <= 3.6))
  expect used.all(place => path.any(at => (place - at).length() < 1))
  expect outcome.panned == Vec2.zero()
}

test "the end of a drag is used even if it's short enough to count as a tap" {
  var hand = Hand()
  steps = [
    Step { dx: 0, dy: 0, time: 121, has_frame: true },
    Step { dx: 4, dy: 0, time: 1, has_frame: false },
    Step { dx: 0, dy: 4, time: 1, has_frame: false },
  ]

  expect drag(edit hand, PointerEvent { touch: true }, steps).held.has(vec2(4, 0))
}

test "a press is a tap, or else is held long enough to pour about as much" (steps: Steps) {
  var hand = Hand()
  taps = drag(edit hand, PointerEvent {}, steps).taps
  expect taps.size == 1 or (taps.is_empty() and steps.sum(step => step.time) >= 500)
}

test "a drag with another button moves the camera, and uses no tool" (steps: Steps) {
  var hand = Hand()
  far = Step { dx: 60, dy: 0, time: 200, has_frame: true }
  outcome = drag(edit hand, PointerEvent { button: each(1, 2) }, [far] + steps)
  expect outcome.taps.is_empty() and outcome.held.is_empty()
  expect outcome.panned == outcome.path[outcome.path.size - 1]
}

test "nothing comes of a press once the hand has let go, and the next is as usual" (steps: Steps) {
  var hand = Hand(), new_hand = Hand()
  stale = PointerEvent { id: 1, touch: each(false, true), button: each(0, 2) }
  moved = PointerEvent { ..stale, x: 90.0, time_stamp: 300.0 }
  hand.press(stale)
  _ = hand.move(PointerEvent { ..stale, x: 40.0, time_stamp: 50.0 })
  hand.let_go()
  expect hand.move(moved) is none
  if each(false, true) { hand.lift(moved) }
  expect hand.take_work(400.0) == Work {}

  next = PointerEvent { id: each(1, 2), touch: stale.touch, time_stamp: 500.0 }
  expect drag(edit hand, next, steps) == drag(edit new_hand, next, steps)
}

test "a pointer that was let go of can't end another's press" {
  var hand = Hand()
  stale = PointerEvent { id: 1, touch: true }
  hand.press(stale)
  hand.let_go()
  hand.press(PointerEvent { id: 2, touch: true, x: 30.0 })
  if each(false, true) { hand.lift(stale) } else { hand.cancel(stale) }
  expect hand.take_work(200.0).uses.map(use => (use.at, use.is_tap)) == [(vec2(30, 0), false)]
}

test "a press that closes a panel does nothing else, and the next is as usual" (steps: Steps) {
  var hand = Hand(), new_hand = Hand()
  start = PointerEvent { touch: each(false, true), button: each(0, 2) }
  outcome = drag(edit hand, start, steps, closes_panel: true)
  expect outcome.taps.is_empty() and outcome.held.is_empty() and outcome.panned == Vec2.zero()

  // That holds even after a press whose release was never heard.
  if each(false, true) {
    hand.note(Landing { closes_panel: true })
    hand.press(start)
  }

  expect drag(edit hand, start, steps) == drag(edit new_hand, start, steps)
}

test "a finger that joins one that closed a panel does nothing either" (steps: Steps) {
  var hand = Hand()
  hand.note(Landing { closes_panel: true })
  hand.press(PointerEvent { id: 1, touch: true, x: 200.0 })
  outcome = drag(edit hand, PointerEvent { id: 2, touch: true }, steps)
  expect outcome.taps.is_empty() and outcome.held.is_empty() and outcome.panned == Vec2.zero()
}

test "two fingers use no tool, even if the first has begun to move" (steps: Steps) {
  var hand = Hand()
  first = PointerEvent { id: 1, touch: true, x: 200.0 }
  moved = PointerEvent { ..first, x: 240.0, time_stamp: 50.0 }
  hand.press(first)
  _ = hand.move(moved)
  expect hand.take_work(60.0) == Work {}

  outcome = drag(edit hand, PointerEvent { id: 2, touch: true, time_stamp: 70.0 }, steps)
  hand.lift(PointerEvent { ..moved, time_stamp: 70.0 + F64(steps.sum(step => step.time)) })
  expect outcome.taps.is_empty() and outcome.held.is_empty()
  expect hand.take_work(9000.0) == Work {}
}

type Delay = Int where 0 <= it <= 1000

test "a press is stray just if it's within half a second and 30 pixels of a button that went" (
  x: Pixels,
  y: Pixels,
  delay: Delay,
  steps: Steps,
) {
  (dx, dy, time) = each((x, y, delay), (18, -24, 500), (18, -24, 501), (19, -24, 0))
  var hand = Hand(), new_hand = Hand()
  hand.note(Landing { uncovered_by: Release { at: vec2(100, 200), time: 7000.0 } })
  start = PointerEvent {
    x: F64(100 + dx),
    y: F64(200 + dy),
    time_stamp: F64(7000 + time),
    touch: each(false, true),
    button: each(0, 2),
  }

  // The right button uses no tool, and so has nothing to lose.
  (outcome, usual) = (drag(edit hand, start, steps), drag(edit new_hand, start, steps))
  is_stray = time <= 500 and dx * dx + dy * dy <= 900
  expect outcome == if is_stray { Outcome { ..usual, taps: [], held: [] } } else { usual }
}

test "the third of three quick clicks is stray too, and a pinch that begins there still zooms" {
  var hand = Hand()
  hand.note(Landing { uncovered_by: Release { at: Vec2.zero(), time: 0.0 } })
  for time_stamp in [120.0, 240.0] {
    expect drag(edit hand, PointerEvent { time_stamp }, []).taps.is_empty()
  }

  hand.press(PointerEvent { id: 1, touch: true, time_stamp: 300.0 })
  hand.press(PointerEvent { id: 2, touch: true, x: 50.0, time_stamp: 300.0 })
  expect hand.move(PointerEvent { id: 2, touch: true, x: 100.0, time_stamp: 400.0 })?.scale == 2.0
}

test "a finger does nothing while another is off the canvas, but a mouse is as usual" (
  steps: Steps,
) {
  var hand = Hand(), new_hand = Hand()
  start = PointerEvent { touch: each(false, true) }
  hand.note(Landing { finger: :first })
  hand.note(Landing { finger: :another })
  (outcome, usual) = (drag(edit hand, start, steps), drag(edit new_hand, start, steps))
  expect outcome == if start.touch { Outcome { ..usual, taps: [], held: [] } } else { usual }

  hand.note(Landing { finger: :first })
  expect drag(edit hand, start, steps) == usual
}

test "a second finger off the canvas ends a finger's hold, and not a mouse's" {
  var hand = Hand()
  start = PointerEvent { touch: each(false, true) }
  hand.note(Landing { finger: :first })
  hand.press(start)
  hand.note(Landing { finger: :another })
  expect hand.move(PointerEvent { ..start, x: 90.0, time_stamp: 200.0 }) is none
  expect hand.take_work(300.0).uses.is_empty() == start.touch
}

test "a press ends with the main button, with no tap, and another then moves the camera" {
  var hand = Hand()
  is_stray = each(false, true)
  if is_stray {
    hand.note(Landing { uncovered_by: Release { at: Vec2.zero(), time: 0.0 } })
  }

  moved = PointerEvent { x: 14.0, time_stamp: 50.0 }
  hand.press(PointerEvent {})
  _ = hand.move(moved)
  hand.lose_main_button(moved)
  expect hand.take_work(60.0).uses.map(use => (use.at.x, use.is_tap))
    == if is_stray { [] } else { [(0, false), (7, false), (14, false)] }

  dragged = PointerEvent { x: 114.0, button: 2, time_stamp: 300.0 }
  expect hand.move(dragged)?.dx == 100.0
  hand.lift(dragged)
  expect hand.take_work(400.0) == Work {}
}

test "a mouse that passes over the canvas doesn't end a finger's press" {
  var hand = Hand()
  hand.press(PointerEvent { id: 2, touch: true })
  hand.lose_main_button(PointerEvent { id: 1 })
  expect hand.take_work(200.0).uses.size == 1
}
