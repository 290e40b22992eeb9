const window: Point = vec2(800.0, 608.0)

fn under(camera: Camera, x: F32, y: F32) -> Point {
  camera.stage(window).to_galaxy(vec2(x, y)).to_f64()
}

test "zooming keeps the same place under the pointer" {
  var camera = Camera()
  camera.follow(Motion { x: 560.0, y: 224.0, scale: 4.0 }, window)
  expect camera.zoom == 4.0
  expect (under(camera, 560, 224) - vec2(40.0, -20.0)).length() < 0.001
}

test "dragging carries the galaxy along" {
  var camera = Camera()
  camera.follow(Motion { x: 400.0, y: 304.0, scale: 4.0 }, window)
  camera.follow(Motion { x: 480.0, y: 304.0, dx: 80.0 }, window)
  expect under(camera, 480, 304).length() < 0.001
}

test "no gestures can lose the galaxy" (gestures: List<(i16, i16, u8)>) {
  var camera = Camera()
  for (dx, dy, scale) in gestures {
    camera.follow(
      Motion { x: 9.0, y: 9.0, dx: F64(dx), dy: F64(dy), scale: F64(scale) / 20.0 },
      window,
    )
    expect 1.0 <= camera.zoom <= most_zoom and under(camera, 400, 304).length() < F64(ring_count)
  }
}

test "close up, the camera rides with the stars in the middle of the window" {
  var camera = Camera()
  (before, after) = (Rotation {}, Rotation { traveled: 50.0 })
  camera.ride(before, after)
  expect (under(camera, 560, 304) - vec2(40.0, 0.0)).length() < 0.001

  camera.follow(Motion { x: 560.0, y: 224.0, scale: 4.0 }, window)
  watched = under(camera, 400, 304)
  camera.ride(before, after)
  expect (under(camera, 400, 304) - before.carry(watched, after)).length() < 0.001
}
