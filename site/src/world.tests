test "six million years pass in a second, at any frame rate" {
  frames = each(4, 60, 144)
  var world = World { galaxy: Galaxy.empty(1) }
  for _ in 0..frames { world.step(1.01 / F64(frames)) }
  expect world.galaxy.age == 6
}

test "the rings glide on between ticks, and never jump" {
  var world = World { galaxy: Galaxy.empty(1) }
  for _ in 0..60 {
    before = world.rotation().traveled
    world.step(1.0 / 60.0)
    expect 0.149 < world.rotation().traveled - before < 0.151
  }
}
