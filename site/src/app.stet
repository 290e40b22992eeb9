// The page: it passes the pointer to the world, steps it, and draws it on each frame.
import browser
import gpu
import graphics
import shading { Vec2 }
import widgets/tooltips
import ./controls
import ./help
import ./lens
import ./pointer
import ./readout
import ./scene { Scene }
import ./stage { Stage }
import ./views
import ./world { Brush, World }

// A hidden tab gets no frames, so no more time than this passes from one to the next.
const longest_frame_seconds = 0.25

// The first galaxy is always the same one, which has handsome arms.
const first_seed = 1

// The figures would be a blur if they changed on every frame.
const milliseconds_between_readings = 200.0

var has_gpu: Bool? = none

// A browser may take its GPU away, as after a long sleep, and then have none for a while.
task find_gpu {
  loop {
    @has_gpu = await gpu.start()
    if @has_gpu == true {
      await gpu.lost()
      @has_gpu = none
    }

    await sleep(2s)
  }
}

// The world outlives the GPU. It waits while there's none, and then gets a new scene.
task play {
  run while pointer.canvas is some(canvas)

  var world = World(:spiral, first_seed)
  var scene: Scene? = none
  var last_frame: F64? = none
  var next_reading = 0.0
  loop {
    now = await Window.next_frame()
    seconds = min((now - (last_frame else now)) / 1000.0, longest_frame_seconds)
    last_frame = now
    if @has_gpu != true {
      scene = none
      continue
    }

    if controls.take_new_beginning() is some(beginning) {
      world = World(beginning, Random.below(1_000_000), controls.conditions)
      scene = none
    }

    graphics.resize_to_display(canvas)
    before = world.rotation()
    world.step(seconds, controls.speed, controls.conditions)
    lens.ride(before, world.rotation())

    stage = lens.stage()
    brush = pointer.at.map(at => brush_at(at, stage))
    for at in pointer.take_taps() { world.tap(brush_at(at, stage)) }
    if pointer.is_held(now) and brush is some(held) { world.hold(held, seconds) }

    if now >= next_reading {
      readout.measure(world, brush?.at)
      next_reading = now + milliseconds_between_readings
    }

    if scene is none { scene = Scene(world, views.exposure) }
    if edit scene is some(shown) {
      shown.follow(world, views.exposure, F32(seconds))
      shown.draw(canvas, world, stage, brush)
    }
  }
}

fn brush_at(on_screen: Vec2, stage: Stage) -> Brush {
  reach = (if controls.tool == :pour { 6.0 } else { 3.5 }) / lens.zoom.sqrt()
  Brush { tool: controls.tool, at: stage.to_galaxy(on_screen).to_f64(), reach }
}

view Page() {
  <main class="dark" class.zoomed={lens.zoom > 1.2} on.keydown={help.press(event)}>
    <pointer.Canvas/>
    <header class="title">
      <h1>"Ashes of the Galaxy"</h1>
      <views.Chooser/>
    </header>
    <readout.Readout/>
    <lens.ZoomButtons/>
    <controls.Toolbar><help.Help/></controls.Toolbar>
    <tooltips.Tooltips/>
    if @has_gpu == false { <p class="trouble">"This page needs WebGPU."</p> }
  </main>
}
