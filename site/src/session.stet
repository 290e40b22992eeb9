// What happens on each frame: the viewer's input goes to the world, which is stepped and drawn.
import browser
import graphics
import shading { Vec2 }
import ./controls
import ./hand { Work }
import ./lens
import ./pointer
import ./readout
import ./scene { Scene }
import ./tools { Tools }
import ./views
import ./world { Brush, Tool, World }

// The first galaxy is always the same one, which has handsome arms.
pub const first_seed = 2

// The figures would be a blur if they changed on every frame.
const milliseconds_between_readings = 200.0

// The clouds are costly to draw, and too soft to need every pixel of a large, fine screen.
const most_pixels = 3_000_000

pub type Session {
  world: World,
  tools: Tools = Tools(),
  scene: Scene? = none,
  gpus_lost: Int = 0,
  next_reading: F64 = 0.0,
}

pub fn Session.new() -> Session { Session { world: World(:spiral, first_seed) } }

// The world outlives the GPU, but the scene goes with it. The losses are counted, since a hidden
// tab has no frames, and may never see that the GPU is missing.
pub fn Session.keep_up_with_gpu(edit self, gpus_lost: Int) {
  if gpus_lost != @gpus_lost { @scene = none }
  @gpus_lost = gpus_lost
}

// `now` is in milliseconds, and `seconds` have passed since the last frame.
pub fn Session.play_frame(
  edit self,
  canvas: HTMLCanvasElement,
  work: Work,
  now: F64,
  seconds: F64,
) {
  if controls.take_new_beginning() is some(beginning) {
    @world = World(beginning, Random.below(1_000_000), controls.conditions)
    @scene = none
  }

  before = @world.rotation()
  @world.step(seconds, controls.speed, controls.conditions)
  lens.ride(before, @world.rotation())

  @tools.apply(edit @world, work, seconds, at => brush_at(at))

  if now >= @next_reading {
    @measure()
    @next_reading = now + milliseconds_between_readings
  }

  @draw(canvas, pointer.at.map(at => brush_at(at)), F32(seconds))
}

// Brings the figures up to date.
pub fn Session.measure(self) {
  readout.measure(@world, pointer.at.map(at => brush_at(at).at))
}

fn Session.draw(edit self, canvas: HTMLCanvasElement, brush: Brush?, seconds: F32) {
  graphics.resize_to_display(canvas, most_pixels)
  if @scene is none { @scene = Scene(@world, views.exposure) }
  if edit @scene is some(scene) {
    scene.follow(@world, views.exposure, seconds)
    scene.draw(canvas, @world, lens.stage(), brush)
  }
}

// How far each tool reaches, in ring widths.
table reach_of(tool: Tool) -> F64 {
  :pour  => 6.0
  :spark => 3.5
}

// The tools get finer as the camera gets closer.
fn brush_at(on_screen: Vec2) -> Brush {
  Brush {
    tool: controls.tool,
    at: lens.stage().to_galaxy(on_screen).to_f64(),
    reach: reach_of(controls.tool) / lens.zoom.sqrt(),
  }
}
