// Draws the world. All that's on the GPU is here, and can be made again from a World.
import browser
import graphics { Frame }
import shading { Rgb, black, exp, rgb, vec2 }
import ./patches { Patches, read_map }
import ./rings { ring_count }
import ./stage { Stage }
import ./world { World }

// `age` is the galaxy's age when its cells were last copied.
pub type Scene { patches: Patches, age: Int }

pub fn Scene.new(world: World) -> Scene {
  Scene { patches: Patches(world.galaxy.disc.cells), age: world.galaxy.age }
}

pub fn Scene.follow(edit self, world: World, seconds: F32) {
  if @age != world.galaxy.age { @patches.update(world.galaxy.disc.cells) }
  @age = world.galaxy.age
  @patches.ease(seconds)
}

pub fn Scene.draw(self, world: World, canvas: HTMLCanvasElement) {
  var frame = Frame.new(canvas)
  size = vec2(F32(frame.width), F32(frame.height))
  view = Stage { size, origin: size / 2, scale: min(size.x, size.y) / F32(2 * ring_count) }
  matter = @patches.matter_map(edit frame, stage.ring_turns(world.rotation()))
  frame.render_to_screen(black, (edit pass) => {
    pass.camera = view.camera()
    pass.fill(pixel => {
      here = read_map(matter, view.to_galaxy(pixel.position_2d()))
      light = rgb(0.3, 0.5, 1) * (here.b * 6) + rgb(1, 0.7, 0.4) * (here.a * 0.2)
      light.map(amount => 1 - exp(-amount))
    })
  })
}
