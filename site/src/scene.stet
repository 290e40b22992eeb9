// Draws the world. All that's on the GPU is here, and can be made again from a World.
import browser
import gpu
import graphics { Frame }
import shading { Rgb, black, exp, rgb, vec2 }
import ./clouds
import ./film
import ./patches { Patches }
import ./sky
import ./wisps { Wisps }
import ./rings { ring_count }
import ./stage { Stage }
import ./world { World }

// `age` is the galaxy's age when its cells were last copied.
pub type Scene { patches: Patches, specks: gpu.Buffer<sky.Speck>, age: Int }

pub fn Scene.new(world: World) -> Scene {
  Scene { patches: Patches(world.galaxy.disc.cells), specks: sky.specks(), age: world.galaxy.age }
}

pub fn Scene.follow(edit self, world: World, seconds: F32) {
  if @age != world.galaxy.age { @patches.update(world.galaxy.disc.cells) }
  @age = world.galaxy.age
  @patches.ease(seconds)
}

pub fn Scene.draw(self, world: World, canvas: HTMLCanvasElement) {
  var frame = Frame.new(canvas)
  size = vec2(F32(canvas.client_width), F32(canvas.client_height))
  view = Stage { size, origin: size / 2, scale: min(size.x, size.y) / F32(2 * ring_count) }
  wisps = Wisps(world.rotation())
  matter = @patches.matter_map(edit frame, stage.ring_turns(world.rotation()))
  light = frame.render_to_texture(frame.width, frame.height, sky.night.opaque(), (edit pass) => {
    pass.camera = view.camera()
    pass.fill(
      pixel => sky.night + clouds.light_at(view.to_galaxy(pixel.position_2d()), matter, wisps)
    )
    sky.draw(edit pass, @specks, view)
  })

  film.develop(frame, light)
}
