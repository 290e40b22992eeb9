// Draws the world. All that's on the GPU is here, and can be made again from a World.
import browser
import gpu
import graphics { Frame }
import shading { Rgb, black, exp, rgb, vec2 }
import ./clouds
import ./film
import ./patches { Patches }
import ./flares
import ./sky
import ./stars
import ./wisps { Wisps }
import ./rings { ring_count }
import ./stage { Stage }
import ./world { World }

// `age` is the galaxy's age when its cells were last copied.
pub type Scene {
  patches: Patches,
  specks: gpu.Buffer<sky.Speck>,
  stars: gpu.Buffer<stars.Star>,
  age: Int,
}

pub fn Scene.new(world: World) -> Scene {
  Scene {
    patches: Patches(world.galaxy.disc.cells),
    specks: sky.specks(),
    stars: gpu.Buffer.of(stars.scatter()),
    age: world.galaxy.age,
  }
}

pub fn Scene.follow(edit self, world: World, seconds: F32) {
  if @age != world.galaxy.age { @patches.update(world.galaxy.disc.cells) }
  @age = world.galaxy.age
  @patches.ease(seconds)
}

pub fn Scene.draw(self, world: World, canvas: HTMLCanvasElement) {
  var frame = Frame.new(canvas)
  size = vec2(F32(canvas.client_width), F32(canvas.client_height))
  view = Stage { size, origin: size / 2, scale: min(size.x, size.y) / (1.9 * F32(ring_count)) }
  wisps = Wisps(world.rotation())
  turns = stage.ring_turns(world.rotation())
  matter = @patches.matter_map(edit frame, turns)
  light = frame.render_to_texture(frame.width, frame.height, sky.night.opaque(), (edit pass) => {
    pass.camera = view.camera()
    pass.fill(
      pixel => sky.night + clouds.light_at(view.to_galaxy(pixel.position_2d()), matter, wisps)
    )
    sky.draw(edit pass, @specks, view)
    stars.draw(edit pass, @stars, @patches.tiles, turns, view)
    flares.draw(edit pass, world, view)
  })

  film.develop(frame, light)
}
