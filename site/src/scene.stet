// Draws the world. All that's on the GPU is here, and can be made again from a World.
import browser
import gpu
import graphics { Frame }
import ./clouds
import ./film
import ./flares
import ./guides
import ./maps { Maps }
import ./patches { Patches }
import ./planets
import ./sky
import ./splashes
import ./stage { Exposure, Stage, ring_turns }
import ./stars
import ./wisps { Wisps }
import ./world { Brush, World }

// `revision` is the world's, from when its cells were last copied.
pub type Scene {
  patches: Patches,
  specks: gpu.Buffer<sky.Speck>,
  stars: gpu.Buffer<stars.Star>,
  systems: gpu.Buffer<planets.System>,
  exposure: Exposure,
  revision: Int,
}

pub fn Scene.new(world: World, exposure: Exposure) -> Scene {
  Scene {
    patches: Patches(world.galaxy.disc.cells),
    specks: gpu.Buffer.of(sky.scatter()),
    stars: gpu.Buffer.of(stars.scatter()),
    systems: gpu.Buffer.of(planets.scatter()),
    exposure,
    revision: world.revision,
  }
}

pub fn Scene.follow(edit self, world: World, exposure: Exposure, seconds: F32) {
  if @revision != world.revision { @patches.update(world.galaxy.disc.cells) }
  @revision = world.revision
  @patches.ease(seconds)
  @exposure += (exposure - @exposure) * min(seconds * 6, 1)
}

pub fn Scene.draw(self, canvas: HTMLCanvasElement, world: World, stage: Stage, brush: Brush?) {
  var frame = Frame.new(canvas)
  (wisps, turns) = (Wisps(world.rotation()), ring_turns(world.rotation()))
  maps = Maps(edit frame, @patches, turns, @exposure)
  light = frame.render_to_texture(frame.width, frame.height, sky.night.opaque(), (edit pass) => {
    pass.camera = stage.camera()
    pass.fill(
      pixel => sky.night
        + clouds.light_at(stage.to_galaxy(pixel.position_2d()), maps, wisps, @exposure)
    )
    sky.draw(edit pass, @specks, stage)
    guides.draw(edit pass, @patches.tiles, turns, stage, world.galaxy.disc.supplied)
    stars.draw(edit pass, @stars, @patches.tiles, turns, stage, @exposure)
    flares.draw(edit pass, world, stage, @exposure)
    if @exposure.planets > 0.01 {
      planets.draw(
        edit pass,
        @systems,
        @patches.tiles,
        turns,
        stage,
        @exposure.planets,
        world.now(),
      )
    }

    splashes.draw(edit pass, world, stage)
    if brush is some(shown) { splashes.draw_brush(edit pass, shown, stage) }
  })

  film.develop(frame, light)
}
