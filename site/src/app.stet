// The page: it steps the world, and draws it on each frame.
import browser
import gpu
import graphics
import ./scene { Scene }
import ./world { World }

// A hidden tab gets no frames, so no more time than this passes from one to the next.
const longest_frame_seconds = 0.25

var screen: HTMLCanvasElement? = none
var has_gpu: Bool? = none

// A browser may take its GPU away, as after a long sleep, and then have none for a while.
task find_gpu {
  loop {
    @has_gpu = await gpu.start()
    if @has_gpu == true {
      await gpu.lost()
      @has_gpu = none
    }

    await sleep(2s)
  }
}

// The world outlives the GPU. It waits while there's none, and then gets a new scene.
task play {
  run while @screen is some(canvas)

  var world = World.new(1)
  loop {
    var last_frame = await Window.next_frame()
    if @has_gpu != true { continue }
    var scene = Scene(world)
    while @has_gpu == true {
      graphics.resize_to_display(canvas)
      scene.draw(world, canvas)

      now = await Window.next_frame()
      if @has_gpu != true { break }
      seconds = min((now - last_frame) / 1000.0, longest_frame_seconds)
      last_frame = now
      world.step(seconds)
      scene.follow(world, F32(seconds))
    }
  }
}

view Page() {
  <main>
    <canvas role="img" aria-label="A turning spiral galaxy" on.mount={@screen = element}></canvas>
    if @has_gpu == false { <p>"This page needs WebGPU."</p> }
  </main>
}
