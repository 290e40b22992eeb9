// The page: a canvas that fills the window, with panels over it.
import gpu
import widgets/tooltips
import ./controls
import ./help
import ./intent
import ./keys
import ./lens
import ./pointer
import ./readout
import ./session { Session }
import ./views

// A hidden tab gets no frames, so no more time than this passes from one to the next.
const longest_frame_seconds = 0.25

var has_gpu: Bool? = none
var gpus_lost = 0

// A browser may take its GPU away, as after a long sleep, and then have none for a while.
task find_gpu {
  loop {
    @has_gpu = await gpu.start()
    if @has_gpu == true {
      await gpu.lost()
      @has_gpu = none
      @gpus_lost += 1
    }

    await sleep(2s)
  }
}

// The time of the next frame, or none if the tab is hidden or shown first.
fn next_frame() -> F64? {
  await race(
    () => some(await Window.next_frame()),
    () => {
      await Window.wait_for(["visibilitychange"])
      none
    },
  )
}

task play {
  run while pointer.canvas is some(canvas)

  var session = Session(), last_frame: F64? = none
  loop {
    now = await next_frame() else {
      // The figures lag a little, so the last of a pour would seem to come after a change of tab.
      if @has_gpu == true { session.measure() }
      continue
    }

    seconds = min((now - (last_frame else now)) / 1000.0, longest_frame_seconds)
    last_frame = now
    session.keep_up_with_gpu(@gpus_lost)

    // What's done while there's no picture is forgotten.
    work = pointer.take_work(now)
    if @has_gpu == true { session.play_frame(canvas, work, now, seconds) }
  }
}

view Page() {
  <main
    class="dark"
    class.zoomed={lens.zoom > 1.2}
    on.keydown={keys.press(event)}
    // A pinch on a trackpad comes as the wheel with Ctrl, and would magnify the page.
    on.wheel={if event.ctrl { event.prevent_default() }}
  >
    <intent.Lookout on.landing={pointer.note(value)}>
      <pointer.Canvas/>
      <header class="title">
        <h1>"Ashes of the Galaxy"</h1>
        <views.Chooser has_poured={readout.has_poured}/>
      </header>
      <readout.Readout is_yours={views.chosen == :yours}/>
      <lens.ZoomButtons/>
      <controls.Toolbar><help.Help/></controls.Toolbar>
      <tooltips.Tooltips/>
      if @has_gpu == false { <p class="trouble">"This page needs WebGPU."</p> }
    </intent.Lookout>
  </main>
}
