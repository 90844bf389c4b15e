// The page: it steps the world 60 times a second, and draws it on each frame.
import browser
import gpu
import graphics
import ./baking/baker { Baker }
import ./motion/places { steps_per_second }
import ./picture/scene
import ./world { World }

const step_ms = 1000.0 / F64(steps_per_second)

var screen: HTMLCanvasElement? = none
var has_gpu: Bool? = none

// A browser may take its GPU away, as after a long sleep, and then have none for a while.
task find_gpu {
  loop {
    @has_gpu = await gpu.start()
    if @has_gpu == true {
      await gpu.lost()
      @has_gpu = none
    }

    await sleep(2s)
  }
}

// The world keeps nothing on the GPU, so while that's gone it only has to wait.
task play {
  run while @screen is some(canvas)

  var world = World(1), baker = Baker(edit world)
  var last_frame = await Window.next_frame(), unspent = step_ms / 4.0
  loop {
    now = await Window.next_frame()
    elapsed = now - replace(edit last_frame, now)
    if @has_gpu != true { continue }

    // Steps are all the same length. A hidden tab gets no frames, so the gap is limited.
    unspent = min(unspent + elapsed, 4.25 * step_ms)
    while unspent >= step_ms {
      baker.step(edit world)
      world.step()
      unspent -= step_ms
    }

    graphics.resize_to_display(canvas)
    scene.draw(world, canvas)
  }
}

view Page() {
  <main>
    <canvas role="img" aria-label="A cake on a table" on.mount={@screen = element}></canvas>
    if @has_gpu == false { <p role="alert">"This page needs a browser with WebGPU."</p> }
  </main>
}
