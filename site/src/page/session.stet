// Runs the game: it passes on requests, steps 60 times a second, and draws on each frame.
import browser
import gpu
import graphics
import shading { Vec2, vec2 }
import widgets/toasts
import ../game { Game, Request }
import ../motion/dice { Dice }
import ../motion/places { steps_per_second }
import ../picture/scene
import ./kept
import ./readout { Readout, words_for }

const step_ms = 1000.0 / F64(steps_per_second)

pub var has_gpu: Bool? = none
pub var latest = Readout {}
var requests: List<Request> = []

// The canvas, and the size that the game was last told of.
var picture: HTMLCanvasElement? = none
var pixels = Vec2.zero()

pub fn send(request: Request) {
  claim note(request) called

  note_size()
  note(request)
}

// With no GPU there's no picture to point at, but any other request waits for it to come back.
fn note(request: Request) {
  // Nothing that a button, a slider or a shortcut asks for is lost.
  claim request is :point(_) | :press or identical(@requests, old @requests + [request])

  if @has_gpu == true or request is not :point(_) | :press { @requests.push(request) }
}

// A change of size takes its place among the requests, so each goes by the picture it was made in.
fn note_size() {
  canvas = @picture else return
  graphics.resize_to_display(canvas, most_pixels: 3_000_000)
  size = vec2(F32(max(canvas.width, 1)), F32(max(canvas.height, 1)))
  if replace(edit @pixels, size) != size { note(:resize(size)) }
}

// A browser may take its GPU away, as after a long sleep, and then have none for a while.
task find_gpu {
  loop {
    @has_gpu = await gpu.start()
    if @has_gpu == true {
      await gpu.lost()
      @has_gpu = none
    }

    await sleep(2s)
  }
}

// The game keeps nothing on the GPU, so while that's gone it only has to wait.
pub fn play(canvas: HTMLCanvasElement) {
  // The count of grains is never thrown away by starting over.
  claim Game.new.calls.size <= 1

  // Every visit opens with the same cake, and goes its own way from there.
  var running = Game(1)
  running.world.dice = Dice(u32(Random.below(1_000_000_000)))

  @picture = canvas
  var last_frame = await Window.next_frame(), unspent = step_ms / 4.0
  loop {
    now = await Window.next_frame()
    elapsed = now - replace(edit last_frame, now)
    note_size()
    if @has_gpu != true { continue }

    for request in replace(edit @requests, []) { running.handle(request) }

    // Steps are all the same length. A hidden tab gets no frames, so the gap is limited.
    unspent = min(unspent + elapsed, 4.25 * step_ms)
    while unspent >= step_ms {
      running.step()
      unspent -= step_ms
    }

    scene.draw(running.world, running.view, canvas)
    @latest = Readout.of(running)
    if kept.is_open {
      for sheet in running.world.take_copies() { kept.put_away(sheet) }
    }

    if running.world.take_verdict() is some(verdict) {
      toasts.show(words_for(verdict), kind: if verdict == :crisp { :success } else { :warning })
    }
  }
}
