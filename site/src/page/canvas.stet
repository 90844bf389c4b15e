// The picture's canvas, which tells the game where the visitor points and presses.
import browser
import shading { vec2 }
import ./session { send }

pub view Picture() {
  // Only the first finger down holds the tool.
  var holder: Int? = none

  fn follow(event: PointerEvent) {
    if @holder is some(id) and id != event.id { return }
    send(:point(vec2(F32(event.x / max(event.width, 1.0)), F32(event.y / max(event.height, 1.0)))))
  }

  fn press(event: PointerEvent) {
    if @holder is not none or event.button != 0 { return }
    @holder = event.id
    follow(event)
    send(:press)
  }

  fn release(event: PointerEvent) {
    if @holder != event.id { return }
    @holder = none
    send(:release)
  }

  <canvas
    role="img"
    aria-label="A cake with fruit on it, a lace stencil, and four sieves of colored powder"
    class.holding-paper={session.latest.tool == :hand}
    on.mount={await session.play(element)}
    on.pointerdown={press(event)}
    on.pointermove={follow(event)}
    on.pointerup={release(event)}
    on.pointercancel={release(event)}
    on.pointerleave={if @holder is none { send(:point(none)) }}
  ></canvas>
}
