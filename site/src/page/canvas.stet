// The picture's canvas, which tells the game where the visitor points and presses. The arrow keys
// and Space do all that a pointer does.
import browser
import page
import shading { Vec2, vec2 }
import ./clicks
import ./session { send }

// Only the first to press holds the tool.
type Holder = nobody | pointer(id: Int) | space_bar

// An arrow key goes this share of the canvas's longer side. When it repeats, that carries the paper
// gently. With Shift it goes this many times as far, which is a snatch.
const stride = 0.005
const hurry = 5.0

table way_of(key: Str) -> Vec2? {
  "ArrowLeft"  => vec2(-1, 0)
  "ArrowRight" => vec2(1, 0)
  "ArrowUp"    => vec2(0, -1)
  "ArrowDown"  => vec2(0, 1)
  else         => none
}

pub view Picture() {
  var holder = Holder.nobody

  // This runs from (0, 0) to (1, 1) across the canvas. A ring shows it if the keys put it there.
  var place = vec2(0.5, 0.5)
  var shows_ring = false

  fn follow(event: PointerEvent) {
    if @holder != :nobody and @holder != :pointer(event.id) { return }
    @place = vec2(F32(event.x / max(event.width, 1.0)), F32(event.y / max(event.height, 1.0)))
    @shows_ring = false
    send(:point(@place))
  }

  fn move_ring(way: Vec2, strides: F64) {
    if @holder is :pointer(_) { return }
    box = page.rect("canvas") else return
    pixels = max(box.width, box.height) * stride * strides
    step = vec2(F32(pixels / max(box.width, 1.0)), F32(pixels / max(box.height, 1.0)))
    @place = (@place + way * step).max(Vec2.zero()).min(vec2(1, 1))
    @shows_ring = true
    send(:point(@place))
  }

  fn press(presser: Holder, time_stamp: F64) {
    if @holder != :nobody or clicks.is_too_soon(time_stamp) { return }
    @holder = presser
    send(:press)
  }

  fn release(presser: Holder) {
    if @holder != presser { return }
    @holder = :nobody
    send(:release)
  }

  fn on_pointer_down(event: PointerEvent) {
    if event.button != 0 { return }
    follow(event)
    press(:pointer(event.id), event.time_stamp)
  }

  fn on_key_down(event: KeyEvent) {
    if event.ctrl or event.alt or event.meta { return }
    if way_of(event.key) is some(way) {
      event.prevent_default()
      move_ring(way, if event.shift { hurry } else { 1.0 })
    } else if event.key == " " and not event.repeat {
      event.prevent_default()
      move_ring(Vec2.zero(), 0.0)
      press(:space_bar, event.time_stamp)
    }
  }

  // A key that's let go once the focus has left is never reported.
  fn on_blur() {
    release(:space_bar)
    if replace(edit @shows_ring, false) { send(:point(none)) }
  }

  <div class="picture">
    <canvas
      role="application"
      tabindex="0"
      aria-label="A cake with fruit on it, a lace stencil, and four sieves of colored powder. The arrow keys point, and Space presses."
      class.holding-paper={session.latest.tool == :hand}
      on.mount={await session.play(element)}
      on.pointerdown={on_pointer_down(event)}
      on.pointermove={follow(event)}
      on.pointerup={release(:pointer(event.id))}
      on.pointercancel={release(:pointer(event.id))}
      on.pointerleave={if @holder == :nobody and not @shows_ring { send(:point(none)) }}
      on.keydown={on_key_down(event)}
      on.keyup={if event.key == " " { release(:space_bar) }}
      on.blur={on_blur()}
    ></canvas>
    if @shows_ring {
      <span class="ring" style.left="{@place.x * 100}%" style.top="{@place.y * 100}%"></span>
    }
  </div>
}
