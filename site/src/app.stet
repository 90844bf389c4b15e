// The page: a picture of the kitchen table, with a heading over it and controls under it.
import browser
import shading { vec2 }
import widgets/dialog
import widgets/shortcuts
import widgets/toasts
import widgets/tooltips
import ./game { Game }
import ./page/controls { Controls, commands }
import ./page/heading { Heading }
import ./page/session { send }
import ./rules/kitchen { Kitchen }

// A new kitchen would start its count outside the rules, so only a new game may make one.
claim never uses Kitchen.new except [Game.new]

view Page() {
  var keys = shortcuts.Listener()
  var shows_help = false

  <main
    class="dark"
    on.keydown={if @keys.press(event, commands) is some(request) and not event.repeat { send(request) }}
  >
    <Heading/>
    <Picture/>
    <Controls on.help={@shows_help = true}/>
    if session.has_gpu == false {
      <p class="alert" role="alert">"This page needs a browser with WebGPU."</p>
    }
    if @shows_help { <Help on.close={@shows_help = false}/> }
    <toasts.ToastList/>
    <tooltips.Tooltips/>
  </main>
}

view Picture() {
  // Only the first finger down holds the tool.
  var holder: Int? = none

  fn follow(event: PointerEvent) {
    if @holder is some(id) and id != event.id { return }
    send(:point(vec2(F32(event.x / max(event.width, 1.0)), F32(event.y / max(event.height, 1.0)))))
  }

  fn press(event: PointerEvent) {
    if @holder is not none or event.button != 0 { return }
    @holder = event.id
    follow(event)
    send(:press)
  }

  fn release(event: PointerEvent) {
    if @holder != event.id { return }
    @holder = none
    send(:release)
  }

  <canvas
    role="img"
    aria-label="A cake with fruit on it, a lace stencil, and four sieves of colored powder"
    class.holding-paper={session.latest.tool == :hand}
    on.mount={await session.play(element)}
    on.pointerdown={press(event)}
    on.pointermove={follow(event)}
    on.pointerup={release(event)}
    on.pointercancel={release(event)}
    on.pointerleave={if @holder is none { send(:point(none)) }}
  ></canvas>
}

view Help(on.close) {
  <dialog.Dialog aria-label="Help" on.close={on.close()}>
    <h2>"How to dust a cake"</h2>
    <ol>
      <li>"Choose a stencil, or cut your own from blank paper. Lay it on the cake."</li>
      <li>"Press and move to sift. The higher the stencil, the softer the print."</li>
      <li>
        "Carry the stencil to the board. Hurry, and it tilts. Past a powder's dot on the tilt gauge, that powder slides."
      </li>
      <li>"Do it again in another color. Whatever lands on the fruit will slowly melt away."</li>
    </ol>
    <shortcuts.Sheet commands={commands}/>
    <footer><button class="primary" on.click={on.close()}>"Close"</button></footer>
  </dialog.Dialog>
}
