// The page: a picture of the kitchen table, with a heading over it and controls under it.
import widgets/dialog
import widgets/shortcuts
import widgets/toasts
import widgets/tooltips
import ./baking/drawer
import ./baking/message
import ./game { Game }
import ./page/canvas { Picture }
import ./page/clicks
import ./page/controls { Controls, commands }
import ./page/heading { Heading }
import ./page/session { send }
import ./page/words_box { WordsBox }
import ./rules/kitchen { Kitchen }
import ./world { World }

// A new kitchen would start its count outside the rules, so only a new game may make one.
claim never uses Kitchen.new except [Game.new]

// The page can't change the cake behind the game's back.
claim never uses Kitchen.change_cake except [Game.step]

// The baker never turns a sheet.
claim never uses World.turn_paper except [Game.handle]

view Page() {
  var keys = shortcuts.Listener()
  var shows_words = false
  var shows_help = false

  <main
    class="dark"
    on.keydown={
      shortcut = @keys.press(event, commands) else return
      if event.repeat { return }
      match shortcut {
        :ask(request) => send(request)
        :open_words => @shows_words = true
      }
    }
  >
    <Heading/>
    <Picture/>
    <Controls on.words={@shows_words = true} on.help={@shows_help = true}/>
    if session.has_gpu == false {
      <p class="alert" role="alert">"This page needs a browser with WebGPU."</p>
    }
    if @shows_words { <WordsBox on.close={@shows_words = false}/> }
    if @shows_help { <Help on.close={@shows_help = false}/> }
    <toasts.ToastList on.pointerup={clicks.note(event)}/>
    <tooltips.Tooltips/>
  </main>
}

view Help(on.close) {
  <dialog.Dialog aria-label="Help" on.close={on.close()}>
    // The focus starts here, so that a small window shows the top first.
    <h2 tabindex="-1" autofocus>"How to dust a cake"</h2>
    <ol>
      <li>"Choose a stencil, or cut your own from blank paper. Lay it on the cake."</li>
      <li>"Press and move to sift. The higher the stencil, the softer the print."</li>
      <li>
        "Carry the stencil to the board. Hurry, and it tilts. Past a powder's dot on the tilt gauge, that powder slides."
      </li>
      <li>"Do it again in another color. Whatever lands on the fruit will slowly melt away."</li>
    </ol>
    <ul>
      <li>
        <b>"Words…"</b>
        ", under New stencil, cuts up to {message.most_lines} lines of {message.longest_line} characters: A to Z, digits, spaces and ' . ! ? & -. They're cut as capitals, as large as will fit."
      </li>
      <li>
        <b>"Turn"</b>
        " turns the sheet about its center, clockwise above 0°, and the arrow keys move it a degree at a time. Turn it a little between two colors, or set a name at a slant. A newly cut sheet starts at 0°."
      </li>
      <li>
        <b>"Repeat"</b>
        " mirrors and repeats the knife's cuts. Turn it off to cut only where you drag."
      </li>
      <li>
        <b>"Keep stencil"</b>
        " copies the sheet into a drawer, which holds {drawer.capacity} and stays in this browser. Choose one, or throw it away, under New stencil."
      </li>
    </ul>
    <p>
      "With a keyboard, Tab to the picture. The arrows point, Shift hurries them, and Space presses."
    </p>
    <shortcuts.Sheet commands={commands}/>
    <footer on.pointerup={clicks.note(event)}>
      <button class="primary" on.click={on.close()}>"Close"</button>
    </footer>
  </dialog.Dialog>
}
