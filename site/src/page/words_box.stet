// The box in which a message is typed, with a picture of the sheet that it would make.
import widgets/dialog
import ../baking/message { Message, longest_line, most_lines }
import ../baking/words { Words }
import ./clicks
import ./session { send }
import ./sheet_picture { SheetPicture }

type Reading = fit(Message) | refused(reason: Text)

fn reading_of(typed: Str) -> Reading {
  :fit(Message.read(typed) catch refusal { return :refused(refusal.reason()) })
}

pub view WordsBox(on.close) {
  var typed = ""
  var has_border = true

  // The key that opened the box may still be down, and mustn't type in it.
  var has_had_key = false

  live reading = reading_of(@typed)
  live fit: Message? = if @reading is :fit(message) { message } else { none }

  // These seldom change, while the readout changes on every frame.
  live facing = session.latest.facing
  live folds = session.latest.folds
  live background = words.background(@has_border, @facing, @folds)
  live paper = words.with_message(@background, @fit)

  fn cut() {
    message = @fit else return
    send(:run(:write(Words { message, has_border: @has_border })))
    on.close()
  }

  fn on_key_down(event: KeyEvent) {
    if not event.repeat { @has_had_key = true }
    if not @has_had_key { event.prevent_default() }
  }

  <dialog.Dialog class="words" aria-label="Words" on.close={on.close()}>
    <h2>"Words"</h2>
    <form on.submit={cut()}>
      <label>
        "Message"
        <textarea
          rows={most_lines}
          autofocus
          spellcheck="false"
          aria-describedby="refusal"
          value={edit @typed}
          on.keydown={on_key_down(event)}
        ></textarea>
        <small>"Up to {most_lines} lines of {longest_line} letters, digits and ' . ! ? & -"</small>
      </label>
      <div class="refusal">
        <p id="refusal" role="status" class.danger={not @typed.is_empty()}>
          if @reading is :refused(reason) { "{reason}" }
        </p>
      </div>
      <label><input type="checkbox" checked={edit @has_border}/>"Lace border"</label>
      <SheetPicture paper={@paper} role="img" aria-label="The sheet, as it will be cut"/>
      <footer on.pointerup={clicks.note(event)}>
        <button type="button" on.click={on.close()}>"Cancel"</button>
        <button class="primary" disabled={@fit is none}>"Cut"</button>
      </footer>
    </form>
  </dialog.Dialog>
}
