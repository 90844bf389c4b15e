// The bar of tools under the picture, and the keys that do the same things.
import icons { Icon }
import widgets/menus
import widgets/shortcuts { Command }
import ../baking/lace { Pattern }
import ../game { Request }
import ../motion/hand { highest_raise, steepest_tilt }
import ../rules/powder { Powder }
import ../visitor { Tool }
import ./clicks
import ./kept { KeptItems }
import ./session { send }

pub type Shortcut = ask(Request) | open_words

pub const commands: List<Command<Shortcut>> = [
  Command { id: :ask(:choose(:sieve(:sugar))), label: "Take the sugar", keys: "1" },
  Command { id: :ask(:choose(:sieve(:raspberry))), label: "Take the raspberry", keys: "2" },
  Command { id: :ask(:choose(:sieve(:cocoa))), label: "Take the cocoa", keys: "3" },
  Command { id: :ask(:choose(:sieve(:matcha))), label: "Take the matcha", keys: "4" },
  Command { id: :ask(:choose(:knife)), label: "Take the knife", keys: "k" },
  Command { id: :ask(:toggle_repeat), label: "Repeat the knife's cuts, or don't", keys: "r" },
  Command { id: :ask(:choose(:hand)), label: "Move the stencil by hand", keys: "h" },
  Command { id: :open_words, label: "Cut some words", keys: "w" },
  Command { id: :ask(:run(:keep)), label: "Keep the stencil in the drawer", keys: "p" },
  Command { id: :ask(:run(:dust_all_over)), label: "Dust all over", keys: "d" },
  Command { id: :ask(:run(:lift_or_lay)), label: "Lay the stencil on, or lift it off", keys: "l" },
  Command { id: :ask(:run(:sweep)), label: "Sweep the table", keys: "s" },
  Command { id: :ask(:run(:new_cake)), label: "Fetch a new cake", keys: "n" },
  Command { id: :ask(:toggle_baker), label: "Start or stop the baker", keys: "b" },
]

pub view Controls(on.words, on.help) {
  <footer class="controls">
    <Tools/>
    <div class="sliders"><HeightSlider/><TiltSlider/><TurnSlider/></div>
    <Errands on.words={on.words()}/>
    <div class="group">
      <button class="primary baker" on.click={send(:toggle_baker)}>
        if session.latest.is_baker_on_duty {
          <Icon name={icons.pause}/>"Let me try"
        } else {
          <Icon name={icons.chef_hat}/>"Watch the baker"
        }
      </button>
      <button class="ghost icon" aria-label="Help" data-tip="Help" on.click={on.help()}>
        <Icon name={icons.circle_question_mark}/>
      </button>
    </div>
  </footer>
}

view Tools() {
  <div class="group tools" role="group" aria-label="Tool">
    for powder in Powder.all {
      <ToolButton
        tool={:sieve(powder)}
        label={powder.title}
        tip="Slides off paper past {powder.grip}°"
      >
        <span class="swatch {powder.name}"></span>
      </ToolButton>
    }
    <ToolButton tool={:knife} label="Knife" tip="Cut your own lace">
      <Icon name={icons.slice}/>
    </ToolButton>
    <label class="tall" data-tip="Mirror and repeat the knife's cuts">
      <input
        type="checkbox"
        role="switch"
        checked={session.latest.is_repeating}
        on.change={send(:toggle_repeat)}
      />
      <span>"Repeat"</span>
    </label>
    <ToolButton tool={:hand} label="Hand" tip="Carry the stencil">
      <Icon name={icons.hand}/>
    </ToolButton>
  </div>
}

view ToolButton(tool: Tool, label: Str, tip: Str, children: view()) {
  <button
    class="ghost tall"
    aria-pressed={session.latest.tool == tool}
    data-tip={tip}
    on.click={send(:choose(tool))}
  >
    children()
    <span>{label}</span>
  </button>
}

view HeightSlider() {
  <label>
    <span>"Height " <b id="height">"+{session.latest.height} mm"</b></span>
    <input
      type="range"
      aria-label="Height"
      min="0"
      max={highest_raise}
      value={session.latest.height}
      on.input={send(:hold_at_height(value))}
    />
  </label>
}

// The gauge shows the paper's real tilt, with a mark at each powder's grip.
view TiltSlider() {
  <label>
    <span>"Tilt " <b id="tilt">"{session.latest.tilt}°"</b></span>
    <input
      type="range"
      aria-label="Tilt"
      min="0"
      max={steepest_tilt}
      value={session.latest.wanted_tilt}
      disabled={not session.latest.can_tilt}
      on.input={send(:hold_at_tilt(value))}
    />
    <span class="gauge" aria-hidden="true">
      <span class="needle" style.width="{session.latest.tilt * 100 / steepest_tilt}%"></span>
      for powder in Powder.all {
        <span
          class="swatch {powder.name}"
          class.sliding={session.latest.tilt > powder.grip}
          style.left="{powder.grip * 100 / steepest_tilt}%"
        ></span>
      }
    </span>
  </label>
}

view TurnSlider() {
  <label class="turn">
    <span>"Turn " <b id="turn">"{session.latest.turn}°"</b></span>
    <input
      type="range"
      aria-label="Turn"
      min="-180"
      max="180"
      value={session.latest.turn}
      disabled={not session.latest.can_tilt}
      on.input={send(:turn_to(value))}
    />
  </label>
}

view Errands(on.words) {
  <div class="group errands">
    <menus.Menu class="ghost tall" popup_label="Patterns">
      view label() { <Icon name={icons.snowflake}/><span>"New stencil"</span> }
      for pattern in Pattern.all {
        <menus.MenuItem
          on.pointerup={clicks.note(event)}
          on.click={send(:run(:new_stencil(pattern)))}
        >
          {pattern.title}
        </menus.MenuItem>
      }
      <menus.MenuItem aria-keyshortcuts="w" on.pointerup={clicks.note(event)} on.click={on.words()}>
        "Words…"
      </menus.MenuItem>
      <KeptItems/>
    </menus.Menu>
    <button class="ghost tall" data-tip="Copy it into the drawer" on.click={send(:run(:keep))}>
      <Icon name={icons.archive}/><span>"Keep stencil"</span>
    </button>
    <button class="ghost tall" on.click={send(:run(:lift_or_lay))}>
      if session.latest.will_be_on_cake {
        <Icon name={icons.arrow_up_from_line}/><span>"Lift off"</span>
      } else {
        <Icon name={icons.arrow_down_to_line}/><span>"Lay on"</span>
      }
    </button>
    <button class="ghost tall" on.click={send(:run(:dust_all_over))}>
      <Icon name={icons.sparkles}/><span>"Dust all over"</span>
    </button>
    <button class="ghost tall" on.click={send(:run(:sweep))}>
      <Icon name={icons.brush_cleaning}/><span>"Sweep"</span>
    </button>
    <button class="ghost tall" on.click={send(:run(:new_cake))}>
      <Icon name={icons.cake}/><span>"New cake"</span>
    </button>
  </div>
}
