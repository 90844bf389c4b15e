// The drawer as the browser stores it, and its rows in the "New stencil" menu.
import icons { Icon }
import page
import storage
import widgets/menus
import widgets/toasts
import ../baking/drawer { Entry, Kept, capacity }
import ../baking/sheet { NamedSheet }
import ./clicks
import ./session { send }
import ./sheet_picture { SheetPicture }

const not_stored = "This browser won't store the drawer, so it lasts only for this visit."

live entries = storage.records<Entry>("drawer", shows_notice: false)
live stencils = drawer.contents(@entries.all)

// Until then, there's no telling whether it's full.
pub live is_open = not @entries.is_loading

live is_for_this_visit = @entries.has_failed or @entries.is_unavailable and not @stencils.is_empty()

task warn {
  run while @is_for_this_visit

  toasts.show(not_stored, kind: :warning, duration: 15s)
}

pub fn put_away(sheet: NamedSheet) {
  entry = drawer.entry_for(sheet, @stencils) else {
    toasts.show("The drawer is full. It holds {capacity}, so throw one away first.", kind: :warning)
    return
  }

  toasts.show("Kept {entry.name} in the drawer.", kind: :success)
  @entries.set(page.uuid(), entry)
}

fn throw_away(kept: Kept) {
  @entries.remove(kept.id)
  toasts.show("Threw away {kept.sheet.name}.")
}

pub view KeptItems() {
  <div class="drawer" role="group" aria-label="The drawer">
    <small>"The drawer holds {@stencils.size} of {capacity}"</small>
    if @is_for_this_visit { <small class="warning">{not_stored}</small> }
    for kept in @stencils {
      <div class="kept">
        <menus.MenuItem on.pointerup={clicks.note(event)} on.click={send(:run(:reuse(kept.sheet)))}>
          <SheetPicture
            paper={kept.sheet.paper}
            style.rotate="{kept.sheet.turn}deg"
            aria-hidden="true"
          />
          <span>{kept.sheet.name}</span>
        </menus.MenuItem>
        <menus.MenuItem
          aria-label="Throw away {kept.sheet.name}"
          on.pointerup={clicks.note(event)}
          on.click={throw_away(kept)}
        >
          <Icon name={icons.trash}/>
        </menus.MenuItem>
      </div>
    }
  </div>
}
