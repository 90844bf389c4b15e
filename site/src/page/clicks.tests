// A menu or a box closes at a double click's first half, which uncovers the picture.
import shading { vec3 }
import test_tabs { BrowserTab, css, role, wait }
import ../looking { hold_over, ledger, open_stopped, take_blank_paper, wait_for_errand }

with test_tabs

// The second click lands on whatever is there by then.
fn click_twice(tab: BrowserTab, target: Str) {
  tab.hover(target)
  for _ in 0..2 {
    tab.pointer_down()
    wait(80ms)
    tab.pointer_up()
    wait(120ms)
  }
}

test "a double click on Hearts cuts and lays them, and one on a bin only throws a stencil away" {
  set_time_limit(960s)
  tab = open_stopped(1280, 800)
  take_blank_paper(tab)
  tab.click("New stencil")
  click_twice(tab, "Hearts")
  wait_for_errand(tab)
  expect tab.is_visible("Lift off")

  for key in ["1", "p", "p"] { tab.press(key) }
  wait(300ms)
  tab.click("New stencil")
  if each(true, false) {
    click_twice(tab, "Throw away My hearts (2)")
  } else {
    tab.double_click("Throw away My hearts (2)")
  }

  wait(1s)
  expect ledger(tab) == [8_000_000, 0, 0, 0, 0]
  tab.click("New stencil")
  expect tab.texts(css(".kept span")) == ["My hearts"]
  tab.press("escape")

  hold_over(tab, vec3(-168, 24, 61), 0ms)
  wait(1s)
  expect 5000 < 8_000_000 - ledger(tab)[0] < 20_000
}

// Whether a press on the resting sieve of matcha picks it up, as it does during any errand.
fn takes_press(tab: BrowserTab, held: Duration = 0ms) -> Bool {
  hold_over(tab, vec3(287, -180, 10), held)
  wait(100ms)
  is_taken = tab.texts(css("[aria-pressed=true]")) == ["Matcha"]
  tab.press("1")
  is_taken
}

// A stencil has been kept, and nothing is open.
fn open_with_drawer() -> BrowserTab {
  tab = open_stopped(1280, 800)
  tab.press("p")
  wait(300ms)
  tab
}

// Does this with each of the menu's items, and each button that a box has.
fn with_every_control(tab: BrowserTab, use: fn(Str)) {
  tab.click("New stencil")
  items = tab.texts(role(:menuitem)).filter(item => not item.is_blank())
  tab.press("escape")
  for item in items + ["Throw away My doily"] {
    tab.click("New stencil")
    use(item)
  }

  for box in ["Words", "Help"] {
    open_box(tab, box)
    buttons = tab.texts(css("dialog footer button"))
    tab.press("escape")
    for button in buttons {
      open_box(tab, box)
      use(button)
    }
  }
}

fn open_box(tab: BrowserTab, box: Str) {
  if box == "Help" { return tab.click("Help") }
  tab.press("w")
  tab.type(css("textarea"), "A")
}

fn close_any_box(tab: BrowserTab) {
  if tab.count(role(:dialog)) > 0 { tab.press("escape") }
}

test "after a click or tap on any item or box's button, the picture takes no press for half a second" {
  set_time_limit(960s)
  (tab, is_tap) = (open_with_drawer(), each(false, true))
  with_every_control(tab, control => {
    if is_tap { tab.tap(control) } else { tab.click(control) }
    close_any_box(tab)
    wait(450ms)

    // It's when a press begins that counts.
    expect not takes_press(tab, held: 60ms)
    expect takes_press(tab)
  })
}

test "a press needn't wait after a key has picked an item or a button, or after any other click" {
  set_time_limit(960s)
  tab = open_with_drawer()
  with_every_control(tab, control => {
    tab.press_in(control, "enter")
    close_any_box(tab)
    expect takes_press(tab)
  })

  tab.click("Sweep")
  expect takes_press(tab)
}

test "a double click on a notice's button only dismisses it" {
  set_time_limit(240s)
  tab = open_with_drawer()
  click_twice(tab, css(".toasts button"))
  wait(1s)
  expect not tab.is_visible("Kept My doily in the drawer.") and ledger(tab)[0] == 8_000_000
}
