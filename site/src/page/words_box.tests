import shading { vec3 }
import test_tabs { BrowserTab, css, role, wait }
import ../looking {
  is_chocolate, is_paper, is_sugar, ledger, look, open_kitchen, point_at, status, wait_for_errand,
}

with test_tabs

fn open_box(width: Int = 800, height: Int = 600) -> BrowserTab {
  tab = open_kitchen(width, height)
  tab.press("b")
  wait(100ms)
  tab.press("w")
  tab
}

test "a message that can't be cut disables Cut, and the box says why" {
  set_time_limit(480s)
  tab = open_box()
  expect tab.is_checked("Lace border")
    and tab.is_disabled("Cut")
    and tab.is_focused(css("textarea"))
  for (typed, reason) in [
    ("Zoë", "There's no stencil for “ë”."),
    ("Congratulations", "“CONGRATULATIONS” has 15 characters, and a line has room for 12."),
    ("A\nB\nC\nD", "That's 4 lines, and there's room for 3."),
    ("   ", "Type a few words to cut."),
  ] {
    tab.type(css("textarea"), typed)
    expect tab.is_disabled("Cut") and tab.texts(css("#refusal")) == [reason]
  }

  tab.type(css("textarea"), "  anniversary  \n\nJo’s 40th!")
  expect tab.texts(css("#refusal")) == [""]
  tab.click("Cut")
  wait(1500ms)
  expect tab.count(role(:dialog)) == 0 and status(tab) == "Cutting a stencil: words."
}

test "typing in the box sets off no shortcut, and Escape leaves everything as it was" {
  set_time_limit(480s)
  tab = open_box()
  for key in ["b", "e", "n", "space", "4", "space", "l", "a", "d", "s"] { tab.press(key) }
  expect tab.value(css("textarea")) == "ben 4 lads"

  // Nor does a key that's pressed elsewhere in the box.
  tab.press_in("Lace border", "d")
  tab.press("escape")
  wait(500ms)
  expect tab.count(role(:dialog)) == 0 and status(tab) == "Press and move to sift sugar."
  expect tab.is_visible("Watch the baker") and tab.is_visible("Lay on")
  expect ledger(tab) == [8_000_000, 0, 0, 0, 0]
}

test "the W that opens the box doesn't type in it, however long it's held" {
  set_time_limit(480s)
  tab = open_kitchen()
  tab.key_down("w")
  tab.key_repeat("w")
  tab.key_up("w")
  expect tab.value(css("textarea")) == ""
  tab.key_down("w")
  tab.key_repeat("w")
  expect tab.value(css("textarea")) == "ww"
}

test "a sieve that's let go while the box is open stops sifting" {
  set_time_limit(480s)
  tab = open_kitchen()
  point_at(tab, vec3(-168, 24, 46))
  tab.pointer_down()
  wait(300ms)
  tab.press("w")
  tab.pointer_up()
  wait(500ms)
  left = ledger(tab)[0]
  wait(500ms)
  expect ledger(tab)[0] == left < 8_000_000
}

// Whether the box's picture has paper this far to the right of its center, and this far below.
fn shows_paper(tab: BrowserTab, x: F64, y: F64) -> Bool {
  wait(100ms)
  scale = tab.bounding_box(css(".sheet")).width / 305
  is_paper(tab.color_at(css(".sheet"), (x + 152.5) * scale, (y + 152.5) * scale))
}

test "the picture follows the message and the border, and the box fits a phone" {
  set_time_limit(480s)
  tab = open_box(360, 740)
  expect shows_paper(tab, 0, 0) and not shows_paper(tab, 98, 0)
  tab.type(css("textarea"), "i")
  expect not shows_paper(tab, 0, 20) and shows_paper(tab, 20, 0)
  tab.click("Lace border")
  expect shows_paper(tab, 98, 0) and not shows_paper(tab, 0, 20)
  for box in tab.bounding_boxes(css("dialog, dialog *")) {
    expect box.x >= 0 and box.x + box.width <= 360 and box.y + box.height <= 740
  }
}

test "words that are asked for by keyboard alone are printed upright, in a tall window" {
  set_time_limit(960s)
  tab = open_kitchen(390, 800)
  tab.press_in("New stencil", "enter")
  for key in ["w", "t", "tab", "space", "tab", "tab", "enter", "d", "l"] { tab.press(key) }
  wait(10s)
  wait_for_errand(tab)

  // In this window, the top of the screen is toward the table's left.
  [stem, bar, under_bar] = look(tab, [
    vec3(-168 + 15, 24, 46),
    vec3(-168 - 28, 24 + 15, 46),
    vec3(-168, 24 + 15, 46),
  ]) else never
  expect is_sugar(stem) and is_sugar(bar) and is_chocolate(under_bar)
}
