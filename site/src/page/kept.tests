import json
import shading { vec3 }
import test_tabs { BrowserTab, becomes_true, css, wait }
import ../baking/sheet { Sheet }
import ../looking {
  choose, hold_over, is_chocolate, is_paper, is_wood, ledger, look, open_stopped, status,
  wait_for_errand,
}

with test_tabs

fn cut_words(tab: BrowserTab, typed: Str) {
  tab.press("w")
  tab.type(css("textarea"), typed)
  tab.click("Cut")
}

fn keep(tab: BrowserTab) {
  tab.press("p")
  wait(300ms)
}

fn names(tab: BrowserTab) -> List<Text> {
  tab.click("New stencil")
  found = tab.texts(css(".kept span"))
  tab.press("escape")
  found
}

fn reload(tab: BrowserTab) {
  wait(500ms)
  tab.reload()
  wait(300ms)
  tab.press("b")
  wait(100ms)
}

test "a kept stencil comes back after a reload, upright in a tall window, and as it was kept" {
  set_time_limit(960s)
  tab = open_stopped(1280, 800)
  expect names(tab) == []
  cut_words(tab, "T")
  wait_for_errand(tab)
  hold_over(tab, vec3(-168, 24, 61), 300ms)
  wait(500ms)
  load = ledger(tab)[1]
  tab.click("Keep stencil")
  wait(300ms)
  expect tab.is_visible("Kept T in the drawer.") and ledger(tab)[1] == load > 0

  tab.press("k")
  hold_over(tab, vec3(-168, 24 + 60, 61), 1s)
  tab.resize(390, 800)
  reload(tab)
  expect names(tab) == ["T"]
  tab.press("n")
  choose(tab, "T")
  wait_for_errand(tab)
  expect ledger(tab)[1] == 0 and tab.is_visible("Lift off")

  // In this window, the top of the screen is toward the table's left.
  tab.press("l")
  wait_for_errand(tab)
  [stem, bar, under_bar, knifed] = look(tab, [
    vec3(176 + 15, 24, 4),
    vec3(176 - 28, 24 + 15, 4),
    vec3(176, 24 + 15, 4),
    vec3(176 + 60, 24, 4),
  ]) else never
  expect not is_paper(stem) and not is_paper(bar) and is_paper(under_bar) and is_paper(knifed)
}

test "a stencil that's kept at a slant is listed at it after a reload, and comes back at it" {
  set_time_limit(960s)
  tab = open_stopped()
  tab.type("Turn", "-40")
  keep(tab)
  reload(tab)
  expect tab.value("Turn") == "0"
  tab.click("New stencil")
  wait(300ms)
  expect tab.attribute(css(".kept .sheet"), "style") == "rotate: -40deg;"

  // Its corners give the menu nothing to scroll to.
  row = tab.bounding_box(css(".kept"))
  tab.scroll_by(css("[role=menu]"), 0.0, 50.0)
  expect tab.bounding_box(css(".kept")) == row

  tab.click("My doily")
  wait_for_errand(tab)
  expect tab.value("Turn") == "-40" and tab.texts(css("#turn")) == ["-40°"]
}

test "a ninth is refused, and one that's thrown away still comes to the errand that asked for it" {
  set_time_limit(960s)
  tab = open_stopped()
  cut_words(tab, "I")
  for _ in 0..2 { tab.press("p") }
  choose(tab, "Blank paper")
  wait_for_errand(tab)
  for number in 0..6 {
    hold_over(tab, vec3(176 + 30 + F32(number) * 15, 24, 4), 200ms)
    keep(tab)
  }

  eight =
    List.filled_by(5, index => "My own design ({6 - index})") + ["My own design", "I (2)", "I"]
  expect names(tab) == eight
  keep(tab)
  expect tab.is_visible("The drawer is full. It holds 8, so throw one away first.")
  expect names(tab) == eight

  for key in ["1", "d"] { tab.press(key) }
  choose(tab, "I")
  choose(tab, "Throw away I")
  wait(200ms)
  expect status(tab) == "Sifting sugar. 1 waiting." and names(tab) == eight[..7]
  wait_for_errand(tab)
  [stem, beside] = look(tab, [vec3(-168, 24, 61), vec3(-168 + 30, 24, 61)]) else never
  expect not is_paper(stem) and is_paper(beside)

  reload(tab)
  expect names(tab) == eight[..7]
}

test "an entry that can't be read is skipped, and the rest still load" {
  set_time_limit(480s)
  tab = open_stopped()
  tab.store_file("drawer/torn", `{"serial": 7, "na`)
  tab.store_file("drawer/smudged", `{"serial": 7, "name": "X", "holes": "AAAA", "checksum": 1}`)
  sound = drawer.entry_for(NamedSheet { name: "Sound", paper: Sheet(_ => 1) }, [])
  tab.store_file("drawer/sound", json.encode(sound))
  reload(tab)
  keep(tab)
  expect names(tab) == ["My doily", "Sound"]
}

test "if the browser won't store the drawer, the page says so, and it lasts for this visit" {
  set_time_limit(480s)
  tab = open_stopped()
  keep(tab)
  expect not tab.is_visible(not_stored)
  tab.set_storage_full(true)
  keep(tab)
  expect becomes_true(2s, () => tab.is_visible(not_stored))
  keep(tab)
  wait(20s)
  expect names(tab) == ["My doily (3)", "My doily (2)", "My doily"]

  choose(tab, "Throw away My doily (2)")
  choose(tab, "My doily (3)")
  wait_for_errand(tab)
  expect names(tab) == ["My doily (3)", "My doily"] and tab.is_visible("Lift off")
}

test "two tabs share one drawer" {
  set_time_limit(480s)
  (tab, other) = (open_stopped(), open_stopped())
  for each_tab in [tab, other] { each_tab.press("p") }
  wait(1s)
  expect names(tab).size == 2 and names(other) == names(tab)
}

test "a full drawer fits a phone, shows each sheet, and works by keyboard" {
  set_time_limit(480s)
  tab = open_stopped(360, 740)
  cut_words(tab, "WWWWWWWWWWWW\n".repeat(3))
  for _ in 0..8 { tab.press("p") }
  wait_for_errand(tab)
  tab.press_in("New stencil", "enter")
  tab.press("end")
  wait(300ms)
  for box in tab.bounding_boxes(css("[role=menu], :focus")) {
    expect box.x >= 0 and box.x + box.width <= 360 and box.y >= 0 and box.y + box.height <= 740
  }

  picture = css(".kept:last-child .sheet")
  expect is_paper(tab.color_at(picture, 24, 15)) and not is_paper(tab.color_at(picture, 1, 1))
  tab.press("enter")
  expect names(tab).size == 7
}
