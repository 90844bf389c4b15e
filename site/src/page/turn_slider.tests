// These move the Turn slider as a visitor would, and read back its value and the picture.
import shading { Vec3, vec2, vec3 }
import test_tabs { BrowserTab, becomes_true, css, wait }
import ../looking {
  choose, hold_over, is_chocolate, is_paper, is_sugar, is_wood, look, open_blank, open_stopped,
  status, wait_for_errand,
}

with test_tabs

fn turn_to(tab: BrowserTab, turn: Int) {
  tab.type("Turn", "{turn}")
  wait(100ms)
}

fn reads(tab: BrowserTab, turn: Int) -> Bool {
  tab.value("Turn") == "{turn}" and tab.texts(css("#turn")) == ["{turn}°"]
}

fn run_errands(tab: BrowserTab, keys: [Str]) {
  for key in keys {
    tab.press(key)
    wait_for_errand(tab)
  }
}

test "Turn starts at 0°, and goes by whole degrees from -180° to 180°" {
  set_time_limit(240s)
  tab = open_stopped()
  expect reads(tab, 0)
  for (key, turn) in [("left", -1), ("home", -180), ("left", -180), ("end", 180), ("left", 179)] {
    tab.press_in("Turn", key)
    wait(100ms)
    expect reads(tab, turn)
  }
}

test "a hole is drawn under the knife on turned paper, and goes round as Turn is moved" {
  set_time_limit(480s)
  tab = open_blank()
  turn_to(tab, 40)
  hold_over(tab, vec3(176 + 60, 24, 4), 1s)

  // The knife's handle is 60 along from its tip, and leans up and to the right in the picture.
  places = [vec3(176 + 57, 24 + 2, 4), vec3(176 + 46, 24 - 39, 4), vec3(176 + 90, 24 - 65, 4)]
  [under_knife, farther, handle] = look(tab, places) else never
  expect is_wood(under_knife) and is_paper(farther) and handle.r > handle.g + 70

  tab.press("h")
  turn_to(tab, 0)
  [where_cut, turned_back, _] = look(tab, places) else never
  expect is_paper(where_cut) and is_wood(turned_back)
}

test "the print falls under the hole that's drawn, and the window's light comes through it there" {
  set_time_limit(960s)
  tab = open_blank()
  hold_over(tab, vec3(176 + 60, 24, 4), 2s)
  tab.press("1")
  turn_to(tab, 120)
  run_errands(tab, ["l"])

  // The other places are where the hole was, and where a turn the wrong way would take it.
  places = [vec2(-30, 52), vec2(60, 0), vec2(-30, -52)].map(at => at + vec2(-168, 24))
  expect look(tab, places.map(at => Vec3.of(at, 61))).map(is_paper) == [false, true, true]

  // The cake that's seen through the hole is 11 farther off, and the patch of light is to its
  // right.
  [sunny, shaded] = look(tab, [vec3(-198 + 5, 76 - 3, 46), vec3(-198, 76 - 20, 46)]) else never
  expect sunny.r > shaded.r + 15

  run_errands(tab, ["d", "l"])
  [spot, ..] = look(tab, places.map(at => Vec3.of(at, 46))) else never
  expect is_sugar(spot) and look(tab, places[1..].map(at => Vec3.of(at, 46))).all(is_chocolate)
}

test "turned paper is still drawn with its far edge in the air when it's tilted" {
  set_time_limit(480s)
  tab = open_blank()
  turn_to(tab, 90)
  tab.type("Tilt", "20")
  wait(2s)
  expect look(tab, [vec3(176 - 0.6 * 138, 24 - 0.8 * 138, 108)]).all(is_paper)
}

test "Turn outlasts a lift and a new cake, and is disabled until new hearts are laid at 0°" {
  set_time_limit(480s)
  tab = open_stopped()
  turn_to(tab, 45)
  run_errands(tab, ["l", "l", "n"])

  // The doily's six petals were at every 60°.
  [petal, between] = look(tab, [vec3(176 + 14, 24 + 14, 4), vec3(176 + 5, 24 + 19, 4)]) else never
  expect reads(tab, 45) and not is_paper(petal) and is_paper(between)

  choose(tab, "Hearts")
  for _ in 0..100 {
    wait(200ms)
    if status(tab).starts_with("Press and") { break }
    expect tab.is_disabled("Turn")
  }

  expect tab.is_enabled("Turn") and reads(tab, 0) and tab.is_visible("Lift off")
}

test "a move that comes just too late for Turn to be disabled is put back, and the keys still work" {
  set_time_limit(240s)
  tab = open_stopped()
  tab.press_in("Turn", "l")
  tab.press("right")
  wait(200ms)
  expect tab.is_disabled("Turn") and reads(tab, 0)
  tab.press("d")
  wait(200ms)
  expect status(tab) == "Laying the stencil on the cake. 1 waiting."
}

test "in a tall window, a T that's turned by 90° prints with its bar to the right" {
  set_time_limit(960s)
  tab = open_stopped(390, 800)
  tab.press("w")
  tab.type(css("textarea"), "T")
  tab.click("Lace border")
  tab.click("Cut")
  wait_for_errand(tab)
  turn_to(tab, 90)
  run_errands(tab, ["d", "l"])

  // In this window, the right of the screen is toward the table's far side.
  on_screen = [vec2(-15, 0), vec2(28, -15), vec2(28, 15), vec2(-28, 19), vec2(15, -28)]
  colors = look(tab, on_screen.map(at => vec3(-168 + at.y, 24 - at.x, 46)))
  expect colors[..3].all(is_sugar) and colors[3..].all(is_chocolate)
}

test "on a phone all three sliders are in view, and an arrow key in Turn takes over from the baker" {
  set_time_limit(240s)
  tab = open_stopped(360, 740)
  tab.type("Height", "50")
  turn_to(tab, -180)
  labels = tab.bounding_boxes(css(".sliders label"))
  for index, shown in tab.bounding_boxes(css(".sliders b")) {
    label = labels[index]
    expect label.x >= 0 and shown.x + shown.width <= label.x + label.width <= 360
    expect label.y == labels[0].y and label.y + label.height <= 740
  }

  turn_to(tab, 0)
  tab.click("Watch the baker")
  wait(each(0ms, 300ms))
  tab.press_in("Turn", "right")
  wait(2s)
  expect labels.size == 3 and reads(tab, 1) and tab.is_visible("Watch the baker")
  expect status(tab) == "Press and move to sift sugar."
}
