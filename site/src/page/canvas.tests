// These use the picture with a keyboard alone.
import shading { Vec3, vec3 }
import test_tabs { BrowserTab, becomes_true, css, wait }
import ../looking {
  is_chocolate, is_green, is_paper, is_wood, look, open_kitchen, open_stopped, pixel_of, status,
  touch,
}

with test_tabs

// Presses the arrow keys until the ring that they move is on this place.
fn steer_to(tab: BrowserTab, place: Vec3) {
  (x, y) = pixel_of(tab, place)
  picture = tab.bounding_box(css("canvas"))
  tab.press("up")
  for _ in 0..100 {
    ring = tab.bounding_box(css(".ring"))
    across = picture.x + x - (ring.x + ring.width / 2)
    down = picture.y + y - (ring.y + ring.height / 2)
    distance = max(across.abs(), down.abs())
    if distance < 3 { return }

    key = if across.abs() == distance {
      if across > 0 { "right" } else { "left" }
    } else {
      if down > 0 { "down" } else { "up" }
    }

    tab.press(if distance > 20 { "shift+{key}" } else { key })
  }

  panic("the ring never got there")
}

test "the knife that K takes can cut a hole" {
  set_time_limit(240s)
  tab = open_kitchen()
  tab.press("b")
  tab.press("k")
  tab.press("tab")
  expect tab.is_focused(css("canvas"))

  // The doily's paper is whole here.
  whole = vec3(176 - 47, 24 + 47, 4)
  expect look(tab, [whole]).all(is_paper)
  steer_to(tab, whole + vec3(4, 0, 0))
  tab.key_down("space")
  wait(2s)
  tab.key_up("space")
  wait(100ms)
  expect look(tab, [whole]).all(is_wood)
}

test "the keys sift where the ring is, until Space is let go or the focus leaves" {
  set_time_limit(240s)
  tab = open_kitchen()
  for key in ["b", "4", "tab"] { tab.press(key) }
  steer_to(tab, vec3(-200, 60, 46))
  tab.key_down("space")
  wait(1s)
  if each(true, false) { tab.key_up("space") } else { tab.press("tab") }
  wait(500ms)
  counts = tab.texts(css(".ledger dd"))
  wait(500ms)
  expect tab.texts(css(".ledger dd"))[0] == counts[0]

  tab.press("h")
  wait(1s)
  [dusted, bare] = look(tab, [vec3(-200, 60, 46), vec3(-130, 0, 46)]) else never
  expect is_green(dusted) and is_chocolate(bare)
}

test "the keys carry the stencil, and put it down where the ring is" {
  set_time_limit(240s)
  tab = open_kitchen()
  for key in ["b", "h", "tab"] { tab.press(key) }
  steer_to(tab, vec3(176, 24, 4))
  tab.key_down("space")
  steer_to(tab, vec3(-168 + 50, 24, 4))
  tab.key_up("space")
  expect becomes_true(3s, () => tab.is_visible("Lift off"))

  // The paper is 50 off center, so it overhangs on the right and bares the cake on the left.
  wait(2s)
  [rim, bared] = look(tab, [vec3(-168 + 50 + 140, 24, 61), vec3(-168 - 102, 24, 46)]) else never
  expect is_paper(rim) and is_chocolate(bared)
}

test "a click doesn't take the sieve from someone who's holding Space" {
  set_time_limit(240s)
  tab = open_kitchen()
  for key in ["b", "tab"] { tab.press(key) }
  steer_to(tab, vec3(-168, 24, 46))
  wait(500ms)
  tab.key_down("space")
  (x, y) = pixel_of(tab, vec3(176, 24, 4))
  tab.point_at(css("canvas"), x, y)
  tab.pointer_down()
  tab.pointer_up()
  wait(500ms)
  counts = tab.texts(css(".ledger dd"))
  wait(500ms)
  [_, on_paper, on_cake, on_table, _] = tab.texts(css(".ledger dd")) else never
  expect on_cake != counts[2] and on_paper == "0" and on_table == "0"
}

test "a second finger turns the paper that the first is carrying, and an errand waits for it" {
  set_time_limit(480s)
  tab = open_stopped()
  tab.press("h")
  touch(tab, vec3(176, 24, 4))
  wait(500ms)
  slider = tab.bounding_box(css(".turn input"))
  tab.finger_down(css(".turn input"), slider.width * 0.75, slider.height / 2, finger: 2)
  tab.finger_move(css(".turn input"), slider.width, slider.height / 2, finger: 2)
  tab.finger_up(finger: 2)
  wait(200ms)
  expect tab.value("Turn") == "180"

  (x, y) = pixel_of(tab, vec3(-168 + 30, 24, 4))
  tab.finger_move(css("canvas"), x, y)
  wait(200ms)
  tab.finger_up()
  tab.press("d")
  wait(100ms)
  expect status(tab) == "Laying the stencil on the cake. 1 waiting." and tab.is_visible("Lift off")
}
