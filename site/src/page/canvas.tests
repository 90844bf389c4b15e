// These use the picture with a keyboard alone.
import shading { Vec3, vec3 }
import test_tabs { BrowserTab, becomes_true, css, wait }
import ../looking { is_paper, is_wood, look, open_kitchen, pixel_of }

with test_tabs

// Presses the arrow keys until the ring that they move is on this place.
fn steer_to(tab: BrowserTab, place: Vec3) {
  (x, y) = pixel_of(tab, place)
  picture = tab.bounding_box(css("canvas"))
  tab.press("up")
  for _ in 0..100 {
    ring = tab.bounding_box(css(".ring"))
    across = picture.x + x - (ring.x + ring.width / 2)
    down = picture.y + y - (ring.y + ring.height / 2)
    distance = max(across.abs(), down.abs())
    if distance < 3 { return }

    key = if across.abs() == distance {
      if across > 0 { "right" } else { "left" }
    } else {
      if down > 0 { "down" } else { "up" }
    }

    tab.press(if distance > 20 { "shift+{key}" } else { key })
  }

  panic("the ring never got there")
}

test "the knife that K takes can cut a hole" {
  set_time_limit(240s)
  tab = open_kitchen()
  tab.press("b")
  tab.press("k")
  tab.press("tab")
  expect tab.is_focused(css("canvas"))

  // The doily's paper is whole here.
  whole = vec3(176 - 47, 24 + 47, 4)
  expect look(tab, [whole]).all(is_paper)
  steer_to(tab, whole + vec3(4, 0, 0))
  tab.key_down("space")
  wait(2s)
  tab.key_up("space")
  wait(100ms)
  expect look(tab, [whole]).all(is_wood)
}
