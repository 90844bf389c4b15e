// These change the window's size in the middle of a press.
import math { tau }
import shading { Vec2, Vec3, direction, vec2 }
import test_tabs { BrowserTab, css, wait }
import ../looking { is_paper, is_wood, look, open_blank, pixel_of, touch }

with test_tabs

// The paper on the board has a hole here, and is whole all around it, 13 from its center.
fn has_round_hole(tab: BrowserTab, at: Vec2) -> Bool {
  around = List.filled_by(12, k => Vec3.of(at + direction(F32(k) * tau / 12) * 13, 4))
  colors = look(tab, [Vec3.of(at, 4)] + around)
  not is_paper(colors[0]) and colors[1..].all(is_paper)
}

test "turning a tablet with the knife held still leaves one round hole, and the next press cuts" {
  set_time_limit(960s)
  tab = open_blank(1180, 820)
  (held, next) = (vec2(176 - 60, 24), vec2(176 + 40, 24 + 40))
  (x, y) = pixel_of(tab, Vec3.of(held, 4))
  touch(tab, Vec3.of(held, 4))
  wait(1s)
  tab.resize(820, 1180)
  wait(200ms)
  tab.finger_move(css("canvas"), x + 20, y)
  wait(200ms)
  tab.finger_up()
  expect has_round_hole(tab, held)

  touch(tab, Vec3.of(next, 4))
  wait(1s)
  tab.finger_up()
  expect look(tab, [Vec3.of(next, 4)]).all(is_wood)
}

test "a press goes by the picture it began in, even if that turns within the same frame" {
  set_time_limit(960s)
  tab = open_blank(600, 500)
  (early, late) = (vec2(176 - 60, 24), vec2(176 + 40, 24 + 40))
  touch(tab, Vec3.of(early, 4))
  tab.resize(500, 800)
  tab.finger_move(css("canvas"), 250.0, 400.0)
  tab.finger_up()
  touch(tab, Vec3.of(late, 4))
  wait(1s)
  tab.finger_up()
  expect has_round_hole(tab, early) and look(tab, [Vec3.of(late + 4, 4)]).all(is_wood)
}
