// A menu or a box closes at a double click's first half, which uncovers the picture.
import shading { vec3 }
import test_tabs { BrowserTab, css, wait }
import ../looking { choose, hold_over, ledger, open_stopped, wait_for_errand }

with test_tabs

// The second click comes this much later, and lands on whatever is there by then.
fn click_twice(tab: BrowserTab, target: Str, gap: Duration) {
  (box, picture) = (tab.bounding_box(target), tab.bounding_box(css("canvas")))
  tab.click(target)
  wait(gap)
  tab.point_at(css("canvas"), box.x + box.width / 2 - picture.x, box.y + box.height / 2 - picture.y)
  tab.pointer_down()
  wait(80ms)
  tab.pointer_up()
}

test "a double click on Hearts cuts and lays them, and one on a bin only throws a stencil away" {
  set_time_limit(960s)
  tab = open_stopped(1280, 800)
  choose(tab, "Blank paper")
  wait_for_errand(tab)
  tab.click("New stencil")
  click_twice(tab, "Hearts", 150ms)
  wait_for_errand(tab)
  expect tab.is_visible("Lift off")

  for key in ["1", "p", "p"] { tab.press(key) }
  wait(300ms)
  tab.click("New stencil")
  click_twice(tab, "Throw away My hearts (2)", 150ms)
  wait(1s)
  expect ledger(tab) == [8_000_000, 0, 0, 0, 0]
  tab.click("New stencil")
  expect tab.texts(css(".kept span")) == ["My hearts"]
  tab.press("escape")

  hold_over(tab, vec3(-168, 24, 61), 0ms)
  wait(1s)
  expect 5000 < 8_000_000 - ledger(tab)[0] < 20_000
}
