// These use the page as a visitor would, and read back its words and its picture.
import shading { Vec2, Vec3, direction, vec2, vec3 }
import test_tabs { BrowserTab, TestColor, becomes_true, css, role, wait }
import ../looking {
  is_about, is_blue_paint, is_china, is_chocolate, is_green, is_paper, is_pink, is_sponge, is_sugar,
  is_tinged_green, is_wood, hold_over, ledger, look, open_kitchen, pixel_of, point_at, status,
  take_blank_paper, wait_for_errand,
}
import ../motion/sieves { resting_place }
import ../picture/view { View }

with test_tabs

// The sieve is in place before it's shaken, so it leaves no trail.
fn look_while_sifting(tab: BrowserTab, aim: Vec3, places: [Vec3]) -> List<TestColor> {
  point_at(tab, aim)
  wait(500ms)
  tab.pointer_down()
  wait(600ms)
  colors = look(tab, places)
  tab.pointer_up()
  colors
}

test "the baker says what's going on, stops when asked, and starts again" {
  set_time_limit(120s)
  tab = open_kitchen()
  expect status(tab) == "Admiring the chocolate torte. Touch the cake to take over."
  expect tab.texts(css(".ledger dt"))
    == ["In the sieves", "On the stencil", "On the cake", "On the table", "Dissolved"]

  tab.click("Let me try")
  wait(4s)
  expect status(tab) == "Press and move to sift sugar." and ledger(tab) == [8_000_000, 0, 0, 0, 0]

  tab.click("Watch the baker")
  expect becomes_true(5s, () => status(tab).starts_with("Cutting a stencil"))
}

test "powder falls from the sieve, lands where the pointer is, and is counted there" {
  set_time_limit(240s)
  tab = open_kitchen()
  tab.click("Matcha")
  point_at(tab, vec3(-200, 60, 46))
  tab.pointer_down()
  wait(1s)

  // The sieve is 145 up, and between it and the cake there are only falling specks.
  in_the_air = List.filled_by(40, k => vec3(-220 + F32(k), 60, 100))
  falling = look(tab, in_the_air + [vec3(-200, 60, 155), vec3(287, -180, 8)])
  expect falling[..40].count(color => color.g > color.r) >= 10
  expect is_green(falling[40]) and not is_green(falling[41])
  tab.pointer_up()

  tab.press("2")
  hold_over(tab, vec3(176, 24, 4), 1s)
  tab.click("Knife")
  wait(1s)
  expect tab.texts(css("[aria-pressed=true]")) == ["Knife"]
  [on_cake, on_paper, bare] =
    look(tab, [vec3(-200, 60, 46), vec3(176 + 12, 24 + 7, 4), vec3(-130, 0, 46)]) else never
  expect is_green(on_cake) and is_pink(on_paper) and is_chocolate(bare)

  [sieves, paper, cake, table, dissolved] = ledger(tab) else never
  expect sieves + paper + cake + table + dissolved == 8_000_000
  expect 60_000 < cake < 80_000 and 60_000 < paper + table < 80_000 and min(paper, table) > 20_000
}

test "the knife follows the pointer, and cuts holes that show the board" {
  set_time_limit(240s)
  tab = open_kitchen()
  take_blank_paper(tab)
  hold_over(tab, vec3(176 + 80, 24, 4), 2s)
  wait(100ms)

  // The handle is 60 along from the tip, and leans up and to the right in the picture.
  [hole, opposite, between, handle] = look(tab, [
    vec3(176 + 76, 28, 4),
    vec3(176 - 76, 28, 4),
    vec3(176, 104, 4),
    vec3(176 + 110, 24 - 65, 4),
  ]) else never
  expect is_wood(hole) and is_wood(opposite) and is_paper(between)
  expect handle.r > handle.g + 70 and handle.r > handle.b + 70
}

test "Repeat starts on, and once it's off the knife cuts only where it is" {
  set_time_limit(240s)
  tab = open_kitchen()
  take_blank_paper(tab)
  expect tab.is_checked("Repeat")
  tab.click("Repeat")
  hold_over(tab, vec3(176 + 80, 24, 4), 2s)
  [hole, opposite] = look(tab, [vec3(176 + 76, 28, 4), vec3(176 - 76, 28, 4)]) else never
  expect not tab.is_checked("Repeat") and is_wood(hole) and is_paper(opposite)

  tab.press_in("Repeat", "r")
  wait(200ms)
  expect tab.is_checked("Repeat")
}

test "a gentle lift is clean, and the load ends up on the board until it's swept" {
  set_time_limit(960s)
  tab = open_kitchen()
  tab.click("Lay on")
  wait_for_errand(tab)
  hold_over(tab, vec3(-168, 24, 61), 1s)
  tab.click("Lift off")
  expect becomes_true(6s, () => tab.is_visible("A clean lift! Not a grain slid onto the cake."))

  wait_for_errand(tab)
  expect ledger(tab)[1] == 0 and ledger(tab)[3] > 20_000
  tab.click("Lay on")
  wait_for_errand(tab)
  tipped = [vec3(176, 24, 0), vec3(168, 16, 0), vec3(184, 32, 0)]
  expect look(tab, tipped).any(is_sugar)

  tab.click("Sweep")
  wait_for_errand(tab)
  expect ledger(tab)[3] == 0 and look(tab, tipped).all(is_wood)
}

test "tilting past a powder's grip starts a landslide" {
  set_time_limit(240s)
  tab = open_kitchen()
  tab.press("l")
  wait_for_errand(tab)

  // This is well uphill, so that no grain runs as far as the rim and slips off the cake's count.
  hold_over(tab, vec3(-168 - 36, 24 - 48, 61), 1s)
  tab.type("Height", "20")
  tab.type("Tilt", "7")
  wait(2s)
  printed = ledger(tab)[2] + ledger(tab)[4]
  expect tab.texts(css("#height, #tilt")) == ["+20 mm", "7°"] and tab.count(css(".sliding")) == 0

  tab.type("Tilt", "11")
  wait(2s)
  tab.type("Tilt", "0")
  wait(1s)
  [_, _, on_cake, on_table, dissolved] = ledger(tab) else never
  expect on_table == 0
  slid = on_cake + dissolved - printed
  tab.click("Lift off")
  expect slid > 0
  expect becomes_true(
    6s,
    () => tab.is_visible("A landslide! {slid.with_commas()} grains slid onto the cake."),
  )
}

test "a new cake is a different one, and starts the count again" {
  set_time_limit(240s)
  tab = open_kitchen()
  hold_over(tab, vec3(-168, 24, 46), 500ms)
  tab.click("New cake")
  wait_for_errand(tab)
  tab.click("Hand")
  wait(1s)
  [crust] = look(tab, [vec3(-168, 24, 46)]) else never
  expect is_sponge(crust) and ledger(tab) == [8_000_000, 0, 0, 0, 0]
}

test "the old cake rises out of the picture, and the new one comes down onto the empty plate" {
  set_time_limit(960s)
  tab = open_kitchen()
  places = [vec3(-168, 24, 0), vec3(-168, 24, 300)]
  tab.click("New cake")
  expect becomes_true(5s, () => status(tab) == "Fetching a fresh honey sponge.")

  // Each cake takes 0.9 s to go or to come, and a look takes 70 ms.
  wait(470ms)
  [under_old, old_cake] = look(tab, places) else never
  expect is_china(under_old) and is_chocolate(old_cake)

  wait(260ms)
  [plate, table] = look(tab, places) else never
  expect is_china(plate) and is_blue_paint(table)

  wait(300ms)
  [under_new, new_cake] = look(tab, places) else never
  expect is_china(under_new) and is_sponge(new_cake)

  wait(600ms)
  [served, above] = look(tab, places) else never
  expect is_sponge(served) and is_blue_paint(above)
}

test "specks fall through the holes of a high stencil, and the paper hides those behind it" {
  set_time_limit(960s)
  tab = open_kitchen()
  take_blank_paper(tab)
  for y in [0, 130] { hold_over(tab, vec3(176, 24 + F32(y), 4), 1s) }
  tab.click("Lay on")
  wait_for_errand(tab)
  tab.type("Height", "50")
  tab.click("Matcha")
  wait(2s)

  // The paper is 111 up, and hides what falls through its middle.
  behind_paper = List.filled_by(10, k => vec3(-173 + F32(k), 24, 60))
  expect look_while_sifting(tab, vec3(-168, 24 - 10, 111), behind_paper).all(is_paper)

  // From the hole by its near edge, specks fall into view, and leave no powder where they're seen.
  below_edge = List.filled_by(10, k => vec3(-173 + F32(k), 24 + 130, 83))
  falling = look_while_sifting(tab, vec3(-168, 24 + 112, 111), below_edge)
  expect falling.count(is_tinged_green) >= 4
  wait(1s)
  expect not look(tab, below_edge).any(is_tinged_green)
}

test "the help lists the keys and the limits" {
  set_time_limit(120s)
  tab = open_kitchen()
  tab.click("Help")
  expect tab.has_text(role(:dialog), "Dust all over")
  for told in [
    "Cut some words",
    "3 lines of 12 characters",
    "turns the sheet about its center",
    "only where you drag",
    "which holds 8",
  ] {
    expect tab.has_text(role(:dialog), told)
  }

  tab.click("Close")
  expect tab.count(role(:dialog)) == 0
}

test "on a laptop, the controls stay in one row" {
  set_time_limit(120s)
  tab = open_kitchen()
  for width in [1280, 1366, 1410, 1440, 1536, 1690, 1920] {
    tab.resize(width, 800)
    expect tab.bounding_box(css(".controls")).height < 80
  }
}

test "on a phone, the controls fit and the cake is behind the board" {
  set_time_limit(120s)
  tab = open_kitchen(360, 740)
  for box in tab.bounding_boxes(css("button, input, .ledger div")) {
    expect box.x >= 0 and box.x + box.width <= 360 and box.y + box.height <= 740
  }

  [cake, board] = look(tab, [vec3(-168, 24, 46), vec3(42, 150, 0)]) else never
  expect is_chocolate(cake) and is_wood(board)
}

test "the third cake has slices of orange and cherries around its rim" {
  set_time_limit(240s)
  tab = open_kitchen()
  for _ in 0..2 {
    tab.click("New cake")
    wait_for_errand(tab)
  }

  // Their places are random, so this looks along a quarter of the rim.
  rim = look(
    tab,
    List.filled_by(40, k => Vec3.of(vec2(-168, 24) + direction(F32(k) * 0.04) * 109, 50)),
  )
  expect rim.any(color => color.r > 200 and 100 < color.g < 180 and color.b < 70)
  expect rim.any(color => color.r > 100 and color.g < 40)
}

test "a tilted stencil is drawn with its far edge in the air" {
  set_time_limit(240s)
  tab = open_kitchen()

  // At 20°, paper that's 289 from its low edge is 105 higher.
  far_edge = [vec3(176 - 0.6 * 141, 24 - 0.8 * 141, 109)]
  expect not look(tab, far_edge).any(is_paper)
  tab.type("Tilt", "20")
  wait(2s)
  expect look(tab, far_edge).all(is_paper)
}

// A high stencil lets grains drift as far as the table's edge.
fn hold_stencil_high(tab: BrowserTab) {
  tab.type("Height", "50")
  tab.click("Lay on")
  wait_for_errand(tab)
}

test "a heap at the table's edge isn't drawn beyond it" {
  set_time_limit(240s)
  tab = open_kitchen(800, 780)
  hold_stencil_high(tab)
  hold_over(tab, vec3(60, 230, 0), 2s)
  [heap, beyond] = look(tab, [vec3(60, 225, 0), vec3(60, 270, 0)]) else never
  expect is_sugar(heap)
  expect is_blue_paint(beyond)
}

// Places all over the picture, well away from a heap of sugar and from the sieve that it came from.
fn places_apart_from(heap: Vec2, tab: BrowserTab) -> List<Vec3> {
  box = tab.bounding_box(css("canvas"))
  view = View(vec2(F32(box.width), F32(box.height)))
  List
    .filled_by(400, k => (vec2(F32(k % 20), F32(k / 20)) + 0.5) / 20)
    .map(uv => view.unproject(view.from_canvas(uv), 0))
    .filter(at => (at - heap).length() > 70 and (at - resting_place(:sugar).xy()).length() > 50)
    .map(at => Vec3.of(at, 0))
}

test "a heap at any edge of the table is drawn there, and nowhere else" {
  set_time_limit(960s)
  tab = open_kitchen()
  hold_stencil_high(tab)
  tab.press("h")

  // The paper takes a moment to come to rest.
  wait(2s)
  for (heap, width, height) in [
    (vec2(-340, 190), 1100, 420),
    (vec2(340, 60), 1100, 420),
    (vec2(90, 200), 700, 690),
    (vec2(-330, -200), 700, 690),
  ] {
    tab.resize(width, height)
    wait(200ms)
    places = [Vec3.of(heap, 0)] + places_apart_from(heap, tab)
    before = look(tab, places)

    // The sieve is in place before it's shaken, and taking the hand sends it home.
    tab.press("1")
    point_at(tab, places[0])
    wait(500ms)
    hold_over(tab, places[0], 2s)
    tab.press("h")
    wait(2s)
    after = look(tab, places)
    expect after[0].b > before[0].b + 40
    for k in 1..places.size { expect is_about(after[k], before[k]) }
  }
}

test "a key that's held down does its job once" {
  set_time_limit(120s)
  tab = open_kitchen()
  tab.key_down("b")
  wait(200ms)
  expect tab.is_visible("Watch the baker")
  tab.key_repeat("b")
  wait(200ms)
  expect tab.is_visible("Watch the baker")
}

test "no shortcut does anything when its key repeats" {
  set_time_limit(960s)
  tab = open_kitchen()
  for index, command in commands {
    tab.key_down(command.keys)
    if command.id == :open_words { tab.click("Cancel") }

    // Undo whatever the key did. The baker calls off an errand, and the slider stops the baker.
    tab.click(css(".baker"))
    tab.type("Height", "{index + 1}")
    tab.click(if command.keys == "1" { "Cocoa" } else { "Sugar" })
    wait(200ms)
    before = status(tab)
    tab.key_repeat(command.keys)
    wait(200ms)
    expect before.starts_with("Press and move") and status(tab) == before
    expect tab.count(role(:dialog)) == 0
    tab.key_up(command.keys)
  }
}

test "the status counts the errands that wait, and the button goes by the last of them" {
  set_time_limit(240s)
  tab = open_kitchen()
  for (key, button, waiting) in [
    ("l", "Lift off", ""),
    ("d", "Lift off", " 1 waiting."),
    ("l", "Lay on", " 2 waiting."),
  ] {
    tab.press(key)
    wait(200ms)
    expect tab.is_visible(button) and status(tab) == "Laying the stencil on the cake.{waiting}"
  }

  expect becomes_true(5s, () => status(tab) == "Sifting sugar. 1 waiting.")
  expect becomes_true(15s, () => tab.is_visible("A clean lift! Not a grain slid onto the cake."))
  wait_for_errand(tab)
  expect ledger(tab)[1] == 0 and 90_000 <= ledger(tab)[2] <= 110_000 and tab.is_visible("Lay on")
}

test "Tilt is disabled until a new stencil is laid, and Height stays where it's put" {
  set_time_limit(240s)
  tab = open_kitchen()
  tab.click("New stencil")
  tab.click("Hearts")
  wait(1s)
  tab.type("Height", "30")
  wait(100ms)
  expect status(tab) == "Cutting a stencil: hearts."
  for _ in 0..100 {
    if status(tab).starts_with("Press and") { break }
    expect tab.is_disabled("Tilt") and tab.value("Height") == "30"
    wait(200ms)
  }

  expect tab.is_enabled("Tilt") and tab.value("Height") == "30" and tab.is_visible("Lift off")
  expect tab.texts(css("#height")) == ["+30 mm"]
}

test "the keys still work once Tilt has been disabled while it had the focus" {
  set_time_limit(120s)
  tab = open_kitchen()
  tab.press_in("Tilt", "l")
  wait(200ms)
  expect tab.is_disabled("Tilt")
  tab.press("d")
  wait(200ms)
  expect status(tab) == "Laying the stencil on the cake. 1 waiting."
}

test "on a phone, the longest status has room to say how many are waiting" {
  set_time_limit(120s)
  tab = open_kitchen(360, 740)
  tab.type("Height", "50")
  for _ in 0..13 { tab.press("l") }
  wait(200ms)
  expect status(tab) == "Holding the stencil high, for a soft print. 12 waiting."
  (line, count) = (tab.bounding_box(css("#status")), tab.bounding_box(css("#waiting")))
  expect count.y + count.height <= line.y + line.height
}

test "Height keeps its choice if the baker is stopped while laying, and takes that of laid paper" {
  set_time_limit(480s)
  tab = open_kitchen()
  tab.type("Height", "20")
  wait(100ms)
  tab.click("Watch the baker")
  expect becomes_true(20s, () => ["Laying", "Holding"].any(word => status(tab).starts_with(word)))
  tab.click("Let me try")
  wait(200ms)
  expect tab.value("Height") == "20" and tab.texts(css("#height")) == ["+20 mm"]

  tab.click("Watch the baker")
  expect becomes_true(20s, () => status(tab).starts_with("Sifting"))
  laid_at = tab.value("Height")
  tab.click("Let me try")
  tab.press("l")
  wait_for_errand(tab)
  expect laid_at != "20" and tab.value("Height") == laid_at
  expect tab.texts(css("#height")) == ["+{laid_at} mm"]
}
