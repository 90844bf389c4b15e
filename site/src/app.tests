import shading { Vec3, vec2, vec3 }
import test_tabs { becomes_true, css, open_tab, role, wait }
import ./looking {
  is_blue_paint, is_china, is_chocolate, is_paper, is_wood, is_cocoa, is_green, is_pink, is_sugar,
  look, open_kitchen, pixel_of,
}
import ./motion/sieves { resting_place }
import ./rules/powder { Powder }
import ./world { World }

with test_tabs

test "a cake stands on a plate, beside a board with lace on it" {
  set_time_limit(120s)
  tab = open_kitchen()
  [cake, plate, board, table, paper] = look(tab, [
    vec3(-168, 24, 46),
    vec3(-168 - 96, 24 + 98, 0),
    vec3(42, 150, 0),
    vec3(-40, -150, 0),
    vec3(176, 150, 4),
  ]) else never
  expect is_chocolate(cake) and is_china(plate) and is_wood(board) and is_blue_paint(table)
  expect is_paper(paper)
}

test "without a GPU, the page says what it needs" {
  tab = open_tab("/")
  wait(100ms)
  expect tab.texts(role(:alert)) == ["This page needs a browser with WebGPU."]
}

test "each berry is drawn where the rules have it" {
  set_time_limit(120s)
  pieces = World(1).bake.pieces
  colors = look(
    open_kitchen(),
    pieces.map(piece => Vec3.of(piece.at + 3, piece.base + piece.radius * 0.8)),
  )
  for index, piece in pieces {
    color = colors[index]
    expect if piece.fruit == :raspberry { color.r > color.g + 70 } else { color.b > color.r + 15 }
  }
}

test "each sieve holds its own powder" {
  set_time_limit(120s)
  heaps = Powder.all.map(powder => resting_place(powder) + vec3(0, 0, 8))
  [sugar, raspberry, cocoa, matcha] = look(open_kitchen(), heaps) else never
  expect is_sugar(sugar) and is_pink(raspberry) and is_cocoa(cocoa) and is_green(matcha)
}

test "left alone, the baker dusts the paper, and lifts it off a print in two colors" {
  set_time_limit(240s)
  tab = open_kitchen()
  (unpierced, on_plate) = (vec2(-168 - 47, 24 + 47), vec3(-168 - 20, 24 + 137, 0))
  wait(6s)
  [load, shaded] = look(tab, [Vec3.of(unpierced, 62), on_plate]) else never
  expect is_sugar(load)

  // The doily has a hole at its center, and a ring of them 120 from there.
  wait(10s)
  [eye, ring, between, sunny] = look(tab, [
    vec3(-168, 24, 46),
    vec3(-168 + 120, 24, 44),
    Vec3.of(unpierced, 46),
    on_plate,
  ]) else never
  expect is_sugar(eye) and is_pink(ring) and is_chocolate(between)
  expect sunny.g > shaded.g + 20
}

test "the powder is still there when a lost GPU comes back" {
  set_time_limit(240s)
  tab = open_kitchen()
  (x, y) = pixel_of(tab, vec3(-168, 24, 46))
  tab.point_at(css("canvas"), x, y)
  tab.pointer_down()
  wait(1s)
  tab.pointer_up()
  tab.lose_gpu(missing_for: 1s)
  wait(5s)
  expect look(tab, [vec3(-168, 24, 46)]).all(is_sugar)
}

test "errands that are asked for while the GPU is away are done when it's back" {
  set_time_limit(240s)
  tab = open_kitchen()
  tab.lose_gpu(missing_for: 1s)
  wait(200ms)
  for key in ["l", "3", "d"] { tab.press(key) }
  expect becomes_true(8s, () => tab.texts(css("#status")) == ["Sifting cocoa."])
}
