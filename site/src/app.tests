import shading { vec3 }
import test_tabs { open_tab, role, wait }
import ./looking { is_blue_paint, is_china, is_chocolate, is_wood, look, open_kitchen }

with test_tabs

test "a cake stands on a plate, beside a board, on a table" {
  tab = open_kitchen()
  [cake, plate, board, table] = look(tab, [
    vec3(-168, 24, 46), vec3(-168, 160, 0), vec3(176, 24, 0), vec3(-40, -150, 0),
  ]) else never
  expect is_chocolate(cake) and is_china(plate) and is_wood(board) and is_blue_paint(table)
}

test "without a GPU, the page says what it needs" {
  tab = open_tab("/")
  wait(100ms)
  expect tab.texts(role(:alert)) == ["This page needs a browser with WebGPU."]
}
