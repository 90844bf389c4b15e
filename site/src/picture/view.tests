import shading { vec3 }

test "a wide window has the cake on the left, and a tall one has it at the back" {
  on_cake = vec3(-100, 10, 50)
  expect (View(vec2(1400, 800)).project(on_cake) - vec2(-100, -22)).length() < 0.01
  expect (View(vec2(400, 800)).project(on_cake) - vec2(-10, -110)).length() < 0.01
}

test "a point of the picture leads back to the place that's drawn there" {
  view = View(each(vec2(1400, 800), vec2(400, 800)))
  expect (view.unproject(view.project(vec3(31, -77, 60)), 60) - vec2(31, -77)).length() < 0.01
}
