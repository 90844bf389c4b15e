// Draws the whole world, from the table up.
import browser
import gpu
import graphics { Frame, RenderPass }
import shading { Vec3, black, smoothstep, vec2 }
import ../baking/bake
import ../rules/cake as cake_rules
import ../rules/kitchen { table_cells }
import ../world { World }
import ./cake
import ./dust { Dust }
import ./fruit
import ./table
import ./view { View }

pub fn draw(world: World, canvas: HTMLCanvasElement) {
  var frame = Frame(canvas)
  view = View(vec2(F32(frame.width), F32(frame.height)))
  on_table = Dust(edit frame, world.room.on_table, table_cells)
  on_cake = Dust(edit frame, world.room.on_cake, cake_rules.cells)

  frame.render_to_screen(black, (edit pass) => {
    pass.camera = view.camera
    draw_table(edit pass, view, on_table)
    draw_cake(edit pass, view, world, on_cake)
    draw_fruit(edit pass, view, world, on_cake)
  })
}

fn draw_table(edit pass: RenderPass, view: View, dust: Dust) {
  pass.fill(pixel => {
    at = view.unproject(pixel.position_2d(), 0)
    sun = cake.sun_past(at)
    color = dust.over(table.color_at(view, at, sun), at, vec2(0, 0), sun)
    color * (1 - smoothstep(240, 620, (at - vec2(-90, 0)).length()) * 0.55)
  })
}

fn draw_cake(edit pass: RenderPass, view: View, world: World, dust: Dust) {
  look = cake.Look { colors: cake.colors_of(world.bake.flavor), bumps: world.bake.bumps }
  pass.draw_quads(
    gpu.Buffer.of([Vec3.of(bake.center, bake.height / 2)]),
    :alpha,
    middle => view.square(middle, bake.radius + 3),
    (pixel, _) => look.color_at(view, pixel.position_2d(), dust, 1),
  )
}

fn draw_fruit(edit pass: RenderPass, view: View, world: World, dust: Dust) {
  pieces = gpu.Buffer.of(world.bake.pieces.sorted_by(piece => piece.at.dot(view.near)))
  pass.draw_quads(
    pieces,
    :multiply,
    piece => view.square(fruit.center_of(piece), piece.radius + 9),
    (pixel, piece) => fruit.stain_at(piece, view, pixel.position_2d()),
  )
  pass.draw_quads(
    pieces,
    :alpha,
    piece => view.square(fruit.center_of(piece), piece.radius + 2),
    (pixel, piece) => fruit.color_at(piece, view, pixel.position_2d(), dust, 1),
  )
}
