// Draws the whole world, from the table up.
import browser
import gpu
import graphics { Frame, RenderPass }
import shading { Vec2, Vec3, black, mix, smoothstep, vec2 }
import ../baking/bake { Bake }
import ../motion/specks { Speck }
import ../rules/cake as cake_rules
import ../rules/kitchen { supply, table_cells }
import ../rules/powder { Powder }
import ../rules/stencil
import ../world { World }
import ./cake
import ./dust { Dust }
import ./falling
import ./fruit
import ./knife
import ./paper { Paper }
import ./sieve { Sieve }
import ./table
import ./view { View }

// What every shader needs: how the table is seen, and the things that cast shadows on it.
data Stage { view: View, paper: Paper, sieves: [Vec3; 4] }

fn Stage.sun_at(self, place: Vec3) -> F32 { @paper.sun_past(place) * @sun_past_sieves(place) }

fn Stage.sun_past_sieves(self, place: Vec3) -> F32 {
  var sun: F32 = 1
  for k in 0..4 { sun *= sieve.sun_past(@sieves[k], place) }
  sun
}

pub fn draw(world: World, view: View, canvas: HTMLCanvasElement) {
  var frame = Frame(canvas)
  stage = Stage {
    view,
    paper: Paper(
      edit frame,
      world.room.stencil,
      world.hand.pose,
      world.room.turn,
      1 - world.paper_away.amount,
    ),
    sieves: world.sieves.places,
  }

  on_table = Dust(edit frame, world.room.on_table, table_cells)
  on_cake = Dust(edit frame, world.room.on_cake, cake_rules.cells)
  on_paper = Dust(edit frame, world.room.stencil.load, stencil.cells)
  all_sieves = sieves_of(world)
  frame.render_to_screen(black, (edit pass) => {
    pass.camera = stage.view.camera
    stage.draw_table(edit pass, on_table, world.cake_away.amount)

    // A cake that's being served goes up and out of the picture, as the camera goes down.
    pass.camera.top_left.y += world.cake_away.amount.powi(3) * (stage.view.camera.size.y + 200)
    stage.draw_cake(edit pass, world.bake, on_cake)
    stage.draw_fruit(edit pass, world.bake, on_cake)
    pass.camera = stage.view.camera

    stage.draw_sieves(edit pass, all_sieves.filter(held => held.place.z < bake.height))
    stage.draw_specks(edit pass, world.specks.under_paper)
    stage.draw_paper(edit pass, on_paper)
    if world.knife is some(tip) { stage.draw_knife(edit pass, tip) }
    stage.draw_specks(edit pass, world.specks.over_paper)
    stage.draw_sieves(edit pass, all_sieves.filter(held => held.place.z >= bake.height))
  })
}

fn Stage.draw_table(self, edit pass: RenderPass, dust: Dust, cake_away: F32) {
  pass.fill(pixel => {
    at = @view.unproject(pixel.position_2d(), 0)
    sun = mix(cake.sun_past(at), 1, smoothstep(0.1, 0.7, cake_away)) * @sun_at(Vec3.of(at, 0))
    color = dust.over(table.color_at(@view, at, sun), at, vec2(0, 0), sun)
    color * (1 - smoothstep(240, 620, (at - vec2(-90, 0)).length()) * 0.55)
  })
}

fn Stage.draw_cake(self, edit pass: RenderPass, baked: Bake, dust: Dust) {
  look = cake.Look { colors: cake.colors_of(baked.flavor), bumps: baked.bumps }
  pass.draw_quads(
    gpu.Buffer.of([Vec3.of(bake.center, bake.height / 2)]),
    :alpha,
    middle => @view.square(middle, bake.radius + 3),
    (pixel, _) => {
      seen = pixel.position_2d()
      look.color_at(@view, seen, dust, @sun_at(look.place_at(@view, seen)))
    },
  )
}

fn Stage.draw_fruit(self, edit pass: RenderPass, baked: Bake, dust: Dust) {
  pieces = gpu.Buffer.of(baked.pieces.sorted_by(piece => piece.at.dot(@view.near)))
  pass.draw_quads(
    pieces,
    :multiply,
    piece => @view.square(fruit.center_of(piece), piece.radius + 9),
    (pixel, piece) => fruit.stain_at(piece, @view, pixel.position_2d()),
  )
  pass.draw_quads(
    pieces,
    :alpha,
    piece => @view.square(fruit.center_of(piece), piece.radius + 2),
    (pixel, piece) => fruit.color_at(
      piece,
      @view,
      pixel.position_2d(),
      dust,
      @sun_at(fruit.center_of(piece)),
    ),
  )
}

fn Stage.draw_paper(self, edit pass: RenderPass, load: Dust) {
  pass.draw_quads(
    gpu.Buffer.of([@paper.quad(@view)]),
    :alpha,
    quad => quad,
    (pixel, _) => @paper.color_at(
      @view,
      pixel.uv,
      load,
      @sun_past_sieves(@paper.place_at(pixel.uv)),
    ),
  )
}

fn Stage.draw_knife(self, edit pass: RenderPass, on_paper: Vec2) {
  pass.draw_quads(
    gpu.Buffer.of([@view.project(@paper.place_of(on_paper))]),
    :premultiplied,
    tip => knife.quad(tip),
    (pixel, tip) => knife.color_at(@view, pixel.position_2d() - tip),
  )
}

fn sieves_of(world: World) -> List<Sieve> {
  Powder.all.map(powder => Sieve {
    powder,
    place: world.sieves.places[Int(powder)],
    fullness: F32(world.room.in_sieve.of(powder)) / F32(supply),
  })
}

fn Stage.draw_sieves(self, edit pass: RenderPass, held: [Sieve]) {
  pass.draw_quads(
    gpu.Buffer.of(held.sorted_by(one => one.place.dot(@view.toward_eye()))),
    :premultiplied,
    one => @view.square(one.place, sieve.extent),
    (pixel, one) => one.color_at(@view, pixel.position_2d()),
  )
}

fn Stage.draw_specks(self, edit pass: RenderPass, sample: [Speck]) {
  pass.draw_quads(
    gpu.Buffer.of(sample),
    :alpha,
    speck => falling.quad(speck, @view),
    (pixel, speck) => falling.color_at(speck, pixel.uv),
  )
}
