// How a tilted stencil sheds its load. Just past a powder's grip only a few patches give way, and
// the steeper the tilt, the more of them go and the faster they run.
import shading { Vec2, noise, vec2 }
import ../rules/grid { Cell }
import ../rules/kitchen { Kitchen }
import ../rules/piles { grain_in }
import ../rules/powder { Powder }
import ../rules/stencil
import ./dice { Dice }
import ./places { cell_of, point_of }
import ./settling { piles_over }

const least_grip = Powder.all.map(powder => powder.grip).min() else 0

// The roughest patch of paper holds on for this many degrees more than the smoothest.
const roughness: F32 = 8

// A fifth of a pile moves at once, or less once the load is over this many grains, so that a step
// never takes long.
const heavy_load = 400_000

// A grain that left the paper above one cell, and came down on another.
pub data Fall { powder: Powder, above: Cell, onto: Cell }

// `downhill` is a direction on the paper, and has a length of 1.
pub fn slide(edit room: Kitchen, edit dice: Dice, downhill: Vec2, step: Int) -> List<Fall> {
  claim room.keeps_gripped_load(old room)
  claim room.keeps_print(old room)

  if room.hold.tilt <= least_grip { return [] }
  one_in = 5 * max(room.stencil.load.tally.total(), heavy_load) / heavy_load

  // The low end of each row goes first, so that no grain is moved twice in a step.
  var loaded = piles_over(0, room.stencil.load, stencil.cells, step), fallen = List<Fall>()
  if downhill.x > 0 { loaded.reverse() }
  for index in loaded {
    invariant room.keeps_print(old room)

    from = stencil.cells.cell_at(index)
    depth = room.stencil.load.depth(index)
    excess = F32(room.hold.tilt - grain_in(room.stencil.load.faces[index], 0).grip)
    if excess <= hold_of_patch(point_of(from), downhill) - F32(depth) * 0.1 { continue }

    for _ in 0..depth.ceil_div(one_in) {
      run = downhill * dice.between(1, 3 + excess * 1.4) + dice.scatter() * 1.5
      powder = grain_in(room.stencil.load.faces[index], 0)
      if room.slide(from, from.plus(cell_of(run)), dice.drift()) is :fell(above, onto) {
        fallen.push(Fall { powder, above, onto })
      }
    }
  }

  fallen
}

// The patches are long in the downhill direction, so a slide comes in tongues.
fn hold_of_patch(at: Vec2, downhill: Vec2) -> F32 {
  noise(vec2(at.dot(downhill) / 70, at.cross(downhill) / 16)) * roughness
}
