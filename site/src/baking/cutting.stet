// Cuts holes in the stencil, as if it were folded, so that each cut is repeated around its center.
import math { tau }
import shading { Vec2, cos, direction, mix, saturate, vec2 }
import ../motion/places { cell_of, point_of }
import ../rules/grid { Cell, Grid, Side, cell }
import ../rules/kitchen { Kitchen }
import ../rules/stencil { Margin, margin_per_cell }

// The knife stops this far from the center, which leaves a rim to hold the paper by.
pub const knife_reach: F32 = 138

// Edges are drawn from the margins of the cells beside them, so none is needed farther off.
const widest_margin: F32 = 2

// A place on the paper, and half the width of the cut there.
pub data Nick { at: Vec2, radius: F32 }

// A strip of paper that the knife skips. It has the shape that a cut between these would.
pub data Bridge { from: Nick, to: Nick }

// The bridges stay where they are, and aren't repeated.
pub data Stroke {
  from: Nick,
  to: Nick,
  repeats: Int,
  is_mirrored: Bool = true,
  bridges: List<Bridge> = [],
}

fn margin_of(distance: F32) -> Margin {
  sixteenths = distance.clamp(-widest_margin, widest_margin) * F32(margin_per_cell)
  Margin(sixteenths.round().to_int_clamped())
}

// A new sheet has a scalloped edge, and no holes.
pub fn blank_margin(at: Cell) -> Margin {
  point = point_of(at)
  edge = F32(stencil.radius) - 6 + cos(point.y.atan2(point.x) * 24).abs() * 5
  margin_of(edge - point.length())
}

pub fn cut(edit room: Kitchen, stroke: Stroke) {
  claim room.keeps_print(old room)

  follow(stroke, (at, margin) => {
    invariant room.keeps_print(old room)

    room.cut(at, margin)
  })
}

// Tells `trim` how close the stroke comes to each cell that's near it.
pub fn follow(stroke: Stroke, trim: fn(Cell, Margin)) {
  for repeat in 0..stroke.repeats {
    turn = direction(F32(repeat) * tau / F32(stroke.repeats))
    for side in 0..(if stroke.is_mirrored { 2 } else { 1 }) {
      flip = vec2(1, 1 - 2 * F32(side))
      cut_between(
        Nick { ..stroke.from, at: (stroke.from.at * flip).rotate(turn) },
        Nick { ..stroke.to, at: (stroke.to.at * flip).rotate(turn) },
        stroke.bridges,
        trim,
      )
    }
  }
}

fn cut_between(from: Nick, to: Nick, bridges: [Bridge], trim: fn(Cell, Margin)) {
  padding = max(from.radius, to.radius) + widest_margin
  low = cell_of((from.at.min(to.at) - padding).max(vec2(-knife_reach, -knife_reach) - 2))
  high = cell_of((from.at.max(to.at) + padding).min(vec2(knife_reach, knife_reach) + 2))
  for y in low.y..=high.y {
    for x in low.x..=high.x {
      at = point_of(cell(x, y))
      var distance = distance_outside(from, to, at)
      if distance >= widest_margin { continue }
      for bridge in bridges {
        distance = max(distance, -distance_outside(bridge.from, bridge.to, at))
      }

      trim(cell(x, y), margin_of(max(distance, at.length() - knife_reach)))
    }
  }
}

fn distance_outside(from: Nick, to: Nick, at: Vec2) -> F32 {
  path = to.at - from.at
  along = saturate((at - from.at).dot(path) / max(path.length_squared(), 0.001))
  (at - from.at - path * along).length() - mix(from.radius, to.radius, along)
}

// Lets any scrap that's been cut all the way around drop out.
pub fn drop_scraps(edit room: Kitchen) {
  claim room.keeps_print(old room)

  attached = attached_to_rim(room)
  gone = margin_of(-widest_margin)
  for index in 0..stencil.cells.size() {
    if attached[index] or room.stencil.margins[index] <= gone { continue }

    // A hole's cell that borders the remaining paper keeps its margin, which shapes that edge.
    at = stencil.cells.cell_at(index)
    around = Grid { left: at.x - 1, top: at.y - 1, width: 3, height: 3 }
    var is_on_edge = false
    for k in 0..9 {
      is_on_edge = is_on_edge or attached[stencil.cells.index_of(around.cell_at(k))]
    }

    if room.stencil.is_solid(at) or not is_on_edge { room.cut(at, gone) }
  }
}

fn attached_to_rim(room: Kitchen) -> List<Bool> {
  var attached = List.filled(stencil.cells.size(), false)
  var to_visit: List<Cell> = [cell_of(vec2(knife_reach + 2, 0))]
  while to_visit.pop() is some(at) {
    for side in Side.all {
      next = at.plus(side.step)
      if not room.stencil.is_solid(next) or attached[stencil.cells.index_of(next)] { continue }
      attached[stencil.cells.index_of(next)] = true
      to_visit.push(next)
    }
  }

  attached
}
