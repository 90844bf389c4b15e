// To the rules, a grain lands the moment that it falls. Specks replay a sample of those falls,
// slowly enough to see.
import shading { Vec3 }
import ../rules/grid { Cell }
import ../rules/kitchen { Drift, Kitchen }
import ../rules/powder { Powder }
import ../rules/stencil
import ../rules/turning { Offset }
import ./hand { Pose }
import ./places { in_cells, point_of }

const steps_to_fall: F32 = 16

// `progress` runs from 0 to 1.
pub data Speck { powder: Powder, from: Vec3, to: Vec3, progress: F32 = 0 }

// The paper is drawn between these two lists.
pub data Specks { over_paper: List<Speck> = [], under_paper: List<Speck> = [] }

pub fn Specks.step(edit self) {
  advance(edit @over_paper)
  advance(edit @under_paper)
}

fn advance(edit specks: List<Speck>) {
  for edit speck in specks { speck.progress += 1 / steps_to_fall }
  specks.retain(speck => speck.progress < 1)
}

pub fn Specks.add_sifted(
  edit self,
  room: Kitchen,
  paper: Pose,
  powder: Powder,
  from: Vec3,
  above: Cell,
  drift: Drift,
  offset: Offset = Offset {},
) {
  on_paper = room.paper_over(above, offset)
  if not on_paper.is_within(stencil.radius) {
    @over_paper.push(Speck { powder, from, to: ground(room, room.landing(above, drift)) })
    return
  }

  @over_paper.push(Speck { powder, from, to: at_paper(paper, above) })
  if not room.stencil.is_solid(on_paper) {
    @add_dropped(room, paper, powder, above, room.landing(above, drift))
  }
}

pub fn Specks.add_dropped(
  edit self,
  room: Kitchen,
  paper: Pose,
  powder: Powder,
  above: Cell,
  onto: Cell,
) {
  @under_paper.push(Speck { powder, from: at_paper(paper, above), to: ground(room, onto) })
}

fn at_paper(paper: Pose, at: Cell) -> Vec3 {
  Vec3.of(point_of(at), paper.height_over(point_of(at)))
}

fn ground(room: Kitchen, at: Cell) -> Vec3 {
  Vec3.of(point_of(at), in_cells(room.cake.height_at(at)))
}
