// There's a sieve for each powder. They wait behind the board, and the chosen one goes where it's
// aimed.
import shading { Vec2, Vec3, cos, sin, smoothstep, vec2, vec3 }
import ../baking/bake
import ../rules/kitchen { Kitchen }
import ../rules/powder { Powder }
import ../rules/stencil
import ./dice { Dice }
import ./hand { Pose }
import ./places { cell_of, offset_of }
import ./specks { Specks }

pub const radius: F32 = 30
pub const grains_each_step = 1200

// A sieve stays in this rectangle, so that it's always over the table. A grain that drifts past the
// table's edge lands at the edge.
const reach = vec2(340, 200)

// It's held this far above the paper or the cake.
const headroom: F32 = 84

// A sieve that's shaken first hurries to its spot, and nothing falls until it's there. So it leaves
// no trail on the way. From then on it sifts wherever it's led.
type Stage = still | hurrying(spot: Vec2) | sifting(Powder)

// A sieve is over its spot once it's this near.
const near_enough: F32 = 2

// `places` has the middle of each sieve's mesh.
pub type Sieves {
  pub readonly places: [Vec3; 4],
  pub chosen: Powder = :sugar,
  pub aim: Vec2? = none,
  pub is_shaking: Bool = false,
  stage: Stage = :still,
}

pub fn resting_place(powder: Powder) -> Vec3 { vec3(56 + F32(Int(powder)) * 77, -180, 0) }

pub fn Sieves.new() -> Sieves {
  var places = [Vec3.zero(); 4]
  for powder in Powder.all { places[Int(powder)] = resting_place(powder) }
  Sieves { places }
}

pub fn Sieves.put_down(edit self) { (@aim, @is_shaking) = (none, false) }

// The shaking begins afresh at this spot, even if the sieve was sifting somewhere else.
pub fn Sieves.start_at(edit self, spot: Vec2) { @stage = :hurrying(spot) }

pub fn Sieves.move(edit self, paper: Pose, step: Int) {
  if not @is_shaking or @aim is none {
    @stage = :still
  } else if @aim is some(aim) and @stage is not :hurrying(_) and @stage != :sifting(@chosen) {
    @start_at(aim)
  }

  for powder in Powder.all {
    place = @places[Int(powder)]
    @places[Int(powder)] = if powder == @chosen and @stage is :hurrying(spot) {
      place.mix(hover(within_reach(spot), paper), 0.6)
    } else if powder == @chosen and @aim is some(aim) {
      @follow(place, hover(within_reach(aim), paper) + @shake(step))
    } else {
      place.mix(homeward(place, resting_place(powder)), 0.1)
    }
  }

  :hurrying(spot) = @stage else return
  distance = (within_reach(spot) - @places[Int(@chosen)].xy()).length()
  if distance < near_enough { @stage = :sifting(@chosen) }
}

// While it sifts, a sieve goes no more than its radius in a step, so that its band has no gaps.
fn Sieves.follow(self, place: Vec3, target: Vec3) -> Vec3 {
  most = if @is_shaking { radius / max((target - place).xy().length(), radius) } else { 1 }
  place.mix(target, min(0.26, most))
}

fn within_reach(aim: Vec2) -> Vec2 { aim.max(reach * -1).min(reach) }

fn hover(at: Vec2, paper: Pose) -> Vec3 {
  over_paper = smoothstep(70, 20, (at - paper.at).length() - F32(stencil.radius))
  Vec3.of(at, max(bake.clearance, paper.height_over(at) * over_paper) + headroom)
}

fn Sieves.shake(self, step: Int) -> Vec3 {
  beat = F32(step % 1000) * 0.8
  if @is_shaking { vec3(sin(beat) * 7, 0, cos(beat) * 3) } else { Vec3.zero() }
}

// A sieve doesn't come down until it's nearly home.
fn homeward(place: Vec3, home: Vec3) -> Vec3 {
  Vec3.of(home.xy(), min((place - home).xy().length() * 1.5, place.z))
}

pub fn Sieves.is_sifting(self) -> Bool { @is_shaking and @stage == :sifting(@chosen) }

pub fn Sieves.sift(self, edit room: Kitchen, edit dice: Dice, edit specks: Specks, paper: Pose) {
  claim room.keeps_gripped_load(old room)
  claim if not @is_shaking { identical(room, old room) }

  if not @is_sifting() { return }
  mesh = @places[Int(@chosen)]
  for grain in 0..grains_each_step {
    on_mesh = dice.scatter() * radius
    place = mesh.xy() + on_mesh * 1.15
    (above, offset, drift) = (cell_of(place), offset_of(place), dice.drift())
    if not room.sift(@chosen, above, drift, offset: offset) { return }
    if grain % 10 == 0 {
      specks.add_sifted(
        room,
        paper,
        @chosen,
        mesh + Vec3.of(on_mesh * 0.85, 0),
        above,
        drift,
        offset: offset,
      )
    }
  }
}
