// The powder on one surface: a pile of grains for each cell, from the bottom up.
import ./powder { Powder, Tally }

// A face is what can be seen of a pile, in one word for the GPU. Its low 16 bits are the top eight
// grains, with the uppermost lowest, and the rest is the pile's depth.
pub const visible_grains = 8

fn face_of(pile: [Powder]) -> u32 {
  claim depth_in(result) == min(pile.size, 0x3fff)
  claim every under in 0..min(pile.size, visible_grains) {
    grain_in(result, under) == pile[pile.size - 1 - under]
  }

  var order: u32 = 0
  for k in max(pile.size - visible_grains, 0)..pile.size {
    spec done = k - max(pile.size - visible_grains, 0)

    invariant order < 1 << (2 * done)
    invariant every under in 0..done { (order >> (2 * under)) & 3 == Int(pile[k - 1 - under]) }

    order = (order <<% 2) | u32(Int(pile[k]))
  }

  (u32(min(pile.size, 0x3fff)) << 16) | order
}

pub fn depth_in(face: u32) -> Int { Int(face >> 16) }

// The grain that's under this many others.
pub fn grain_in(face: u32, covered_by: Int) -> Powder {
  Powder.all[Int((face >> (2 * covered_by)) & 3)]
}

pub type Piles {
  pub readonly grains: List<List<Powder>>,
  pub readonly faces: List<u32>,
  pub readonly tally: Tally,
}
  // The tally is a true count of the grains.
  claim every powder: Powder {
    @tally.of(powder) == @grains.sum(pile => pile.count(grain => grain == powder))
  }
  // What the GPU is given is never out of date.
  claim @faces.size == @grains.size
  claim every at in 0..@grains.size { @faces[at] == face_of(@grains[at]) }

pub fn Piles.new(cell_count: Size) -> Piles {
  claim result.grains.size == cell_count and result.grains.all(pile => pile.is_empty())
  claim every powder: Powder { result.tally.of(powder) == 0 }

  Piles {
    grains: List.filled(cell_count, List<Powder>()),
    faces: List.filled(cell_count, face_of([])),
    tally: Tally(),
  }
}

// This is quicker than looking at the pile itself, and stops counting at 16,383.
pub fn Piles.depth(self, at: Int) -> Int { depth_in(@faces[at]) }

pub fn Piles.add(edit self, at: Size, powder: Powder) {
  @grains[at].push(powder)
  @faces[at] = face_of(@grains[at])
  @tally.add(powder, 1)
}

pub fn Piles.take_top(edit self, at: Size) -> Powder? {
  powder = try @grains[at].pop()
  @faces[at] = face_of(@grains[at])
  @tally.add(powder, -1)
  powder
}

pub fn Piles.take_bottom(edit self, at: Size) -> Powder? {
  if @grains[at].is_empty() { return none }
  powder = @grains[at].remove(0)
  @faces[at] = face_of(@grains[at])
  @tally.add(powder, -1)
  powder
}
