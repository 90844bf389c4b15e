// The small shapes that lace is made of. Each is cut once in a band around the paper's center, and
// the folds of the paper repeat it.
import math { pi }
import shading { Vec2, cos, direction, mix, sin, sqrt, vec2 }
import ./cutting { Nick, Stroke }

// A ring of the paper, from `inner` to `outer`. `shift` turns it by that part of one repeat.
// A place in it is (across, out): across from the middle of a repeat, and out from `inner`.
pub data Band {
  inner: F32,
  outer: F32,
  repeats: Int,
  shift: F32 = 0,
  is_mirrored: Bool = true,
  strokes: List<Stroke> = [],
}

pub type Motif =
  | beads
  | dashes
  | petals
  | hearts
  | fans
  | scrolls
  | sprigs
  | arches
  | vine
  | blades
  | frost

pub fn strokes_of(motif: Motif, take empty: Band) -> List<Stroke> {
  var band = empty
  match motif {
    :beads => band.dot(vec2(0, band.depth() / 2), band.depth() / 2)
    :dashes => band.dash()
    :petals => band.petal()
    :hearts => band.heart()
    :fans => band.fan()
    :scrolls => band.scroll()
    :sprigs => band.sprig()
    :arches => band.arch()
    :vine => band.vine()
    :blades => band.blade()
    :frost => band.frost()
  }

  band.strokes
}

fn Band.depth(self) -> F32 { @outer - @inner }

// Half the width of one repeat, this far out.
fn Band.room(self, out: F32) -> F32 { (@inner + out) * pi / F32(@repeats) }

fn Band.place(self, nick: Nick) -> Nick {
  distance = max(@inner + nick.at.y, 0.01)
  angle = nick.at.x / distance + @shift * 2 * pi / F32(@repeats)
  Nick { ..nick, at: direction(angle) * distance }
}

// Cuts along a curve, as its parameter runs from 0 to 1.
fn Band.curve(edit self, pieces: Int, nick_at: fn(F32) -> Nick) {
  for piece in 0..pieces {
    from = @place(nick_at(F32(piece) / F32(pieces)))
    to = @place(nick_at(F32(piece + 1) / F32(pieces)))
    @strokes.push(Stroke { from, to, repeats: @repeats, is_mirrored: @is_mirrored })
  }
}

fn Band.dot(edit self, at: Vec2, radius: F32) { @curve(1, _ => Nick { at, radius }) }

// A leaf is pointed at both ends.
fn Band.leaf(edit self, from: Vec2, to: Vec2, radius: F32) {
  pieces = (5 + radius * 1.2).to_int_clamped()
  @curve(pieces, t => Nick { at: from.mix(to, t), radius: 0.3 + sin(t * pi) * radius })
}

// A drop is pointed at `from`, and round at `to`.
fn Band.drop(edit self, from: Vec2, to: Vec2, radius: F32) {
  @curve(4, t => Nick { at: from.mix(to, t), radius: 0.5 + t * sqrt(t) * (radius - 0.5) })
}

fn Band.dash(edit self) {
  (middle, length) = (@depth() / 2, @room(0) - @depth() / 2 - 1.6)
  @curve(3, t => Nick { at: vec2(t * length, middle), radius: middle })
}

fn Band.petal(edit self) {
  depth = @depth()
  radius = min(@room(depth * 0.25) * 1.25 - 2.2, min(@room(depth * 0.5) * 0.74, depth * 0.27))
  @leaf(vec2(0, 0), vec2(0, depth), radius)
  bead = min(@room(depth) * 0.17, 4.5)
  @dot(vec2(@room(depth - bead), depth - bead), bead)
}

fn Band.heart(edit self) {
  depth = @depth()
  lobe = min(depth * 0.27, @room(depth * 0.7) * 0.44)
  @curve(3, t => Nick {
    at: vec2(t * lobe * 0.86, mix(depth - lobe * 3.7, depth - lobe, t)),
    radius: 0.4 + t * lobe,
  })

  @dot(vec2(@room(2.5), 2.5), 2.2)
}

fn Band.fan(edit self) {
  depth = @depth()
  room = @room(depth * 0.5) * 0.94
  radius = min(room * 0.17, depth * 0.13)
  @dot(vec2(0, 2.4), 2.4)
  for blade in 0..3 {
    way = direction(pi / 2 - F32(blade) * 0.5)
    reach = vec2(room - radius, depth - radius - 2)
    @drop(vec2(0, 2) + way * reach * 0.3, vec2(0, 2) + way * reach, radius)
  }
}

// Two spirals curl away from each other, with a drop between them.
fn Band.scroll(edit self) {
  depth = @depth()
  size = min(@room(depth * 0.4) * 0.42, depth * 0.42)
  eye = vec2(size + 2.6, depth * 0.46)
  @curve(16, t => Nick {
    at: eye + direction(pi * 1.36 - t * 7.4) * (size * (1.22 - t * 0.92)),
    radius: 0.8 + sin(min(t * 1.25, 1) * pi) * size * 0.11 + t.powi(6) * size * 0.17,
  })

  @drop(vec2(0, depth * 0.74), vec2(0, depth - 2.4), 2.4)
}

fn Band.sprig(edit self) {
  depth = @depth()
  @leaf(vec2(0, depth * 0.64), vec2(0, depth), depth * 0.07)
  for pair in 0..3 {
    out = depth * F32(pair) * 0.23
    length = min(@room(out + depth * 0.3) * (0.9 - F32(pair) * 0.13), depth * 0.4)
    @leaf(vec2(1.4, out), vec2(length, out + depth * 0.3), depth * 0.058)
  }
}

fn Band.arch(edit self) {
  (depth, room) = (@depth(), @room(0) - 2)
  @curve(8, t => Nick {
    at: vec2(sin(t * pi / 2) * room, cos(t * pi / 2) * (depth - 3) + 1),
    radius: 2.2 - t * 1.4,
  })

  @drop(vec2(0, 0), vec2(0, depth * 0.5), min(depth * 0.14, room * 0.24))
  @dot(vec2(room * 0.52, depth * 0.2), min(depth * 0.1, room * 0.17))
}

// Pairs of leaves chase each other around the band.
fn Band.vine(edit self) {
  @is_mirrored = false
  (depth, length) = (@depth(), @room(@depth() / 2) * 2)
  middle = depth / 2
  @leaf(vec2(0, middle + 1.5), vec2(length * 1.1, depth), depth * 0.13)
  @leaf(vec2(length * 0.3, middle - 1.5), vec2(length * 1.2, 0), depth * 0.12)
}

fn Band.blade(edit self) {
  @is_mirrored = false
  (depth, inner, share) = (@depth(), @inner, pi / F32(@repeats))
  @curve(40, t => {
    distance = inner + t * depth
    Nick {
      at: vec2(distance * t * 1.3, t * depth),
      radius: 0.4 + distance * share * 0.5 * sin(t * (t + 1) * pi / 2),
    }
  })
}

// One arm of a snowflake.
fn Band.frost(edit self) {
  depth = @depth()
  @curve(4, t => Nick { at: vec2(0, t * (depth - 4)), radius: 2.6 - t })
  @dot(vec2(0, depth - 4), 4)
  for barb in 0..4 {
    out = depth * (0.2 + F32(barb) * 0.185)
    length = min(@room(out) * 0.8, (depth - out) * 0.55)
    @leaf(vec2(0, out), vec2(length, out + length * 0.75), 1.4 + length * 0.05)
  }
}
