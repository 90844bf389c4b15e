// Turns a character's marks into cuts, at one size. Thin strokes and bridges have a least width,
// and serifs shrink away, so that a small letter is still open and still holds together.
import math { tau }
import shading { Vec2, direction, mix, round, saturate, vec2 }
import ./cutting { Bridge, Nick }
import ./font { Mark }

// A letter is measured from its top left corner, which is put on a cell.
pub data Letter { cuts: List<(Nick, Nick)>, bridges: List<Bridge>, width: F32 }

// Letters come in few enough sizes that the tests can try them all. A size is in quarters of a
// cell.
pub const smallest = 9 * 4
pub const largest = 60 * 4
pub type LetterSize = Int where smallest <= it <= largest

// A cut or a bridge that's any narrower could fall between two cells.
const thinnest_cut: F32 = 0.75
const thinnest_bridge: F32 = 0.65

// A stroke is thinnest when it runs this way, along the edge of the pen's nib.
const nib = direction(-tau / 16)

// A weight of 0 is a hair's, and 1 is a stem's.
const dot_weight: F32 = 1.3
const serif_weight: F32 = 0.25
const foot_reach: F32 = 19

// It cuts letters of this height, in cells.
type Pen { height: F32 }

pub fn height_of(size: LetterSize) -> F32 { F32(size) / 4 }

pub fn Letter.new(character: u8, size: LetterSize) -> Letter {
  height = height_of(size)
  if character == ' ' { return Letter { cuts: [], bridges: [], width: height / 4 } }

  (pen, marks) = (Pen { height }, font.marks_of(character))
  cuts = marks.flat_map(mark => pen.cuts_for(mark))
  var left: F32 = 1000, right: F32 = -1000
  for (from, to) in cuts {
    left = min(left, min(from.at.x - from.radius, to.at.x - to.radius))
    right = max(right, max(from.at.x + from.radius, to.at.x + to.radius))
  }

  Letter {
    cuts: cuts.map(((from, to)) => (shifted(from, -left), shifted(to, -left))),
    bridges: marks.filter_map(mark => pen.bridge_for(mark, left)),
    width: right - left,
  }
}

// A letter's top edge lies between two rows of cells, so that it prints straight.
fn shifted(nick: Nick, by: F32) -> Nick { Nick { ..nick, at: snapped(nick.at + vec2(by, -0.5)) } }

// Sums of such places are exact, so a letter has the same holes wherever it's put.
fn snapped(at: Vec2) -> Vec2 { at.map(x => round(x * 256) / 256) }

fn Pen.radius(self, weight: F32) -> F32 { max(thinnest_cut, @height * mix(0.032, 0.08, weight)) }

fn Pen.place(self, at: Vec2) -> Vec2 {
  hair = @radius(0)
  at * ((@height - 2 * hair) / 100) + vec2(0, hair)
}

// A thick stroke stops short of the top or the foot, so that its edge is level with a thin one's.
fn Pen.nick(self, at: Vec2, weight: F32) -> Nick {
  (place, radius) = (@place(at), @radius(weight))
  Nick { at: vec2(place.x, place.y.clamp(radius, @height - radius)), radius }
}

fn Pen.cuts_for(self, mark: Mark) -> List<(Nick, Nick)> {
  match mark {
    :stem(x, y, to_x, to_y) => [(@nick(vec2(x, y), 1), @nick(vec2(to_x, to_y), 1))]
    :hair(x, y, to_x, to_y) => [(@nick(vec2(x, y), 0), @nick(vec2(to_x, to_y), 0))]
    :dot(x, y) => [(@nick(vec2(x, y), dot_weight), @nick(vec2(x, y), dot_weight))]
    :serif(x, y, to_x, to_y) => [@serif(vec2(x, y), vec2(to_x - x, to_y - y))]
    :foot(x, y) => [
      @serif(vec2(x, y), vec2(-foot_reach, 0)),
      @serif(vec2(x, y), vec2(foot_reach, 0)),
    ]
    :arc(x, y, across, down, from, to) => @sweep(
      ((to - from) / 12).to_int_clamped(),
      along => vec2(x, y) + direction(mix(from, to, along) * tau / 360) * vec2(across, down),
    )
    :curve(x, y, x2, y2, x3, y3, x4, y4) =>
      @sweep(12, along => bezier(vec2(x, y), vec2(x2, y2), vec2(x3, y3), vec2(x4, y4), along))
    :bridge(_, _, _) => []
  }
}

fn Pen.serif(self, from: Vec2, reach: Vec2) -> (Nick, Nick) {
  growth = saturate((@height - 11) / 9)
  (@nick(from, serif_weight), @nick(from + reach * growth, 0))
}

// Follows a path, as its parameter runs from 0 to 1.
fn Pen.sweep(self, pieces: Int, path: fn(F32) -> Vec2) -> List<(Nick, Nick)> {
  nicks = List.filled_by(pieces + 1, piece => {
    along = F32(piece) / F32(pieces)
    heading = (path(along + 0.01) - path(along - 0.01)).normalize_or_zero()
    @nick(path(along), heading.cross(nib).powi(4) * 1.15)
  })

  List.filled_by(pieces, piece => (nicks[piece], nicks[piece + 1]))
}

fn bezier(first: Vec2, second: Vec2, third: Vec2, last: Vec2, along: F32) -> Vec2 {
  middle = second.mix(third, along)
  first.mix(second, along).mix(middle, along).mix(middle.mix(third.mix(last, along), along), along)
}

// A bridge runs down the middle of a column of cells, so that it's as wide on every letter.
fn Pen.bridge_for(self, mark: Mark, left: F32) -> Bridge? {
  :bridge(x, top, bottom) = mark else return none
  (from, to) = (@place(vec2(x, top)), @place(vec2(x, bottom)))
  (column, radius, past) =
    (round(from.x - left), max(thinnest_bridge, @height * 0.025), @radius(0) + 1)
  Bridge {
    from: Nick { at: snapped(vec2(column, from.y - past)), radius },
    to: Nick { at: snapped(vec2(column, to.y + past)), radius },
  }
}
