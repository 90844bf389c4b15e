// Sets a message on the sheet, in centered lines that are as large as will fit.
import shading { Vec2, vec2 }
import ./cutting { Bridge, Nick, Stroke }
import ./facing { Facing }
import ./lace
import ./letters { Letter, LetterSize }
import ./message { Message }
import ./sheet { Sheet }

// No letter goes farther than this from the sheet's center, which clears the fruit.
pub const reach: F32 = 82

// In quarters of a cell, as are all the lengths of a layout.
const least_gap = 12

pub data Words { message: Message, has_border: Bool }

// `folds` is how many times the border repeats.
pub fn Words.strokes(self, facing: Facing, folds: Int) -> List<Stroke> {
  lettering(@message, facing) + if @has_border { lace.border(folds) } else { [] }
}

// The sheet before any words are on it.
pub fn background(has_border: Bool, facing: Facing, folds: Int) -> Sheet {
  var paper = Sheet(cutting.blank_margin)
  if not has_border { return paper }
  for stroke in lace.border(folds) { paper.cut(stroke, facing) }
  paper
}

pub fn with_message(take background: Sheet, message: Message?) -> Sheet {
  var paper = background
  for stroke in lettering(message else return paper, :wide) { paper.cut(stroke, :wide) }
  paper
}

fn lettering(message: Message, facing: Facing) -> List<Stroke> {
  var strokes = List<Stroke>()
  for (letter, corner) in layout(message, largest_fit(message)) {
    bridges = letter.bridges.map(bridge => Bridge {
      from: placed(bridge.from, corner, facing),
      to: placed(bridge.to, corner, facing),
    })

    for (from, to) in letter.cuts {
      strokes.push(Stroke {
        from: placed(from, corner, facing),
        to: placed(to, corner, facing),
        repeats: 1,
        is_mirrored: false,
        bridges,
      })
    }
  }

  strokes
}

fn placed(nick: Nick, corner: Vec2, facing: Facing) -> Nick {
  Nick { ..nick, at: facing.place_on_paper(corner + nick.at) }
}

// Even the widest message fits at the smallest size.
fn largest_fit(message: Message) -> LetterSize {
  var low: LetterSize = letters.smallest, high: LetterSize = letters.largest
  while low < high {
    middle = (low + high + 1) / 2
    if fits(message, middle) { low = middle } else { high = middle - 1 }
  }

  low
}

fn fits(message: Message, size: LetterSize) -> Bool {
  layout(message, size).all(
    ((letter, corner)) => letter.cuts.all(
      ((from, to)) => [from, to].all(
        nick => (corner + nick.at).length() + nick.radius < reach - 0.5
      )
    )
  )
}

// Each letter, with the place of its top left corner.
fn layout(message: Message, size: LetterSize) -> List<(Letter, Vec2)> {
  var set = List<(Letter, Vec2)>()
  tops = line_up(message.lines.map(_ => Int(size)), max(size * 2 / 5, least_gap))
  for row, line in message.lines {
    shapes = line.bytes.map(character => Letter(character, size))
    lefts = line_up(
      shapes.map(letter => (letter.width * 4).ceil().to_int_clamped()),
      max(size / 10, least_gap),
    )
    for column, letter in shapes { set.push((letter, vec2(F32(lefts[column]), F32(tops[row])))) }
  }

  set
}

// The cell at which each of these lengths starts, when they're centered in a row.
fn line_up(lengths: [Int], gap: Int) -> List<Int> {
  proved require gap >= least_gap

  // Rounding never leaves less than two cells between one and the next.
  claim result.size == lengths.size
  claim every index in 1..lengths.size {
    4 * result[index] >= 4 * result[index - 1] + lengths[index - 1] + 8
  }

  var starts = List<Int>(), next = -(lengths.sum() + gap * (lengths.size - 1)) / 2
  for index, length in lengths {
    invariant index == 0 or next >= 4 * starts[index - 1] + lengths[index - 1] + gap - 1

    starts.push((next + 1).floor_div(4))
    next += length + gap
  }

  starts
}
