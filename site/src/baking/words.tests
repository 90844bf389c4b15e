import ../motion/dice { Dice }
import ../motion/places { point_of }
import ../rules/grid { Cell, cell }
import ../rules/samples { holes_in, slotted_kitchen }
import ../rules/stencil { Stencil }
import ./message { characters }

// Nothing may drop out of it.
fn written(
  typed: Str,
  facing: Facing = :wide,
  has_border: Bool = false,
  folds: Int = 6,
) -> Stencil {
  var room = slotted_kitchen()
  expect room.change_stencil(cutting.blank_margin)
  words = Words { message: Message.read(typed), has_border }
  for stroke in words.strokes(facing, folds) { cutting.cut(edit room, stroke) }
  solid = room.stencil.margins.count(margin => margin > 0)
  cutting.drop_scraps(edit room)
  expect room.stencil.margins.count(margin => margin > 0) == solid
  room.stencil
}

fn cut_cells(paper: Stencil) -> List<Cell> { holes_in(paper).flat_map(hole => hole) }

// The first and last of some numbers.
fn span(numbers: [Int]) -> (Int, Int) { (numbers.min() else 0, numbers.max() else 0) }

// The unbroken runs among some numbers.
fn runs(numbers: [Int]) -> List<(Int, Int)> {
  var found = List<(Int, Int)>()
  for number in numbers.sorted() {
    if found.last() is some((first, last)) and number <= last + 1 {
      found[found.size - 1] = (first, number)
    } else {
      found.push((number, number))
    }
  }

  found
}

test "a lone I is 60 tall, and in the middle" {
  cells = cut_cells(written("I"))
  ((left, right), (top, bottom)) = (span(cells.map(at => at.x)), span(cells.map(at => at.y)))
  expect bottom - top + 1 == 60 and (left + right).abs() <= 1 and (top + bottom).abs() <= 1
}

test "three lines are centered, and their letters are of one size, at least 18 tall" {
  cells = cut_cells(written("Happy\nbirthday\nAna"))
  lines = runs(cells.map(at => at.y))
  expect lines.size == 3 and (lines[0].0 + lines[2].1).abs() <= 2
  for (top, bottom) in lines {
    (left, right) = span(cells.filter(at => top <= at.y <= bottom).map(at => at.x))
    expect bottom - top == lines[0].1 - lines[0].0 >= 18 and (left + right).abs() <= 2
  }
}

test "three lines of twelve W's give 36 separate letters within 82" {
  paper = written("WWWWWWWWWWWW\n".repeat(3))
  expect holes_in(paper).size == 36 and cut_cells(paper).all(at => at.is_within(82))
}

test "a full message of any character fits" {
  line = "{Char(each(characters.bytes.filter(byte => byte != ' ')))}WWWWWWWWWW"
  expect fits(Message.read("{line}{line[..1]}\n".repeat(3)), letters.smallest)
  expect characters.bytes.all(
    byte => Letter(byte, letters.smallest).width <= Letter('W', letters.smallest).width
  )
}

test "whatever the message, it's as large as fits, and its letters are whole and apart" {
  set_time_limit(120s)
  var dice = Dice(u32(each(1..=60)))
  lines = List.filled_by(1 + dice.below(3), _ => {
    List
      .filled_by(1 + dice.below(12), _ => dice.pick(characters.replace(" ", "").bytes))
      .utf8_lossy()
  })

  message = Message.read(lines.join("\n"))
  (cells, size) = (cut_cells(written(lines.join("\n"))), largest_fit(message))
  expect cells.all(at => at.is_within(82))
  expect size == letters.largest or cells.any(at => not at.is_within(78))

  // Each hole is in one letter's box, and the holes of two letters are at least 3 apart.
  var owners = Map<Cell, Int>()
  for index, (letter, corner) in layout(message, size) {
    for at in cells {
      inside = point_of(at) - corner
      if 0 <= inside.x < letter.width + 0.1 and 0 <= inside.y < letters.height_of(size) {
        owners[at] = index
      }
    }
  }

  expect owners.size == cells.size and Set.of(owners.values()).size == lines.sum(line => line.size)
  for at, owner in owners {
    for near in 0..25 {
      expect (owners.get(at.plus(cell(near % 5 - 2, near / 5 - 2))) else owner) == owner
    }
  }
}

test "words are neither mirrored nor repeated, and a tall window's are the same ones turned" {
  (wide, tall) = (written("L"), written("L", facing: :tall))
  expect holes_in(wide).size == 1
  expect not wide.is_solid(cell(-9, -10)) and not wide.is_solid(cell(10, 28))
  expect wide.is_solid(cell(9, -10)) and wide.is_solid(cell(10, -28))
  expect Set.of(cut_cells(tall)) == Set.of(cut_cells(wide).map(at => cell(at.y, -at.x)))
}

test "the border is outside the words, and repeats with the cake" {
  folds = each(6, 7, 8)
  (plain, edged) = (written("Ana"), written("Ana", has_border: true, folds: folds))
  expect cut_cells(edged).filter(at => at.is_within(86)) == cut_cells(plain)
  expect holes_in(edged).count(hole => 87 < point_of(hole[0]).length() < 94) == 10 * folds
  expect cut_cells(edged).count(at => not at.is_within(86)) > 5000
}

test "the picture of a message has just the holes that will be cut, upright" {
  (facing, has_border) = (each(Facing.all), each(true, false))
  paper = written("Jo's\n40th!", facing: facing, has_border: has_border, folds: 7)
  picture = with_message(background(has_border, facing, 7), Message.read("Jo's\n40th!"))
  for index in 0..stencil.cells.size() {
    at = stencil.cells.cell_at(index)
    expect (picture.margin(facing.upright(at)) > 0) == paper.is_solid(at)
  }
}
