import ../rules/grid { Cell, Grid }
import ../rules/samples { patches }
import ./cutting { Stroke }
import ./message { characters }

table middles_in(character: u8) -> Int {
  'B' or '8' or '&' => 2
  'A' or 'D' or 'O' or 'P' or 'Q' or 'R' or '0' or '4' or '6' or '9' => 1
  else              => 0
}

fn holes_of(letter: Letter, bridges: [Bridge], box: Grid) -> List<Bool> {
  var is_hole = List.filled(box.size(), false)
  for (from, to) in letter.cuts {
    stroke = Stroke { from, to, repeats: 1, is_mirrored: false, bridges }
    cutting.follow(stroke, (at, margin) => if margin <= 0 { is_hole[box.index_of(at)] = true })
  }

  is_hole
}

// The first is the paper around the letter.
fn pieces_of_paper(is_hole: [Bool], box: Grid) -> List<List<Cell>> {
  patches(box, at => not is_hole[box.index_of(at)])
}

// A letter is always put on a cell, so these are all the shapes that a message can have.
test "every character, at every size, keeps its middles and stays in its own box" {
  set_time_limit(120s)
  character = each(characters.bytes.filter(byte => byte != ' '))
  for size in smallest..=largest {
    (letter, height) = (Letter(character, size), height_of(size))
    box = Grid {
      left: -2,
      top: -2,
      width: letter.width.to_int_clamped(0, 99) + 5,
      height: size / 4 + 5,
    }

    is_hole = holes_of(letter, letter.bridges, box)
    expect is_hole.has(true) and pieces_of_paper(is_hole, box).size == 1
    for index in 0..box.size() {
      at = box.cell_at(index)
      expect not is_hole[index] or 0 <= F32(at.x) < letter.width + 0.1 and 0 <= F32(at.y) < height
    }

    // Without their bridges, the middles would be all that fell out.
    loose = pieces_of_paper(holes_of(letter, [], box), box)[1..]
    expect loose.size == middles_in(character)
  }
}

test "no two characters are cut alike, even at the smallest size" {
  box = Grid { left: -2, top: -2, width: 20, height: 20 }
  shapes = characters.bytes.map(character => {
    letter = Letter(character, smallest)
    holes_of(letter, letter.bridges, box)
  })

  expect Set.of(shapes).size == characters.size
}
