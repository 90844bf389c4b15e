import ../rules/grid { cell }
import ../rules/kitchen { Kitchen }
import ../rules/samples { slotted_kitchen }
import ../rules/stencil
import ./cutting

fn cut_out(pattern: Pattern, folds: Int, seed: u32) -> Kitchen {
  var room = slotted_kitchen(), dice = Dice(seed)
  expect room.change_stencil(cutting.blank_margin)
  for stroke in design(pattern, folds, edit dice) { cutting.cut(edit room, stroke) }
  room
}

fn solid_cells(room: Kitchen) -> Int { room.stencil.margins.count(margin => margin > 0) }

test "every pattern is lacy, and holds together" {
  pattern = each(Pattern.all.filter(pattern => pattern != :blank))
  var room = cut_out(pattern, each(6, 7, 8), u32(each(1..4)))
  (whole, left) = (solid_cells(cut_out(:blank, 6, 1)), solid_cells(room))
  expect 55 < left * 100 / whole < 90

  cutting.drop_scraps(edit room)
  expect left - solid_cells(room) < 100
}

test "a design with eight folds is the same after a quarter turn" {
  room = cut_out(each(Pattern.all), 8, 5)
  for y in 0..130 {
    for x in 0..130 {
      here = room.stencil.margins[stencil.cells.index_of(cell(x, y))]
      turned = room.stencil.margins[stencil.cells.index_of(cell(-y, x))]
      expect (here - turned).abs() <= 1
    }
  }
}
