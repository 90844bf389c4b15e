// The claims take these from the table, so only this holds them to what README.md says.
test "sugar, raspberry, cocoa and matcha each hold on a little longer than the last" {
  expect Powder.all == [:sugar, :raspberry, :cocoa, :matcha]
  expect Powder.all.map(powder => powder.grip) == [7, 10, 13, 16]
  expect Powder.all.map(powder => powder.repose) == [5, 6, 7, 8]
}
