fn Cells.has(self, cell: Lane) -> Bool { (@used >> cell) & 1 == 1 }

test "a value goes in the first free cell, and stays there" {
  var cells = Cells<Text>.new()
  for cell in 0..lanes { expect cells.add("value {cell}") == cell }
  expect cells.remove(40) == "value 40" and cells.remove(9) == "value 9"
  expect cells.size() == 62 and not cells.has(9)
  expect cells.add("new") == 9
  expect cells.at(9) == "new" and cells.at(63) == "value 63"
}

test "a block is freed with its last value" {
  var cells = Cells<Int>.new()
  for value in 0..20 { _ = cells.add(value) }
  for cell in 8..15 { _ = cells.remove(cell) }
  expect cells.blocks.count(block => block is not none) == 3
  expect cells.remove(15) == 15
  expect cells.blocks.count(block => block is not none) == 2
}
