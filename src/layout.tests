fn slot(size: Size, alignment: Alignment) -> Slot { Slot { size, alignment, group: 0 } }

test "each field is aligned, and so is the end of the struct" {
  slots = [slot(1, 1), slot(8, 8), slot(1, 1)]
  expect size_of(slots) == 24
  expect size_in_order(slots, [1, 0, 2]) == 16
  expect size_of([slot(1, 1), slot(2, 2), slot(3, 1)]) == 8
}

test "an empty last field takes a byte, unless the whole struct is empty" {
  expect size_of([slot(8, 8), slot(0, 1)]) == 16
  expect size_of([slot(0, 1), slot(8, 8)]) == 8
  expect size_of([slot(0, 8), slot(0, 1)]) == 0
  expect size_of([]) == 0
}

test "an empty field still aligns its struct" { expect size_of([slot(0, 8), slot(1, 1)]) == 8 }
