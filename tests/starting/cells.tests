// The cells that seeds become, if they fit exactly.

import tissue { Seed, Tissue, honeycomb }
import ../helpers/audit { audit }
import ../helpers/measures { rim_size }
import ../helpers/shapes { grid }
import ../helpers/tissues { numbered }

test "a honeycomb's cells are joined" {
  comb = numbered(honeycomb(1, 4.0))
  audit(comb)
  middle = comb.cell(3) else panic("there are seven cells")
  expect middle.neighbors == [6, 4, 1, 0, 2, 5] and middle.data == 3
  expect middle.area.is_near(4.0, 1e-12) and middle.center.length() < 1e-12
  expect comb.walls().size == 30 and rim_size(comb) == 18
  expect comb.cell(each(-1, 7)) is none
}

test "cells that only share a corner aren't neighbors" {
  squares = numbered(grid(2, 2))
  audit(squares)
  expect squares.cell(0)?.neighbors == [1, 2]
}

test "each cell starts with its own seed's target and data" {
  squares = grid(3, 1)
  sheet = Tissue.new(List.filled_by(3, i => Seed<Int> {
    outline: squares[i],
    target_area: F64(i),
    data: -i,
  }))

  expect sheet.cells().map(cell => (cell.target_area, Int(cell.data)))
    == [(0.0, 0), (1.0, -1), (2.0, -2)]
}

test "a tissue may be empty" {
  expect numbered([]).cells().is_empty() and numbered([]).walls().is_empty()
}

test "data and targets can be changed" {
  var pair = numbered(grid(2, 1))
  if edit pair.data(1) is some(number) { number = 7 }
  pair.set_targets(cell => cell.target_area + F64(cell.data))
  expect pair.cell(0)?.target_area == 1.0 and pair.cell(1)?.target_area == 8.0
  expect pair.data(2) is none
}
