// The shape of a plume. Its cells are numbered in reading order, and every second layer sits half a
// cell to the right, as in a honeycomb. So a cell touches up to six others.

pub const columns = 9

pub fn layer_of(cell: Int) -> Int { cell / columns }
pub fn column_of(cell: Int) -> Int { cell % columns }

// How far a cell is from the left edge, in half cells.
pub fn indent_of(cell: Int) -> Int { 2 * column_of(cell) + layer_of(cell) % 2 }

// The two ends of a layer don't touch. Ash wraps round, but lightning doesn't.
pub spec fn touches(a: Size, b: Size) -> Bool {
  down = (layer_of(a) - layer_of(b)).abs()
  across = (indent_of(a) - indent_of(b)).abs()
  (down == 0 and across == 2) or (down == 1 and across == 1)
}

pub fn neighbors(cell: Size, cell_count: Size) -> List<Size> {
  require cell < cell_count
  claim every other in result { other < cell_count and touches(cell, other) }
  claim every other in 0..cell_count {
    if touches(cell, other) { result.has(other) }
  }

  var found = List<Size>()
  if column_of(cell) > 0 { found.push(cell - 1) }
  if column_of(cell) < columns - 1 and cell + 1 < cell_count { found.push(cell + 1) }

  // The cells that are half a cell to the right, in the layers above and below.
  above = cell - columns + layer_of(cell) % 2
  below = cell + columns + layer_of(cell) % 2
  if indent_of(cell) > 0 {
    if above > 0 { found.push(above - 1) }
    if below <= cell_count { found.push(below - 1) }
  }

  if indent_of(cell) < 2 * columns - 1 {
    if above >= 0 { found.push(above) }
    if below < cell_count { found.push(below) }
  }

  found
}

expect neighbors(0, 27).sorted() == [1, 9]
expect neighbors(9, 27).sorted() == [0, 1, 10, 18, 19]
expect neighbors(13, 27).sorted() == [4, 5, 12, 14, 22, 23]
expect neighbors(17, 27).sorted() == [8, 16, 26]
