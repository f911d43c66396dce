// The land: a rectangle of heights, some of which may be missing.

part proofs/grid

// These limits let slopes be compared exactly in 128 bits.
pub const max_side = 1_000_000
pub const max_spacing = 1_000_000_000

// How many times one side of a cell may be the other. A bearing is followed to a fraction of a
// cell, so on thinner cells a horizon would be that of another direction.
const max_aspect_ratio = 1000

// Columns count east and rows count south, both from 0.
pub data Cell { column: Int, row: Int }

// The distances between the centers of neighboring cells, in the same unit as the heights.
pub data Spacing { east_west: Int, north_south: Int }

pub fn Spacing.square(side: Int) -> Spacing { Spacing { east_west: side, north_south: side } }

internal fn Spacing.is_valid(self) -> Bool {
  1 <= @east_west <= max_spacing
    and 1 <= @north_south <= max_spacing
    and max(@east_west, @north_south) <= max_aspect_ratio * min(@east_west, @north_south)
}

pub type GridError = empty | too_large | uneven_rows | spacing_out_of_range

pub GridError is Shown {
  fn text(self) -> Text {
    match self {
      :empty => "a grid needs at least one row and one column"
      :too_large => "a grid can have at most {max_side} rows and {max_side} columns"
      :uneven_rows => "the grid's rows aren't all the same length"
      :spacing_out_of_range => "a cell's sides must be from 1 to {max_spacing}, "
        + "and neither more than {max_aspect_ratio} times the other"
    }
  }
}

pub type Side = Int where 1 <= it <= max_side

pub type Grid {
  pub readonly columns: Side,
  pub readonly rows: Side,
  pub readonly spacing: Spacing,
  heights: List<i32?>,
} where heights.size == columns * rows and spacing.is_valid()

// The limits that README.md promises. They're written out so that they don't follow the constants.
spec fn is_within_limits(columns: Int, rows: Int, spacing: Spacing) -> Bool {
  1 <= columns <= 1_000_000
    and 1 <= rows <= 1_000_000
    and 1 <= spacing.east_west <= 1_000_000_000
    and 1 <= spacing.north_south <= 1_000_000_000
    and spacing.east_west <= 1000 * spacing.north_south
    and spacing.north_south <= 1000 * spacing.east_west
}

// Makes a grid from heights that are listed row by row, from the northwest corner. A height of
// none is missing data.
pub fn Grid.new(columns: Int, take heights: List<i32?>, spacing: Spacing) -> Grid fails GridError {
  spec size = old heights.size

  claim succeeds
    == (columns >= 1 and size % columns == 0 and is_within_limits(columns, size / columns, spacing))
  claim if succeeds {
    result.columns == columns and result.heights == old heights and result.spacing == spacing
  }

  if columns < 1 or heights.is_empty() { fail :empty }
  if heights.size % columns != 0 { fail :uneven_rows }
  rows = heights.size / columns
  if columns > max_side or rows > max_side { fail :too_large }
  if not spacing.is_valid() { fail :spacing_out_of_range }
  Grid { columns, rows, spacing, heights }
}

// Makes a grid from its rows, with the northernmost first.
pub fn Grid.from_rows(rows: [List<i32?>], spacing: Spacing) -> Grid fails GridError {
  spec columns = rows.first()?.size else 0

  claim succeeds
    == (is_within_limits(columns, rows.size, spacing) and every row in rows { row.size == columns })
  claim if succeeds {
    result.columns == columns and result.rows == rows.size and result.spacing == spacing
  }

  claim if succeeds {
    every row, heights in rows {
      every column, height in heights { result.height_at(column, row) == height }
    }
  }

  first = rows.first() else fail :empty
  if rows.any(row => row.size != first.size) { fail :uneven_rows }
  proof rows_lie_end_to_end(rows, first.size)
  Grid.new(first.size, rows.flat_map(row => row), spacing)
}

pub fn Grid.has(self, cell: Cell) -> Bool { 0 <= cell.column < @columns and 0 <= cell.row < @rows }

// Returns none if the height is missing or the cell is outside the grid.
pub fn Grid.height(self, cell: Cell) -> i32? {
  claim result == @height_at(cell.column, cell.row)

  if @has(cell) { @heights[cell.row * @columns + cell.column] } else { none }
}

pub spec fn Grid.height_at(self, column: Int, row: Int) -> i32? {
  if 0 <= column < @columns and 0 <= row < @rows { @heights[row * @columns + column] } else { none }
}
