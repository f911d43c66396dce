part of grid

// Where each height ends up when rows of one length are joined.
proof fn rows_lie_end_to_end(rows: [List<i32?>], columns: Size) {
  require every row in rows { row.size == columns }

  spec joined = rows.flat_map(row => row)

  claim joined.size == rows.size * columns
  claim every row, heights in rows {
    every column, height in heights { joined.get(row * columns + column) == some(height) }
  }

  if rows.size > 0 {
    last = rows.size - 1
    rows_lie_end_to_end(rows[..last], columns)
  }
}
