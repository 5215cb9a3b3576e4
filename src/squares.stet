// Transposes squares of a Block's readings, in registers.
part of block

// Transposes two squares that lie side by side.
inline fn transpose_tile(edit readings: [i16], start: Size, stride: Size) {
  proved require start % lanes == 0 and start + tile_columns <= stride
  claim is_turned(old readings, readings, stride, lanes, start, start + tile_columns)

  var rows = [[i16(0); tile_columns]; lanes]
  load_rows(readings, start, stride, edit rows)

  // Shuffles within 16 bytes are the cheapest, so they turn each quarter of a square first.
  turned = turn_eights(rows)
  for lane in 0..lanes {
    invariant is_turned(old readings, readings, stride, lane, start, start + tile_columns)

    store_row(join_quarters(turned, lane), start, stride, lane, edit readings)
  }
}

inline fn join_quarters(turned: [[i16; tile_columns]; lanes], lane: Lane) -> [i16; tile_columns] {
  claim every k in 0..tile_columns {
    result[k] == turned[k % 16 / 8 * 8 + lane % 8][k / 16 * 16 + lane / 8 * 8 + k % 8]
  }

  var column = [i16(0); tile_columns]
  for k in 0..tile_columns {
    from = k / 16 * 16 + lane / 8 * 8 + k % 8
    column[k] = if k % 16 < 8 { turned[lane % 8][from] } else { turned[lane % 8 + 8][from] }
  }

  column
}

inline fn transpose_square(edit readings: [i32], start: Size, stride: Size) {
  proved require start % lanes == 0 and start + lanes <= stride
  claim is_turned(old readings, readings, stride, lanes, start, start + lanes)

  var rows = [[i32(0); lanes]; lanes]
  load_rows(readings, start, stride, edit rows)
  columns = turn_sixteen(rows)
  for lane in 0..lanes { store_row(columns[lane], start, stride, lane, edit readings) }
}

inline fn load_rows<T: Plain, width>(
  readings: [T],
  start: Size,
  stride: Size,
  edit rows: [[T; width]; lanes],
) {
  claim every lane in 0..lanes {
    every k in 0..width {
      identical(cell(readings, stride, lane, start + k), rows[lane][k])
    }
  }

  for lane in 0..lanes {
    row = readings[start + lane * stride..][..width]
    for k in 0..width { rows[lane][k] = row[k] }
  }
}

inline fn store_row<T: Plain, width>(
  items: [T; width],
  start: Size,
  stride: Size,
  lane: Lane,
  edit readings: [T],
) {
  proved require start + width <= stride
  claim every other in 0..lanes {
    every column in 0..stride {
      identical(
        cell(readings, stride, other, column),
        if other == lane and start <= column < start + width {
          items[column - start]
        } else {
          cell(old readings, stride, other, column)
        },
      )
    }
  }

  edit row = readings[start + lane * stride..][..width]
  for k in 0..width { row[k] = items[k] }
}

inline fn turn_eights(rows: [[i16; tile_columns]; lanes]) -> [[i16; tile_columns]; lanes] {
  claim every row in 0..lanes {
    every k in 0..tile_columns {
      result[row][k] == rows[row / 8 * 8 + k % 8][k / 8 * 8 + row % 8]
    }
  }

  riffle(riffle(riffle(rows, 8), 8), 8)
}

inline fn turn_sixteen(rows: [[i32; lanes]; lanes]) -> [[i32; lanes]; lanes] {
  claim every row in 0..lanes {
    every k in 0..lanes { result[row][k] == rows[k][row] }
  }

  riffle(riffle(riffle(riffle(rows, 16), 16), 16), 16)
}

// Interleaves the top and bottom halves of each square that's `side` wide, as with a deck of cards.
// Three riffles transpose a square of 8, and four a square of 16.
inline fn riffle<T: Plain, width>(rows: [[T; width]; lanes], side: Size) -> [[T; width]; lanes] {
  var mixed = rows
  for row in 0..lanes {
    top = row / side * side + row % side / 2
    for k in 0..width {
      from = k / side * side + (row % 2 * side + k % side) / 2
      mixed[row][k] = if k % 2 == 0 { rows[top][from] } else { rows[top + side / 2][from] }
    }
  }

  mixed
}
