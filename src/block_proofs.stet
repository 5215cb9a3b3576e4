// The terms and lemmas for the claims on a Block's steps.
part of block

// Each tile that has a long reading is marked.
spec fn Block.marks_longs(self) -> Bool {
  every lane in 0..lanes {
    every column in 0..@stride {
      long_at(@long, @stride, lane, column) == 0 or @has_long.get(column / tile_columns) == true
    }
  }
}

spec fn Block.reading(self, lane: Int, column: Int) -> Int {
  short = cell(@short, @stride, lane, column) else 0
  if short != 0 { short } else { long_at(@long, @stride, lane, column) }
}

spec fn long_at(long: [i32], stride: Int, lane: Int, column: Int) -> Int {
  cell(long, stride, lane, column) else 0
}

// The item in a row and a column, of a list that has a row every `stride` items.
spec fn cell<T: Exact>(items: [T], stride: Int, lane: Int, column: Int) -> T? {
  opaque

  items.get(lane * stride + column)
}

// What's in a cell once its square has been transposed.
spec fn turned_cell<T: Exact>(items: [T], stride: Int, lane: Int, column: Int) -> T? {
  cell(items, stride, column % lanes, column / lanes * lanes + lane)
}

// In the first `rows` rows, the columns `from..to` have been transposed. Nothing else has changed.
spec fn is_turned<T: Exact>(
  before: [T],
  after: [T],
  stride: Int,
  rows: Int,
  from: Int,
  to: Int,
) -> Bool {
  every lane in 0..lanes {
    every column in 0..stride {
      identical(
        cell(after, stride, lane, column),
        if lane < rows and from <= column < to {
          turned_cell(before, stride, lane, column)
        } else {
          cell(before, stride, lane, column)
        },
      )
    }
  }
}

spec fn is_long_turned(before: [i32], after: [i32], stride: Int, end: Int) -> Bool {
  every lane in 0..lanes {
    every column in 0..stride {
      long_at(after, stride, lane, column)
        == if column < end {
          long_at(before, stride, column % lanes, column / lanes * lanes + lane)
        } else {
          long_at(before, stride, lane, column)
        }
    }
  }
}

pub spec fn place_for(column: Int, columns: Int) -> Int {
  opaque

  column % lanes * (stride_of(columns) / lanes) + column / lanes
}

spec fn stride_of(columns: Int) -> Int {
  claim result % tile_columns == 0 and result > columns.ceil_div(tile_columns) * tile_columns

  tiles = columns.ceil_div(tile_columns) + 1
  (tiles.floor_div(2) * 2 + 1) * tile_columns
}

pub proof fn merging_adds_no_watts(short: [i16], longs: [Long]) {
  claim merged(short, longs).sum(each => Int(each).abs())
    <= short.sum(each => Int(each).abs()) + longs.sum(long => Int(long.watts).abs())

  prove every count in 0..=short.size {
    merged(short, longs)[..count].sum(each => Int(each).abs())
      <= short[..count].sum(each => Int(each).abs()) + watts_before(longs, count)
  } by {
    if count > 0 { long_is_counted(longs, count - 1) }
  }
}

spec fn watts_before(longs: [Long], column: Int) -> Int {
  longs.sum(long => if long.column < column { Int(long.watts).abs() } else { 0 })
}

proof fn long_is_counted(longs: [Long], column: Int) {
  claim watts_before(longs, column) + Int(long_in(longs, column)).abs()
    <= watts_before(longs, column + 1)

  if longs.size > 0 { long_is_counted(longs[..longs.size - 1], column) }
}
