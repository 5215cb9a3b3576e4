// Up to 16 quarter hours of demand, which arrive as rows and are summed as columns.
//
// A block is too large for a core's nearest caches, so its size sets the speed. Nearly every
// reading fits in 16 bits, and is kept in `short`. Any other is in `long`, with 0 in its place in
// `short`. Columns are grouped into tiles, and `long` is only read for a tile that has something in
// it.
import lanes as vectors
import ./peaks { Quarter }

pub const lanes = 16
pub const tile_columns = 32

pub type Lane = Int where 0 <= it < lanes

// A number of watts in each of the block's quarter hours.
pub type Loads = [i32; lanes]

// A reading that doesn't fit in 16 bits.
pub data Long { column: Size, watts: i32 }

pub type Block {
  pub readonly columns: Size,
  pub readonly filled: Size = 0,  // How many rows it has.
  pub readonly quarters: [Quarter; lanes] = [0; lanes],
  pub readonly has_long: List<Bool>,  // For each tile.
  stride: Size,                       // The size of a row, which is padded with zeros.
  short: List<i16>,
  long: List<i32> = [],  // Empty until it's needed.
}

pub fn Block.new(columns: Size) -> Block {
  // A row has a tile to spare, for the parser. With an odd number of tiles in a row, one tile's
  // rows don't compete for a place in the cache.
  tiles = columns.ceil_div(tile_columns)
  stride = ((tiles + 1) | 1) * tile_columns
  Block {
    columns,
    has_long: List.filled(tiles, false),
    stride,
    short: List.filled(lanes * stride, i16(0)),
  }
}

pub fn Block.watts(self, lane: Lane, column: Size) -> i32 {
  at = lane * @stride + column
  if @has_long[column / tile_columns] { @long[at] | @short[at] } else { @short[at] }
}

pub simd fn Block.add(edit self, quarter: Quarter, watts: [i32]) {
  require @filled < lanes, watts.size == @columns

  start = @filled * @stride
  if not keep_short(watts, edit @short[start..start + watts.size]) {
    @long.grow_to(@short.size, 0)
    for tile in 0..@has_long.size {
      (from, to) = (tile * tile_columns, min((tile + 1) * tile_columns, watts.size))
      if watts[from..to].count(each => not is_short(each)) > 0 {
        keep_long(watts[from..to], edit @long[start + from..start + to])
        @has_long[tile] = true
      }
    }
  }

  @end_row(quarter)
}

// The place for the next row's short readings, with room for a tile more. To keep what's written
// there, call `add_in_place`.
pub fn Block.next_row(edit self) -> edit [i16] {
  require @filled < lanes

  @short[@filled * @stride..(@filled + 1) * @stride]
}

pub fn Block.add_in_place(edit self, quarter: Quarter, longs: [Long]) {
  for long in longs {
    @long.grow_to(@short.size, 0)
    @long[@filled * @stride + long.column] = long.watts
    @has_long[long.column / tile_columns] = true
  }

  @end_row(quarter)
}

fn Block.end_row(edit self, quarter: Quarter) {
  @short[@filled * @stride + @columns..(@filled + 1) * @stride].fill(0)
  @quarters[@filled] = quarter
  @filled += 1
}

inline fn is_short(watts: i32) -> Bool { i16.wrap(watts) == watts }

// Returns true if that was all of them.
inline fn keep_short(watts: [i32], edit short: [i16]) -> Bool {
  require watts.size == short.size

  var others: i32 = 0
  for column, each in watts {
    short[column] = if is_short(each) { i16.wrap(each) } else { 0 }
    others |= if is_short(each) { 0 } else { 1 }
  }

  others == 0
}

inline fn keep_long(watts: [i32], edit long: [i32]) {
  require watts.size == long.size

  for column, each in watts {
    long[column] = if is_short(each) { 0 } else { each }
  }
}

// Repeats the last row until the block is full, which can't change a peak.
pub fn Block.pad(edit self) {
  require @filled > 0

  last = @filled - 1
  watts = List.filled_by(@columns, column => @watts(last, column))
  for _ in @filled..lanes { @add(@quarters[last], watts) }
}

pub fn Block.clear(edit self) {
  for tile in 0..@has_long.size {
    if not replace(edit @has_long[tile], false) { continue }
    for lane in 0..lanes {
      start = lane * @stride + tile * tile_columns
      @long[start..start + tile_columns].fill(0)
    }
  }

  @filled = 0
}

// One row of a tile, with 0 for each long reading.
pub inline fn Block.short_row(self, tile: Size, lane: Lane) -> [i16; tile_columns] {
  start = lane * @stride + tile * tile_columns
  readings = @short[start..start + tile_columns]
  var row = [i16(0); tile_columns]
  for k in 0..tile_columns { row[k] = readings[k] }
  row
}

pub inline fn Block.row(self, tile: Size, lane: Lane) -> [i32; tile_columns] {
  short = @short_row(tile, lane)
  var row = [i32(0); tile_columns]
  for k in 0..tile_columns { row[k] = short[k] }
  if @has_long[tile] {
    start = lane * @stride + tile * tile_columns
    long = @long[start..start + tile_columns]
    for k in 0..tile_columns { row[k] |= long[k] }
  }

  row
}

// Passes on each of a tile's columns, with its place in the tile.
pub inline fn Block.each_column(self, tile: Size, handle: fn(Size, Loads)) {
  if @has_long[tile] {
    for half in 0..2 {
      var square = [[i32(0); lanes]; lanes]
      for lane in 0..lanes {
        start = lane * @stride + tile * tile_columns + half * lanes
        (short, long) = (@short[start..start + lanes], @long[start..start + lanes])
        for k in 0..lanes { square[lane][k] = long[k] | short[k] }
      }

      columns = transpose(square)
      for k in 0..lanes { handle(half * lanes + k, columns[k]) }
    }

    return
  }

  // Two neighboring columns travel together, as the halves of one number.
  var rows = [[i32(0); lanes]; lanes]
  for lane in 0..lanes { rows[lane] = vectors.join_pairs_i16(@short_row(tile, lane)) }
  pairs = transpose(rows)
  for k in 0..lanes {
    var even = [i32(0); lanes], odd = [i32(0); lanes]
    for lane in 0..lanes { even[lane] = i16.wrap(pairs[k][lane]) }
    for lane in 0..lanes { odd[lane] = pairs[k][lane] >> 16 }
    handle(2 * k, even)
    handle(2 * k + 1, odd)
  }
}

inline fn transpose(rows: [Loads; lanes]) -> [Loads; lanes] { riffle(riffle(riffle(riffle(rows)))) }

// Interleaves the two halves of a square, as with a deck of cards.
inline fn riffle(rows: [Loads; lanes]) -> [Loads; lanes] {
  var mixed = [[i32(0); lanes]; lanes]
  for row in 0..lanes {
    for k in 0..lanes {
      from = (row % 2 * lanes + k) / 2
      mixed[row][k] = if k % 2 == 0 { rows[row / 2][from] } else { rows[(lanes + row) / 2][from] }
    }
  }

  mixed
}
