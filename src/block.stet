// Up to 16 quarter hours of demand, which arrive as rows and are summed as columns.
//
// A block is too large for a core's nearest caches, so its size sets the speed. Nearly every
// reading fits in 16 bits, and is kept in `short`. Any other is in `long`, with 0 in its place in
// `short`. Columns are grouped into tiles, and `long` is only transposed and cleared for a tile
// that has something in it.
import masks
import cpu/simd512
import ./peaks { Quarter }

pub const lanes = 16
pub const tile_columns = 32

pub type Lane = Int where 0 <= it < lanes

// A number of watts in each of the block's quarter hours.
pub type Loads = [i32; lanes]

// A reading that doesn't fit in 16 bits.
pub data Long { column: Size, watts: i32 }

pub type Block {
  pub readonly columns: Size,
  pub readonly filled: Size = 0,  // How many rows it has.
  pub readonly quarters: [Quarter; lanes] = [0; lanes],
  has_long: List<Bool>,  // For each tile.
  stride: Size,          // The size of a row, with its padding.
  short: List<i16>,
  long: List<i32> = [],  // Empty until it's needed.
}

// A row has a tile to spare, for the parser. With an odd number of tiles in a row, one tile's rows
// don't compete for a place in the cache.
fn stride_for(columns: Size) -> Size { ((columns.ceil_div(tile_columns) + 1) | 1) * tile_columns }

pub fn Block.new(columns: Size) -> Block {
  stride = stride_for(columns)
  Block {
    columns,
    has_long: List.filled(columns.ceil_div(tile_columns), false),
    stride,
    short: List.filled(lanes * stride, i16(0)),
  }
}

// It has the shape that `new` gives it, and each reading is in just one of the two lists.
pub spec fn Block.has_rows_of(self, columns: Size) -> Bool {
  @stride == stride_for(columns)
    and @short.size == lanes * @stride
    and @has_long.size == columns.ceil_div(tile_columns)
    and (@long.size == @short.size or not @has_long.has(true))
    and every at, watts in @long {
      watts == 0 or (@short.get(at) == 0 and @has_long.get(at % @stride / tile_columns) == true)
    }
}

// Returns a reading, while the block holds rows.
pub fn Block.watts(self, lane: Lane, column: Size) -> i32 {
  at = lane * @stride + column
  if @has_long[column / tile_columns] { @long[at] | @short[at] } else { @short[at] }
}

pub simd fn Block.add(edit self, quarter: Quarter, watts: [i32]) {
  require @filled < lanes, watts.size == @columns

  start = @filled * @stride
  if not keep_short(watts, edit @short[start..start + watts.size]) {
    @long.grow_to(@short.size, 0)
    for tile in 0..@has_long.size {
      (from, to) = (tile * tile_columns, min((tile + 1) * tile_columns, watts.size))
      if watts[from..to].count(each => not is_short(each)) > 0 {
        keep_long(watts[from..to], edit @long[start + from..start + to])
        @has_long[tile] = true
      }
    }
  }

  @end_row(quarter)
}

// The place for the next row's short readings, with room for a tile more. To keep what's written
// there, call `add_in_place`.
pub fn Block.next_row(edit self) -> edit [i16] {
  require @filled < lanes

  @short[@filled * @stride..(@filled + 1) * @stride]
}

pub fn Block.add_in_place(edit self, quarter: Quarter, longs: [Long]) {
  for long in longs {
    @long.grow_to(@short.size, 0)
    @long[@filled * @stride + long.column] = long.watts
    @has_long[long.column / tile_columns] = true
  }

  @end_row(quarter)
}

fn Block.end_row(edit self, quarter: Quarter) {
  @quarters[@filled] = quarter
  @filled += 1
}

inline fn is_short(watts: i32) -> Bool { i16.wrap(watts) == watts }

// Returns true if that was all of them.
inline fn keep_short(watts: [i32], edit short: [i16]) -> Bool {
  require watts.size == short.size

  var others: i32 = 0
  for column, each in watts {
    short[column] = if is_short(each) { i16.wrap(each) } else { 0 }
    others |= if is_short(each) { 0 } else { 1 }
  }

  others == 0
}

inline fn keep_long(watts: [i32], edit long: [i32]) {
  require watts.size == long.size

  for column, each in watts {
    long[column] = if is_short(each) { 0 } else { each }
  }
}

// Repeats the last row until the block is full, which can't change a peak.
pub fn Block.pad(edit self) {
  require @filled > 0

  last = @filled - 1
  watts = List.filled_by(@columns, column => @watts(last, column))
  for _ in @filled..lanes { @add(@quarters[last], watts) }
}

pub fn Block.clear(edit self) {
  for tile in 0..@has_long.size {
    if not replace(edit @has_long[tile], false) { continue }
    for lane in 0..lanes {
      start = lane * @stride + tile * tile_columns
      @long[start..start + tile_columns].fill(0)
    }
  }

  @filled = 0
}

// Turns each square of 16 rows and 16 columns over, so that a column's readings lie side by side.
// After this, the block holds columns until it's cleared.
pub simd fn Block.transpose(edit self) {
  simd512.enable()
  for tile, has_long in @has_long {
    transpose_tile(edit @short, tile * tile_columns, @stride)
    if has_long {
      for half in 0..2 {
        transpose_square(edit @long, tile * tile_columns + half * lanes, @stride)
      }
    }
  }
}

// Where a column is in a transposed block, in units of 16 readings.
pub type Place = u32

pub fn place_of(column: Size, columns: Size) -> Place {
  Place(column % lanes * (stride_for(columns) / lanes) + column / lanes)
}

// A transposed block. `long` is empty if it has no long readings.
pub type Columns { pub readonly quarters: [Quarter; lanes], short: [i16], long: [i32] }

// Only call this after `transpose`.
pub fn Block.as_columns(self) -> Columns {
  Columns {
    quarters: @quarters,
    short: @short,
    long: if @has_long.has(true) { @long[..] } else { @long[..0] },
  }
}

pub spec fn Columns.reading(self, place: Place, lane: Int) -> Int {
  at = Int(place) * lanes + lane
  short = @short.get(at) else 0
  if short != 0 { short } else { @long.get(at) else 0 }
}

pub inline fn Columns.loads(self, place: Place) -> Loads {
  claim every lane in 0..lanes { result[lane] == @reading(place, lane) }

  start = Int(place) * lanes
  short = @short[start..start + lanes]
  var loads = [i32(0); lanes]
  for lane in 0..lanes { loads[lane] = short[lane] }
  if not @long.is_empty() {
    // Only a 0 can stand for a long reading, so most columns needn't look.
    if masks.bitmask_x16(lane => loads[lane] == 0) != 0 {
      long = @long[start..start + lanes]
      for lane in 0..lanes {
        loads[lane] = if loads[lane] == 0 { long[lane] } else { loads[lane] }
      }
    }
  }

  loads
}

pub inline fn Columns.prefetch(self, place: Place) { @short.prefetch(Int(place) * lanes) }

// Transposes two squares that lie side by side.
inline fn transpose_tile(edit readings: [i16], start: Size, stride: Size) {
  var rows = [[i16(0); tile_columns]; lanes]
  for lane in 0..lanes {
    row = readings[start + lane * stride..][..tile_columns]
    for k in 0..tile_columns { rows[lane][k] = row[k] }
  }

  // Shuffles within 16 bytes are the cheapest, so they turn each quarter of a square first.
  turned = riffle(riffle(riffle(rows, 8), 8), 8)
  for lane in 0..lanes {
    var column = [i16(0); tile_columns]
    for k in 0..tile_columns {
      from = k / 16 * 16 + lane / 8 * 8 + k % 8
      column[k] = if k % 16 < 8 { turned[lane % 8][from] } else { turned[lane % 8 + 8][from] }
    }

    edit row = readings[start + lane * stride..][..tile_columns]
    for k in 0..tile_columns { row[k] = column[k] }
  }
}

inline fn transpose_square(edit readings: [i32], start: Size, stride: Size) {
  var rows = [[i32(0); lanes]; lanes]
  for lane in 0..lanes {
    row = readings[start + lane * stride..][..lanes]
    for k in 0..lanes { rows[lane][k] = row[k] }
  }

  columns = riffle(riffle(riffle(riffle(rows, 16), 16), 16), 16)
  for lane in 0..lanes {
    edit row = readings[start + lane * stride..][..lanes]
    for k in 0..lanes { row[k] = columns[lane][k] }
  }
}

// Interleaves the top and bottom halves of each square that's `side` wide, as with a deck of cards.
// Three riffles transpose a square of 8, and four a square of 16.
inline fn riffle<T: Plain, width>(rows: [[T; width]; lanes], side: Size) -> [[T; width]; lanes] {
  var mixed = rows
  for row in 0..lanes {
    top = row / side * side + row % side / 2
    for k in 0..width {
      from = k / side * side + (row % 2 * side + k % side) / 2
      mixed[row][k] = if k % 2 == 0 { rows[top][from] } else { rows[top + side / 2][from] }
    }
  }

  mixed
}
