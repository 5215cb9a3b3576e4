// Up to 16 quarter hours of demand, which arrive as rows and are summed as columns.
//
// A block is too large for a core's nearest caches, so its size sets the speed. Nearly every
// reading fits in 16 bits, and is kept in `short`. Any other is in `long`, with 0 in its place in
// `short`. Columns are grouped into tiles, and `long` is only transposed and cleared for a tile
// that has something in it.
part squares, block_proofs

import masks
import cpu/simd512
import ./peaks { Quarter, Row }

pub const lanes = 16
pub const tile_columns = 32

pub type Lane = Int where 0 <= it < lanes

// A number of watts in each of the block's quarter hours.
pub type Loads = [i32; lanes]

// A reading that doesn't fit in 16 bits.
pub data Long { column: Size, watts: i32 }

pub type Block {
  pub readonly columns: Size,
  pub readonly filled: Size = 0,  // How many rows it has.
  pub readonly quarters: [Quarter; lanes] = [0; lanes],
  has_long: List<Bool>,  // For each tile.
  stride: Size,          // The size of a row, with its padding.
  short: List<i16>,
  long: List<i32> = [],  // Empty until it's needed.
  pub readonly rows: ProofOnly<List<Row>> = proof_only([]),
}
  claim @stride == stride_of(@columns) and @short.size == lanes * @stride
  claim @has_long.size == @columns.ceil_div(tile_columns)
  claim @long.size == 0 or @long.size == @short.size

// A row has a tile to spare, for the parser. With an odd number of tiles in a row, one tile's rows
// don't compete for a place in the cache.
fn stride_for(columns: Size) -> Size {
  claim result == stride_of(columns)

  ((columns.ceil_div(tile_columns) + 1) | 1) * tile_columns
}

pub fn Block.new(columns: Size) -> Block {
  claim result.columns == columns and result.rows == [] and result.holds_rows()

  stride = stride_for(columns)
  Block {
    columns,
    has_long: List.filled(columns.ceil_div(tile_columns), false),
    stride,
    short: List.filled(lanes * stride, i16(0)),
  }
}

// Each reading of `rows` is in its row and its column.
pub spec fn Block.holds_rows(self) -> Bool {
  @filled == @rows.size <= lanes
    and @marks_longs()
    and (every lane, row in @rows {
      @quarters[lane] == row.quarter
        and row.watts.size == @columns
        and every column, watts in row.watts { @reading(lane, column) == watts }
    })
    and every lane in @filled..lanes {
      every column in 0..@stride { long_at(@long, @stride, lane, column) == 0 }
    }
}

// It's full, and each reading of `rows` is where `transpose` leaves it.
pub spec fn Block.holds_columns(self) -> Bool {
  @rows.size == lanes and @marks_longs() and every lane, row in @rows {
    @quarters[lane] == row.quarter
      and row.watts.size == @columns
      and every column, watts in row.watts {
        @reading(column % lanes, column / lanes * lanes + lane) == watts
      }
  }
}

// Returns a reading, while the block holds rows.
fn Block.watts(self, lane: Lane, column: Size) -> i32 {
  claim if @holds_rows() and lane < @filled and column < @columns {
    result == @rows[lane].watts[column]
  }

  at = lane * @stride + column
  if @short[at] == 0 and @has_long[column / tile_columns] { @long[at] } else { @short[at] }
}

pub simd fn Block.add(edit self, quarter: Quarter, watts: [i32]) {
  require @filled < lanes, watts.size == @columns
  proved require @holds_rows()
  claim @holds_rows() and @rows == old @rows + [Row { quarter, watts }]

  start = @filled * @stride
  if not keep_short(watts, edit @short[start..start + watts.size]) {
    @long.grow_to(@short.size, 0)
    for tile in 0..@has_long.size {
      invariant @long.size == @short.size and @has_long.size == old @has_long.size
      invariant every done in 0..@has_long.size { @has_long[done] or not (old @has_long)[done] }
      invariant every at in 0..@long.size {
        @long[at]
          == if start <= at < start + min(tile * tile_columns, watts.size) {
            if is_short(watts[at - start]) { 0 } else { watts[at - start] }
          } else {
            (old @long).get(at) else 0
          }
      }

      invariant every column in 0..min(tile * tile_columns, watts.size) {
        is_short(watts[column]) or @has_long[column / tile_columns]
      }

      (from, to) = (tile * tile_columns, min((tile + 1) * tile_columns, watts.size))
      if watts[from..to].count(each => not is_short(each)) > 0 {
        keep_long(watts[from..to], edit @long[start + from..start + to])
        @has_long[tile] = true
      }
    }
  }

  @end_row(quarter, proof_only(watts))
}

// The place for the next row's short readings, with room for a tile more. To keep what's written
// there, call `add_in_place`.
pub fn Block.next_row(edit self) -> edit [i16] {
  require @filled < lanes

  @short[@filled * @stride..(@filled + 1) * @stride]
}

// What has been written in `next_row`, up to the last column.
pub spec fn Block.written(self) -> [i16] {
  @short[min(@filled * @stride, @short.size)..].first_items(@columns)
}

// The row that `short` and `longs` stand for, where only a 0 can stand for a long reading.
pub spec fn merged(short: [i16], longs: [Long]) -> [i32] {
  claim result.size == short.size

  range_list(0, short.size)
    .map(column => if short[column] != 0 { i32(short[column]) } else { long_in(longs, column) })
}

spec fn long_in(longs: [Long], column: Int) -> i32 {
  last = longs.last() else return 0
  if last.column == column { last.watts } else { long_in(longs[..longs.size - 1], column) }
}

pub fn Block.add_in_place(edit self, quarter: Quarter, longs: [Long]) {
  proved require @holds_rows()
  claim @holds_rows()
    and @rows == old @rows + [Row { quarter, watts: merged(old @written(), longs) }]

  for done, long in longs {
    invariant @marks_longs()
    invariant every lane in 0..lanes {
      every column in 0..@stride {
        long_at(@long, @stride, lane, column)
          == if lane == @filled {
            long_in(longs[..done], column)
          } else {
            long_at(old @long, @stride, lane, column)
          }
      }
    }

    @long.grow_to(@short.size, 0)
    @long[@filled * @stride + long.column] = long.watts
    @has_long[long.column / tile_columns] = true
  }

  @end_row(quarter, proof_only(merged(@written(), longs)))
}

inline fn Block.end_row(edit self, quarter: Quarter, watts: ProofOnly<List<i32>>) {
  @rows = proof_only(@rows + [Row { quarter, watts }])
  @quarters[@filled] = quarter
  @filled += 1
}

inline fn is_short(watts: i32) -> Bool { i16.wrap(watts) == watts }

// Returns true if that was all of them.
inline fn keep_short(watts: [i32], edit short: [i16]) -> Bool {
  require watts.size == short.size
  claim result == watts.all(each => is_short(each))
  claim every column, each in watts {
    short[column] == if is_short(each) { each } else { 0 }
  }

  var others: i32 = 0
  for column, each in watts {
    short[column] = if is_short(each) { i16.wrap(each) } else { 0 }
    others |= if is_short(each) { 0 } else { 1 }
  }

  others == 0
}

inline fn keep_long(watts: [i32], edit long: [i32]) {
  require watts.size == long.size
  claim every column, each in watts {
    long[column] == if is_short(each) { 0 } else { each }
  }

  for column, each in watts {
    long[column] = if is_short(each) { 0 } else { each }
  }
}

// Repeats the last row until the block is full, which can't change a peak.
pub fn Block.pad(edit self) {
  require @filled > 0
  proved require @holds_rows()
  claim @holds_rows() and @rows.size == lanes
  claim every lane, row in @rows { row == (old @rows)[min(lane, old @filled - 1)] }

  last = @filled - 1
  watts = List.filled_by(@columns, column => @watts(last, column))
  for next in @filled..lanes {
    invariant @holds_rows() and @filled == next

    @add(@quarters[last], watts)
  }
}

pub fn Block.clear(edit self) {
  proved require @holds_columns()
  claim @holds_rows() and @rows == []

  for tile in 0..@has_long.size {
    if not replace(edit @has_long[tile], false) { continue }
    spec before = @long
    for lane in 0..lanes {
      invariant every other in 0..lanes {
        every column in 0..@stride {
          long_at(@long, @stride, other, column)
            == if other < lane and column / tile_columns == tile {
              0
            } else {
              long_at(before, @stride, other, column)
            }
        }
      }

      store_row([i32(0); tile_columns], tile * tile_columns, @stride, lane, edit @long)
    }
  }

  (@filled, @rows) = (0, proof_only([]))
}

// Turns each square of 16 rows and 16 columns over, so that a column's readings lie side by side.
// After this, the block holds columns until it's cleared.
pub simd fn Block.transpose(edit self) {
  proved require @holds_rows() and @filled == lanes
  claim @holds_columns()

  simd512.enable()
  for tile, has_long in @has_long {
    invariant is_turned(old @short, @short, @stride, lanes, 0, tile * tile_columns)

    transpose_tile(edit @short, tile * tile_columns, @stride)
    if has_long {
      for half in 0..2 {
        invariant is_long_turned(old @long, @long, @stride, tile * tile_columns + half * lanes)

        transpose_square(edit @long, tile * tile_columns + half * lanes, @stride)
      }
    }
  }
}

// Where a column is in a transposed block, in units of 16 readings.
pub type Place = u32

pub fn place_of(column: Size, columns: Size) -> Place {
  claim result == place_for(column, columns)

  Place(column % lanes * (stride_for(columns) / lanes) + column / lanes)
}

// A transposed block. `long` is empty if it has no long readings.
pub type Columns {
  pub readonly quarters: [Quarter; lanes],
  short: [i16],
  long: [i32],
  pub readonly rows: ProofOnly<List<Row>>,
}

// Each reading of `rows` is at its column's place, in its row's lane.
pub spec fn Columns.has_readings(self, count: Int) -> Bool {
  @rows.size == lanes and every lane, row in @rows {
    @quarters[lane] == row.quarter
      and row.watts.size == count
      and every column, watts in row.watts { @reading(place_for(column, count), lane) == watts }
  }
}

pub fn Block.as_columns(self) -> Columns {
  proved require @holds_columns()
  claim result.rows == @rows and result.has_readings(@columns)

  Columns {
    rows: @rows,
    quarters: @quarters,
    short: @short,
    long: if @has_long.has(true) { @long[..] } else { @long[..0] },
  }
}

pub spec fn Columns.reading(self, place: Int, lane: Int) -> Int {
  at = place * lanes + lane
  short = @short.get(at) else 0
  if short != 0 { short } else { @long.get(at) else 0 }
}

pub inline fn Columns.loads(self, place: Place) -> Loads {
  claim every lane in 0..lanes { result[lane] == @reading(place, lane) }

  start = Int(place) * lanes
  short = @short[start..start + lanes]
  var loads = [i32(0); lanes]
  for lane in 0..lanes { loads[lane] = short[lane] }
  if not @long.is_empty() {
    // Only a 0 can stand for a long reading, so most columns needn't look.
    if masks.bitmask_x16(lane => loads[lane] == 0) != 0 {
      long = @long[start..start + lanes]
      for lane in 0..lanes {
        loads[lane] = if loads[lane] == 0 { long[lane] } else { loads[lane] }
      }
    }
  }

  loads
}

pub inline fn Columns.prefetch(self, place: Place) { @short.prefetch(Int(place) * lanes) }
