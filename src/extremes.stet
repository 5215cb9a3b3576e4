// The highest and lowest reading so far in each of a tile's columns.
import masks
import ./block { Block, Lane, lanes, tile_columns }
import ./peaks { Peak, Quarter }

pub type Extremes {
  pub readonly highs: [i32; tile_columns] = [i32.min_value(); tile_columns],
  lows: [i32; tile_columns] = [i32.max_value(); tile_columns],
  high_quarters: [Quarter; tile_columns] = [0; tile_columns],
  low_quarters: [Quarter; tile_columns] = [0; tile_columns],
}

pub fn Extremes.new() -> Extremes { Extremes {} }

pub fn Extremes.load(self, k: Size) -> Peak {
  Peak { value: @highs[k], quarter: @high_quarters[k] }
}

pub fn Extremes.export(self, k: Size) -> Peak {
  Peak { value: -Int(@lows[k]), quarter: @low_quarters[k] }
}

// Takes in a tile of a full block, and returns a bit for each column that has a new high.
pub inline fn Extremes.note(edit self, block: Block, tile: Size) -> u32 {
  if block.has_long[tile] { return @note_each_row(block, tile) }

  var highs = block.short_row(tile, 0), lows = copy highs
  for lane in 1..lanes {
    row = block.short_row(tile, lane)
    for k in 0..tile_columns { highs[k] = max(highs[k], row[k]) }
    for k in 0..tile_columns { lows[k] = min(lows[k], row[k]) }
  }

  news = masks.bitmask_x32(k => (highs[k] > @highs[k]) | (lows[k] < @lows[k]))
  if news == 0 { 0 } else { @note_each_row(block, tile) }
}

inline fn Extremes.note_each_row(edit self, block: Block, tile: Size) -> u32 {
  var highs = @highs, lows = @lows, high_quarters = @high_quarters, low_quarters = @low_quarters
  for lane in 0..lanes {
    (row, quarter) = (block.row(tile, lane), block.quarters[lane])
    for k in 0..tile_columns {
      high_quarters[k] = if row[k] > highs[k] { quarter } else { high_quarters[k] }
      low_quarters[k] = if row[k] < lows[k] { quarter } else { low_quarters[k] }
      highs[k] = max(highs[k], row[k])
      lows[k] = min(lows[k], row[k])
    }
  }

  risen = masks.bitmask_x32(k => highs[k] > @highs[k])
  self = Extremes { highs, lows, high_quarters, low_quarters }
  risen
}
