// Turns rows of household demand into each cable's peaks, by gathering them into blocks to sum.
part sweep_proofs

import ./block { Block, Long, lanes }
import ./layout { Layout }
import ./network { max_watts }
import ./peaks { Peaks, Quarter }
import ./tally { Tally }

pub type Sweep { block: Block, tally: Tally }
  claim @block.holds_rows()

pub fn Sweep.new(layout: Layout) -> Sweep {
  Sweep { block: Block.new(layout.homes.size), tally: Tally.new(layout) }
}

// Says whether a quarter hour is small enough that no sum of its households can overflow.
pub simd fn is_in_range(watts: [i32]) -> Bool {
  var total = 0
  for each in watts { total += Int(each).abs() }
  total <= max_watts
}

// The same, for a row that's in a block's form.
pub simd fn is_short_row_in_range(short: [i16], longs: [Long]) -> Bool {
  var total = longs.sum(long => Int(long.watts).abs())
  if total - short.size * i16.min_value() <= max_watts { return true }

  for each in short { total += Int(each).abs() }
  total <= max_watts
}

// Adds a later quarter hour, given as each household's watts. It has to be `is_in_range`.
pub fn Sweep.add(edit self, layout: Layout, quarter: Quarter, watts: [i32]) {
  @block.add(quarter, watts)
  if @block.filled == lanes { @sum_block(layout) }
}

// These two do the same without a copy, as `Block.next_row` describes.
pub fn Sweep.next_row(edit self) -> edit [i16] { @block.next_row() }

pub fn Sweep.add_in_place(edit self, layout: Layout, quarter: Quarter, longs: [Long]) {
  @block.add_in_place(quarter, longs)
  if @block.filled == lanes { @sum_block(layout) }
}

// Sums any quarter hours that are still waiting for a full block.
pub fn Sweep.finish(take self, layout: Layout) -> Tally {
  if @block.filled > 0 {
    @block.pad()
    @sum_block(layout)
  }

  take @tally
}

// Returns the peaks of each cable over all of `tallies`, in the tour's order.
pub fn peaks_of(layout: Layout, tallies: [Tally]) -> List<Peaks> {
  var peaks = List.filled(layout.cables.size, Peaks {})
  for tally in tallies { tally.add_to(layout, edit peaks) }
  peaks
}

fn Sweep.sum_block(edit self, layout: Layout) {
  proved require @block.filled == lanes

  // Each cable's peak load takes in exactly the demand in its range, in each waiting quarter hour.
  tested claim if layout.is_of_a_tour()
      and (old @block).has_rows_of(layout.homes.size)
      and (old @tally).sums_from_zero() {
    takes_in(peaks_of(layout, [old @tally]), old @block, layout, peaks_of(layout, [@tally]))
  }

  @block.transpose()
  @tally.add(layout, @block.as_columns())
  @block.clear()
}
