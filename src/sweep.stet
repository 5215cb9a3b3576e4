// Turns rows of household demand into each cable's peaks, by gathering them into blocks to sum.
import ./block as blocks { Block, Long, lanes }
import ./flow
import ./layout { Layout }
import ./network { max_watts }
import ./peaks { Measure, Peaks, Quarter, Row }
import ./tally { Tally }

pub type Sweep { block: Block, tally: Tally }
  claim @block.holds_rows()

// All the rows that have been added, in order.
pub spec fn Sweep.rows(self) -> [Row] { @tally.rows + @block.rows }

// Its tally has the peaks of the rows that have been summed, and the rest wait in its block.
pub spec fn Sweep.is_exact_for(self, layout: Layout) -> Bool {
  @tally.is_exact_for(layout)
    and @block.columns == layout.homes.size
    and flow.are_valid(@block.rows, layout.homes)
}

pub fn Sweep.new(layout: Layout) -> Sweep {
  claim result.is_exact_for(layout) and result.rows() == []

  Sweep { block: Block.new(layout.homes.size), tally: Tally.new(layout) }
}

// Says whether a quarter hour is small enough that no sum of its households can overflow.
pub simd fn is_in_range(watts: [i32]) -> Bool {
  claim result == flow.is_in_range(watts)

  var total = 0
  for each in watts { total += Int(each).abs() }
  total <= max_watts
}

// The same, for a row that's in a block's form.
pub simd fn is_short_row_in_range(short: [i16], longs: [Long]) -> Bool {
  claim if result { flow.is_in_range(blocks.merged(short, longs)) }

  proof blocks.merging_adds_no_watts(short, longs)
  var total = longs.sum(long => Int(long.watts).abs())
  if total - short.size * i16.min_value() <= max_watts { return true }

  for each in short { total += Int(each).abs() }
  total <= max_watts
}

// Adds a later quarter hour, given as each household's watts.
pub fn Sweep.add(edit self, layout: Layout, quarter: Quarter, watts: [i32]) {
  proved require @is_exact_for(layout) and flow.is_in_range(watts)
  claim @is_exact_for(layout) and @rows() == old @rows() + [Row { quarter, watts }]

  @block.add(quarter, watts)
  if @block.filled == lanes { @sum_block(layout) }
}

// These two do the same without a copy, as `Block.next_row` describes.
pub fn Sweep.next_row(edit self) -> edit [i16] { @block.next_row() }

pub spec fn Sweep.written(self) -> [i16] { @block.written() }

pub fn Sweep.add_in_place(edit self, layout: Layout, quarter: Quarter, longs: [Long]) {
  spec watts = blocks.merged(old @written(), longs)
  proved require @is_exact_for(layout) and flow.is_in_range(watts)
  claim @is_exact_for(layout) and @rows() == old @rows() + [Row { quarter, watts }]

  @block.add_in_place(quarter, longs)
  if @block.filled == lanes { @sum_block(layout) }
}

// Sums any quarter hours that are still waiting for a full block.
pub fn Sweep.finish(take self, layout: Layout) -> Tally {
  proved require @is_exact_for(layout)
  claim result.is_exact_for(layout)

  // It has every row, and after those, only repeats of the last.
  claim @rows().is_prefix_of(result.rows)
  claim every row in result.rows[@rows().size..] { @rows().last() == row }

  if @block.filled > 0 {
    @block.pad()
    @sum_block(layout)
  }

  take @tally
}

pub spec fn rows_of(tallies: [Tally]) -> [Row] { tallies.flat_map(tally => tally.rows) }

spec fn are_peaks_so_far(peaks: [Peaks], layout: Layout, rows: [Row]) -> Bool {
  peaks.size == layout.cables.size and every position, each in peaks {
    every measure: Measure {
      flow.is_peak_so_far(each.of(measure), measure, layout.cables, layout.homes, rows, position)
    }
  }
}

// Returns the peaks of each cable over all of `tallies`, in the tour's order.
pub fn peaks_of(layout: Layout, tallies: [Tally]) -> List<Peaks> {
  proved require every tally in tallies { tally.is_exact_for(layout) }
  spec rows = rows_of(tallies)
  claim rows.is_empty() or flow.are_peaks(result, layout.cables, layout.homes, rows)
  claim every each in result { each.are_set() == (rows.size > 0) }

  var peaks = List.filled(layout.cables.size, Peaks {})
  for done, tally in tallies {
    invariant are_peaks_so_far(peaks, layout, rows_of(tallies[..done]))

    spec before = peaks
    tally.add_to(layout, edit peaks)
    prove every position in 0..layout.cables.size {
      every measure: Measure {
        flow.is_peak_so_far(
          peaks[position].of(measure),
          measure,
          layout.cables,
          layout.homes,
          rows_of(tallies[..done]) + tally.rows,
          position,
        )
      }
    } by {
      flow.peaks_join(
        before[position].of(measure),
        tally.peak(layout, position, measure),
        measure,
        layout.cables,
        layout.homes,
        rows_of(tallies[..done]),
        tally.rows,
        position,
      )
    }
  }

  prove every position, each in peaks { each.are_set() == (rows.size > 0) } by {
    flow.drop_is_set(each.drop, layout.cables, layout.homes, rows, position)
  }

  peaks
}

fn Sweep.sum_block(edit self, layout: Layout) {
  proved require @is_exact_for(layout) and @block.filled == lanes

  // Each cable's peaks take in exactly the demand beneath it, in each waiting quarter hour.
  claim @tally.has_taken_in(old @tally, layout, old @block.rows)
  claim @is_exact_for(layout) and @tally.rows == old @rows() and @block.rows == []

  @block.transpose()
  @tally.add(layout, @block.as_columns())
  @block.clear()
}
