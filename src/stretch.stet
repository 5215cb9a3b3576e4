// A run of whole lines from the demand file. Each is checked by itself, and then they're joined.
import ./block { Long }
import ./short_cells
import ./cells { Parser }
import ./peaks { Quarter, Row }
import ./rows
import ./layout { Layout }
import ./sweep { Sweep }
import ./tally { Tally }

pub const quarter_hour = 15m

// Numbers the quarter hours from 1970, so that a thread needn't know how many rows came before.
pub fn quarter_of(time: Moment) -> Quarter {
  Quarter(time.micros().floor_div(quarter_hour.micros()))
}

// Lines are counted from 1 at the start of the stretch.
pub data Opening { time: Moment, line: Size }
pub data Mistake { message: Text, line: Size }

pub data Stretch {
  lines: Size = 0,
  quarters: Size = 0,
  opening: Opening? = none,  // Its first quarter hour.
  mistake: Mistake? = none,  // The first one, after which nothing more is read.
}

// Joins on the stretch that comes next in the file. The result is what one pass over both would
// have found, down to which mistake is the first, so it can't matter where the file was cut.
pub fn Stretch.append(edit self, take next: Stretch) {
  if @mistake is not none { return }

  if next.opening is some(opening) {
    if not @is_due(opening.time) {
      @mistake = Mistake { message: out_of_step, line: @lines + opening.line }
      return
    }

    if @opening is none {
      @opening = Opening { time: opening.time, line: @lines + opening.line }
    }
  }

  @mistake = next.mistake.map(mistake => Mistake { ..mistake, line: @lines + mistake.line })
  @lines += next.lines
  @quarters += next.quarters
}

const out_of_step = "the time isn't 15 minutes after the previous row's"

// Says whether `time` can be the next quarter hour.
fn Stretch.is_due(self, time: Moment) -> Bool {
  opening = @opening else return true
  time == opening.time + quarter_hour * @quarters
}

// Counts the latest line as a quarter hour.
fn Stretch.add_quarter(edit self, time: Moment) {
  if @opening is none { @opening = Opening { time, line: @lines } }
  @quarters += 1
}

// Reads stretches in the file's order, and adds all their rows to one sweep.
pub type Builder {
  stretch: Stretch,
  sweep: Sweep,
  longs: List<Long> = [],

  // These two are for `add_line`, and have no room until it's first called.
  parser: Parser = Parser.new(0),
  watts: List<i32> = [],
}

pub spec fn Builder.is_exact_for(self, layout: Layout) -> Bool { @sweep.is_exact_for(layout) }

pub spec fn Builder.rows(self) -> [Row] { @sweep.rows() }

// How many quarter hours it has counted in the stretch that it's reading.
pub spec fn Builder.quarters(self) -> Size { @stretch.quarters }

// It has added one row for each quarter hour that it has counted since `before`, and lost none.
pub spec fn Builder.goes_on_from(self, before: Builder) -> Bool {
  before.rows().is_prefix_of(@rows())
    and @rows().size - before.rows().size == @quarters() - before.quarters()
}

pub fn Builder.new(layout: Layout) -> Builder {
  claim result.is_exact_for(layout) and result.rows() == [] and result.quarters() == 0

  Builder { stretch: Stretch {}, sweep: Sweep.new(layout) }
}

// Takes the line that `text` starts with, and returns its size, ending included. That's only if
// it's a faultless row that `short_cells` can read. Any other line is left for `add_line`.
pub fn Builder.add_short_row(edit self, layout: Layout, text: [u8]) -> Size? {
  proved require @is_exact_for(layout)
  claim @is_exact_for(layout) and @goes_on_from(old self)
  claim @rows().size == old @rows().size + Int(result is not none)

  comma = try text.first_items(short_cells.window_bytes).find(',')
  time = try rows.parse_time(text[..comma])
  edit row = @sweep.next_row()
  run = try short_cells.parse(text, comma + 1, edit row, edit @longs)
  rest = text[run.end..]
  after = try (rest.strip_prefix("\n") else rest.strip_prefix("\r\n"))
  is_faultless = run.cells == layout.homes.size
    and sweep.is_short_row_in_range(row[..run.cells], @longs)
    and @stretch.is_due(time)
  if not is_faultless { return none }

  @stretch.lines += 1
  @stretch.add_quarter(time)
  @sweep.add_in_place(layout, quarter_of(time), @longs)
  text.size - after.size
}

// Takes the next line, without its ending. After it returns false, end the stretch.
pub fn Builder.add_line(edit self, layout: Layout, line: [u8]) -> Bool {
  proved require @is_exact_for(layout)
  claim @is_exact_for(layout) and @goes_on_from(old self)

  // A line is summed unless it's blank, or is reported as a mistake.
  claim @rows().size == old @rows().size + Int(result and not line.is_empty())
  claim result or @stretch.mistake is not none

  @stretch.lines += 1
  if line.is_empty() { return true }

  if @watts.is_empty() {
    @parser = Parser.new(layout.homes.size)
    @watts.grow_to(layout.homes.size, 0)
  }

  time = rows.parse_row(line, edit @watts, edit @parser) catch e { return @stop(e.message) }
  if not sweep.is_in_range(@watts) {
    return @stop("the households' demand and export add up to more than 2 GW")
  }

  if not @stretch.is_due(time) { return @stop(out_of_step) }

  @stretch.add_quarter(time)
  @sweep.add(layout, quarter_of(time), @watts)
  true
}

fn Builder.stop(edit self, message: Str) -> Bool {
  @stretch.mistake = Mistake { message, line: @stretch.lines }
  false
}

// Returns the stretch that has been read, and starts another.
pub fn Builder.end_stretch(edit self) -> Stretch {
  claim @sweep == old @sweep and result.quarters == old @quarters() and @quarters() == 0

  replace(edit @stretch, Stretch {})
}

pub fn Builder.finish(take self, layout: Layout) -> Tally {
  proved require @is_exact_for(layout)
  claim result.is_exact_for(layout) and @rows().is_prefix_of(result.rows)
  claim every row in result.rows { @rows().has(row) }

  (take @sweep).finish(layout)
}
