// A run of whole lines from the demand file. Each is checked by itself, and then they're joined.
import ./block { Long }
import ./short_cells
import ./cells { Parser }
import ./hours { Division, Slots, slots_per_day }
import ./peaks { Quarter, Row }
import ./rows { Start }
import ./layout { Layout }
import ./sweep { Sweep }
import ./tally { Tally }

pub const quarter_hour = 15m

// Numbers the quarter hours from 1970, so that a thread needn't know how many rows came before.
pub fn quarter_of(time: Moment) -> Quarter {
  Quarter(time.micros().floor_div(quarter_hour.micros()))
}

// Lines are counted from 1 at the start of the stretch.
pub data Opening { time: Moment, line: Size }
pub data Mistake { message: Text, line: Size }

pub data Stretch {
  lines: Size = 0,
  quarters: Size = 0,
  opening: Opening? = none,               // Its first quarter hour.
  mistake: Mistake? = none,               // The first one, after which nothing more is read.
  slots: Slots = [false; slots_per_day],  // The times of day that its rows have.
  is_in_utc: Bool = true,                 // Every row's offset is zero.
}

// Joins on the stretch that comes next in the file. The result is what one pass over both would
// have found, down to which mistake is the first, so it can't matter where the file was cut.
pub fn Stretch.append(edit self, take next: Stretch) {
  if @mistake is not none { return }

  if next.opening is some(opening) {
    if not @is_due(opening.time) {
      @mistake = Mistake { message: out_of_step, line: @lines + opening.line }
      return
    }

    if @opening is none {
      @opening = Opening { time: opening.time, line: @lines + opening.line }
    }
  }

  @mistake = next.mistake.map(mistake => Mistake { ..mistake, line: @lines + mistake.line })
  @lines += next.lines
  @quarters += next.quarters
  @is_in_utc = @is_in_utc and next.is_in_utc
  for slot in 0..slots_per_day { @slots[slot] = @slots[slot] or next.slots[slot] }
}

const out_of_step = "the time isn't 15 minutes after the previous row's"

// Says whether `time` can be the next quarter hour.
fn Stretch.is_due(self, time: Moment) -> Bool {
  opening = @opening else return true
  time == opening.time + quarter_hour * @quarters
}

// Counts the latest line as a quarter hour.
fn Stretch.add_quarter(edit self, start: Start) {
  if @opening is none { @opening = Opening { time: start.time, line: @lines } }
  @quarters += 1
  @is_in_utc = @is_in_utc and start.is_in_utc
  @slots[start.slot] = true
}

// Reads stretches in the file's order, and adds each row to the sweep for its period of the day.
pub type Builder {
  stretch: Stretch,
  division: Division,
  sweeps: List<Sweep>,
  longs: List<Long> = [],

  // These two are for `add_line`, and have no room until it's first called.
  parser: Parser = Parser.new(0),
  watts: List<i32> = [],
}

pub spec fn Builder.is_exact_for(self, layout: Layout) -> Bool {
  every each in @sweeps { each.is_exact_for(layout) }
}

pub spec fn Builder.periods(self) -> Int { @sweeps.size }

pub spec fn Builder.rows(self, period: Int) -> [Row] {
  if @sweeps.get(period) is some(found) { found.rows() } else { [] }
}

pub spec fn Builder.row_count(self) -> Int { @sweeps.sum(each => each.rows().size) }

// How many quarter hours it has counted in the stretch that it's reading.
pub spec fn Builder.quarters(self) -> Size { @stretch.quarters }

// It has added one row for each quarter hour that it has counted since `before`, and lost none.
pub spec fn Builder.goes_on_from(self, before: Builder) -> Bool {
  @periods() == before.periods()
    and (every period in 0..@periods() { before.rows(period).is_prefix_of(@rows(period)) })
    and @row_count() - before.row_count() == @quarters() - before.quarters()
}

pub fn Builder.new(layout: Layout, division: Division) -> Builder {
  claim result.is_exact_for(layout) and result.row_count() == 0 and result.quarters() == 0

  Builder { stretch: Stretch {}, division, sweeps: division.firsts.map(_ => Sweep.new(layout)) }
}

// A row that's off the quarter hour could lie partly inside a site's hours.
fn Builder.can_place(self, start: Start) -> Bool {
  start.is_on_quarter or not @division.has_given_hours
}

// Takes the line that `text` starts with, and returns its size, ending included. That's only if
// it's a faultless row that `short_cells` can read. Any other line is left for `add_line`.
pub fn Builder.add_short_row(edit self, layout: Layout, text: [u8]) -> Size? {
  proved require @is_exact_for(layout)
  claim @is_exact_for(layout) and @goes_on_from(old self)
  claim @row_count() == old @row_count() + Int(result is not none)

  comma = try text.first_items(short_cells.vector_bytes).find(',')
  start = try rows.parse_time(text[..comma])
  period = @division.period_of(start.slot)
  edit row = @sweeps[period].next_row()
  run = try short_cells.parse(text, comma + 1, edit row, edit @longs)
  rest = text[run.end..]
  after = try (rest.strip_prefix("\n") else rest.strip_prefix("\r\n"))
  is_faultless = run.cells == layout.homes.size
    and sweep.is_short_row_in_range(row[..run.cells], @longs)
    and @can_place(start)
    and @stretch.is_due(start.time)
  if not is_faultless { return none }

  @stretch.lines += 1
  @stretch.add_quarter(start)
  @sweeps[period].add_in_place(layout, quarter_of(start.time), @longs)
  text.size - after.size
}

// Takes the next line, without its ending. After it returns false, end the stretch.
pub fn Builder.add_line(edit self, layout: Layout, line: [u8]) -> Bool {
  proved require @is_exact_for(layout)
  claim @is_exact_for(layout) and @goes_on_from(old self)

  // A line is summed unless it's blank, or is reported as a mistake.
  claim @row_count() == old @row_count() + Int(result and not line.is_empty())
  claim result or @stretch.mistake is not none

  @stretch.lines += 1
  if line.is_empty() { return true }

  if @watts.is_empty() {
    @parser = Parser.new(layout.homes.size)
    @watts.grow_to(layout.homes.size, 0)
  }

  start = rows.parse_row(line, edit @watts, edit @parser) catch e { return @stop(e.message) }
  if not sweep.is_in_range(@watts) {
    return @stop("the households' demand and export add up to more than 2 GW")
  }

  if not @can_place(start) {
    return @stop("hours are given, so the time must be on a quarter hour")
  }

  if not @stretch.is_due(start.time) { return @stop(out_of_step) }

  @stretch.add_quarter(start)
  @sweeps[@division.period_of(start.slot)].add(layout, quarter_of(start.time), @watts)
  true
}

fn Builder.stop(edit self, message: Str) -> Bool {
  @stretch.mistake = Mistake { message, line: @stretch.lines }
  false
}

// Returns the stretch that has been read, and starts another.
pub fn Builder.end_stretch(edit self) -> Stretch {
  claim @sweeps == old @sweeps and result.quarters == old @quarters() and @quarters() == 0

  replace(edit @stretch, Stretch {})
}

// Returns a tally for each period.
pub fn Builder.finish(take self, layout: Layout) -> List<Tally> {
  proved require @is_exact_for(layout)
  claim result.size == @periods() and result.sum(tally => tally.rows.size) >= @row_count()
  claim every period, tally in result {
    tally.is_exact_for(layout)
      and @rows(period).is_prefix_of(tally.rows)
      and every row in tally.rows { @rows(period).has(row) }
  }

  var tallies = List<Tally>()
  for each in take @sweeps { tallies.push(each.finish(layout)) }
  tallies
}
