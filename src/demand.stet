// Reads the demand file on several threads, and keeps only each cable's peaks in each period.
import cores
import io
import parallel
import time
import ./bad_input { BadInput }
import ./flow
import ./hours { Division, Slots }
import ./layout { Layout }
import ./network { Network }
import ./peaks { Peaks, Period, Quarter, Row }
import ./rows
import ./short_cells
import ./stretch { Builder, Stretch, quarter_hour, quarter_of }
import ./sweep
import ./tally { Tally }
import ./window { Window }

pub data Demand {
  start: Moment,
  quarters: Size,
  homes: List<u32>,       // The position of each column's cable.
  slots: Slots,           // The times of day that its rows have.
  is_in_utc: Bool,        // Every row's offset is zero.
  periods: List<Period>,  // Just those that have rows. They count quarter hours from `start`.
}

// Returns when a quarter hour starts, in UTC.
pub fn Demand.time_text(self, quarter: Quarter) -> Text {
  "{time.Timestamp.of(@start + quarter_hour * quarter)}"
}

// The file is cut into `parts` of equal size, which `threads` read `buffer_bytes` at a time. None
// of those numbers changes the result.
pub data Cutting { parts: Size, threads: Size = 1, buffer_bytes: Size = 256 << 10 }
  where parts > 0 and threads > 0 and buffer_bytes > 0

// Each thread needs memory for a sweep of each period, so a day of many periods gets fewer threads.
const max_sweeps = 512

// Having many parts for each thread lets them all finish together.
const parts_per_thread = 64

pub fn Cutting.for_cores(core_count: Size, division: Division) -> Cutting {
  threads = min(core_count, max_sweeps / division.firsts.size)
  Cutting { parts: parts_per_thread * threads, threads }
}

// Each thread takes the next part when it's free, so it meets its own quarter hours in order.
type Dealer { dealt: Size = 0 }

fn Dealer.next(edit self) -> Size { replace(edit @dealt, @dealt + 1) }

locked port Parts = Dealer { next }

// What one thread found. Each stretch comes with its part's number, and each period has a tally.
data Share { stretches: List<(Size, Stretch)>, tallies: List<Tally> }

// The demand is a pipe, a folder or the like.
pub data NotRegularFile {}

pub fn read_file(path: Path, network: Network, division: Division, cutting: Cutting) -> Demand {
  // There's no answer from a file that changed while it was read.
  claim if succeeds { io.File.fail_if_changed returned _ }

  file = io.open(path)
  if file.stat().kind is not :file { fail NotRegularFile {} }

  file.fail_if_changed(() => {
    fail_if_cut_short(file)
    read_lines(file, network, division, cutting)
  })
}

// The lines are only counted if the file is refused.
fn fail_if_cut_short(file: io.File) {
  size = file.size()
  if size == 0 or file.read_exact(size - 1, 1) is some(['\n']) { return }

  var lines = 1
  file.read_with(chunk => { lines += chunk.count(byte => byte == '\n') })
  fail bad_input.cut_short(lines)
}

// Returns the position of each household's cable, and the offset of the line after the header.
fn read_header(file: io.File, network: Network) -> (List<u32>, Int) {
  var reader = file.reader()
  header = reader.read_line() else fail BadInput { message: "the file is empty" }
  homes = rows.parse_header(header, network) catch e {
    fail BadInput { message: "{e.message}, on line 1" }
  }

  (homes, reader.position())
}

fn read_lines(file: io.File, network: Network, division: Division, cutting: Cutting) -> Demand {
  // The answer is what `join` makes of a share from each thread, for this network.
  claim if succeeds {
    any join(layout, divided, shares) returned joined {
      joined == result
        and divided == division
        and layout.cables == network.cables
        and shares.size == cutting.threads
    }
  }

  (homes, body_start) = read_header(file, network)
  layout = Layout.new(network.cables, homes)
  size = file.size()
  with Parts = Dealer {} {
    threads = List.filled_by(cutting.threads, thread => thread)
    found = cores.map(threads, _ => read_share(file, body_start, size, layout, division, cutting))
    join(layout, division, found)
  }
}

spec fn quarters_in(stretches: [(Size, Stretch)]) -> Int {
  stretches.sum(((_, stretch)) => stretch.quarters)
}

// Reads parts of `from..to`, until none is left.
fn read_share(
  file: io.File,
  from: Int,
  to: Int,
  layout: Layout,
  division: Division,
  cutting: Cutting,
) -> Share {
  claim if succeeds {
    every tally in result.tallies { tally.is_exact_for(layout) }
  }

  // A row is summed for each quarter hour that's counted. Any others pad the last block.
  claim if succeeds {
    result.tallies.sum(tally => tally.rows.size) >= quarters_in(result.stretches)
  }

  part_bytes = max(to - from, 1).ceil_div(cutting.parts)
  var builder = Builder.new(layout, division), window = Window.new(cutting.buffer_bytes)
  var stretches = List<(Size, Stretch)>()
  loop {
    invariant builder.row_count() == quarters_in(stretches) and builder.quarters() == 0

    part = Parts.next()
    start = from + part * part_bytes
    if start >= to { return Share { stretches, tallies: builder.finish(layout) } }

    read_part(file, start, min(start + part_bytes, to), layout, edit window, edit builder)
    stretches.push((part, builder.end_stretch()))
  }
}

// The rows that the tallies summed, with their quarter hours counted from `first`.
spec fn rows_from(tallies: [Tally], first: Int) -> [Row] {
  sweep.rows_of(tallies).map(row => Row { ..row, quarter: row.quarter - first })
}

fn join(layout: Layout, division: Division, take shares: List<Share>) -> Demand {
  require every share in shares { share.tallies.size == division.firsts.size }
  proved require every share in shares {
    every tally in share.tallies { tally.is_exact_for(layout) }
  }

  // A period's peaks are those of every thread's rows for it, however the rows were shared out.
  claim if succeeds {
    every index, slot in division.firsts {
      summed = rows_from(shares.map(share => share.tallies[index]), quarter_of(result.start))
      summed.is_empty() or any period in result.periods {
        period.slot == slot and flow.are_peaks(period.peaks, layout.cables, layout.homes, summed)
      }
    }
  }

  // There are no others.
  claim if succeeds {
    every period in result.periods {
      any index, slot in division.firsts {
        summed = rows_from(shares.map(share => share.tallies[index]), quarter_of(result.start))
        period.slot == slot and flow.are_peaks(period.peaks, layout.cables, layout.homes, summed)
      }
    }
  }

  var whole = Stretch { lines: 1 }
  for (_, next) in shares.flat_map(share => share.stretches).sorted_by(((part, _)) => part) {
    whole.append(next)
  }

  if whole.mistake is some(mistake) {
    fail BadInput { message: "{mistake.message}, on line {mistake.line}" }
  }

  opening = whole.opening else fail BadInput { message: "there are no quarter hours" }
  first = quarter_of(opening.time)
  tallies = by_period(shares, division.firsts.size)
  joined = parallel.map(tallies, each => join_period(layout, each, first))
  var periods = List<Period>()
  for index, found in take joined {
    if take found is some(peaks) { periods.push(Period { slot: division.firsts[index], peaks }) }
  }

  Demand {
    start: opening.time,
    quarters: whole.quarters,
    homes: layout.homes,
    slots: whole.slots,
    is_in_utc: whole.is_in_utc,
    periods,
  }
}

// Returns every thread's tally for each period.
fn by_period(take shares: List<Share>, periods: Size) -> List<List<Tally>> {
  proved require every share in shares { share.tallies.size == periods }
  claim result.size == periods
  claim every period, tallies in result { tallies == shares.map(share => share.tallies[period]) }

  var grouped = List.filled(periods, List<Tally>())
  for share in take shares {
    for period, tally in take share.tallies { grouped[period].push(tally) }
  }

  grouped
}

// Returns none if the period has no rows.
fn join_period(layout: Layout, tallies: [Tally], first: Quarter) -> List<Peaks>? {
  proved require every tally in tallies { tally.is_exact_for(layout) }
  claim if result is some(found) {
    flow.are_peaks(found, layout.cables, layout.homes, rows_from(tallies, first))
  } else {
    rows_from(tallies, first).is_empty()
  }

  var peaks = sweep.peaks_of(layout, tallies)
  if not peaks.all(each => each.are_set()) { return none }

  for edit each in peaks { each.count_from(first) }
  peaks
}

// Adds each line that starts at an offset in `from..to`, up to the first mistake.
fn read_part(
  file: io.File,
  from: Int,
  to: Int,
  layout: Layout,
  edit window: Window,
  edit builder: Builder,
) {
  require from > 0
  proved require builder.is_exact_for(layout)
  claim builder.is_exact_for(layout) and builder.goes_on_from(old builder)

  // Starting a byte early means that whatever comes before the first LF is another part's.
  var at = from - 1 + window.line_size(file, from - 1, enough: to - from), expected: Size = 0
  while at < to {
    // A row is about as long as the last, so it's usually read with no search for its end.
    text = window.bytes_at(file, at, expected + short_cells.vector_bytes)
    size = builder.add_short_row(layout, text)
      else read_line(file, at, layout, edit window, edit builder)
      else return
    at += size
    expected = next_expected_size(expected, size)
  }
}

// Returns how many bytes to have ready for the next row. This only affects speed: with too few, the
// row is parsed twice, and with too many, the window has more bytes to move when it's refilled.
//
// Rows vary a little, so it allows about 3% more than the last. It also falls by no more than about
// 3% at a time, so that one short or blank line doesn't leave too few for the row after it.
fn next_expected_size(expected: Size, last_size: Size) -> Size {
  max(last_size + last_size / 32, expected - expected / 32)
}

// Adds the line at the offset `at`, and returns its size, or none if there's no more to read.
fn read_line(
  file: io.File,
  at: Int,
  layout: Layout,
  edit window: Window,
  edit builder: Builder,
) -> Size? {
  proved require builder.is_exact_for(layout)
  claim builder.is_exact_for(layout) and builder.goes_on_from(old builder)

  size = window.line_size(file, at)
  if size == 0 { return none }  // The file has shrunk.

  text = window.bytes_at(file, at, size + short_cells.vector_bytes)
  if builder.add_short_row(layout, text) is not none { return size }

  line = text[..size].strip_suffix("\n") else text[..size]
  if builder.add_line(layout, line.strip_suffix("\r") else line) { size } else { none }
}
