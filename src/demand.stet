// Reads the demand file on several threads, and keeps only each cable's peaks.
import cores
import io
import ./network { Network }
import ./peaks { Peaks }
import ./rows
import ./stretch { Builder, Stretch, quarter_hour }
import ./sweep { Layout }
import ./tables { BadInput }

// `peaks` is in the tour's order.
pub data Demand { start: Moment, quarters: Size, peaks: List<Peaks> }

pub fn Demand.time_of(self, quarter: Size) -> Moment { @start + quarter_hour * quarter }

// The file is cut into `parts` of equal size, and each is read `buffer_bytes` at a time. Neither
// number changes the result.
pub data Cutting { parts: Size, buffer_bytes: Size = 256 << 10 }
  where parts > 0 and buffer_bytes > 0

pub fn read_file(path: Path, network: Network, cutting: Cutting) -> Demand {
  file = io.open(path)
  if file.stat().kind is not :file {
    fail BadInput {
      message: "the demand must be a regular file, so that threads can read it in parts",
    }
  }

  whole = file.fail_if_changed(() => read_stretches(file, network, cutting))
  if whole.mistake is some(mistake) {
    fail BadInput { message: "{mistake.message}, on line {mistake.line}" }
  }

  opening = whole.opening else fail BadInput { message: "there are no quarter hours" }
  Demand { start: opening.time, quarters: whole.quarters, peaks: whole.peaks }
}

fn read_stretches(file: io.File, network: Network, cutting: Cutting) -> Stretch {
  var reader = file.reader()
  header = reader.read_line() else fail BadInput { message: "the file is empty" }
  homes = rows.parse_header(header, network) catch e {
    fail BadInput { message: "{e.message}, on line 1" }
  }

  layout = Layout { cables: network.cables, homes }
  body_start = reader.position()
  size = file.size()
  part_bytes = max(size - body_start, 1).ceil_div(cutting.parts)
  starts = List
    .filled_by(cutting.parts, part => body_start + part * part_bytes)
    .filter(start => start < size)

  cores.fold(
    starts,
    :in_order,
    Stretch { lines: 1 },
    start => {
      var builder = Builder.new(layout)
      each_line_starting_in(file, start, start + part_bytes, cutting.buffer_bytes, line => {
        builder.add_line(layout, line)
      })

      builder.finish(layout)
    },
    (edit whole, take next) => whole.append(next),
  )
}

// Passes on each line that starts at an offset in `from..to`, until `handle` returns false.
fn each_line_starting_in(
  file: io.File,
  from: Int,
  to: Int,
  buffer_bytes: Size,
  handle: fn([u8]) -> Bool,
) {
  require from > 0, buffer_bytes > 0

  // Starting a byte early means that whatever comes before the first LF is another part's.
  var offset = from - 1, buffer = List.filled(buffer_bytes, u8(0)), kept = 0
  loop {
    filled = kept + file.read_at(offset + kept, edit buffer[kept..])
    is_last = filled < buffer.size
    var at = 0
    while at < filled {
      if offset + at >= to { return }
      end = at + buffer[at..filled].find_or_end('\n')
      if end == filled and not is_last { break }

      line = buffer[at..end]
      if offset + at >= from and not handle(line.strip_suffix("\r") else line) { return }
      at = end + 1
    }

    if is_last { return }

    // Keep the unfinished line, and leave at least as much room again for the next read.
    kept = filled - at
    buffer.copy_items(at, 0, kept)
    buffer.grow_to(2 * kept, 0)
    offset += at
  }
}
