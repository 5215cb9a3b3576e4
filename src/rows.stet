// Parses the lines of the demand file.
import csv
import time
import ./cells { Parser }
import ./hours { Slot }
import ./network { Network, max_watts }

// A mistake in one line. The caller knows which line that is.
pub data BadRow { message: Text }

// When a row's quarter hour starts. All but `time` go by the clock that it's written in.
pub data Start { time: Moment, slot: Slot, is_on_quarter: Bool, is_in_utc: Bool }

// Returns the position of the cable that feeds each household.
pub fn parse_header(line: [u8], network: Network) -> List<u32> {
  // With nothing for the CSV reader to undo, the names needn't be copied.
  if line.utf8() is some(text) and not text.has('"') and not text.has('\r') {
    return positions_of(text.split(',').list(), network)
  }

  cells = cells_of(line)
  positions_of(cells.map(cell => cell[..]), network)
}

fn positions_of(header: [Str], network: Network) -> List<u32> {
  if header.size < 2 or header[0] != "time" {
    fail BadRow { message: "the header must be `time`, and then each household's cable" }
  }

  header[1..].map(name => {
    network.position_of(name) else fail BadRow { message: "there's no cable \"{name}\"" }
  })
}

// Fills `watts` with each household's demand, and returns when the quarter hour starts.
pub fn parse_row(line: [u8], edit watts: [i32], edit parser: Parser) -> Start {
  parse_row_quickly(line, edit watts, edit parser) else parse_row_plainly(line, edit watts)
}

// Reads the usual rows, and returns none for any other.
fn parse_row_quickly(line: [u8], edit watts: [i32], edit parser: Parser) -> Start? {
  comma = try line.find(',')
  start = try parse_time(line[..comma])
  if parser.parse(line, comma + 1, edit watts) { start } else { none }
}

// Reads a row's first cell, with or without quotes.
pub fn parse_time(cell: [u8]) -> Start? {
  opened = cell.strip_prefix("\"") else return parse_start(cell)
  parse_start(try opened.strip_suffix("\""))
}

// All that comes between the minutes and the offset if the seconds are zero, as in `:00.000`.
const zero_seconds = ascii_set(":0.")

const seconds_per_day = 86_400

fn parse_start(text: [u8]) -> Start? {
  moment = try time.parse(text)

  // It's a valid time, so this is HH:MM:SS, then any fraction, and then an offset.
  clock = text["2026-01-31T".size..]
  (hour, minute) = (try clock[..2].parse_digits(10), try clock[3..5].parse_digits(10))
  written_seconds = hour * 3600 + minute * 60 + (try clock[6..8].parse_digits(10))

  // Skipping zeros stops at another digit or at the offset, which starts with a Z or a sign. This
  // goes by the text, since `moment` has lost any fraction of a microsecond.
  is_on_minute = not clock[clock.skip("HH:MM".size, zero_seconds)].is_digit()

  // `moment` is the written time less its offset, and an offset is under a day. So the two have the
  // same time of day just if the offset is zero, however it's spelled.
  is_in_utc = (moment.seconds() - written_seconds) % seconds_per_day == 0

  Start {
    time: moment,
    slot: Slot(hour * 4 + minute / 15),
    is_on_quarter: is_on_minute and minute % 15 == 0,
    is_in_utc,
  }
}

// Reads any row that CSV allows, and says what's wrong with any other.
fn parse_row_plainly(line: [u8], edit watts: [i32]) -> Start {
  cells = cells_of(line)
  if cells.size != watts.size + 1 {
    fail BadRow { message: "expected {watts.size + 1} cells, but found {cells.size}" }
  }

  start = parse_start(cells[0])
    else fail BadRow { message: "the time must look like 2026-01-31T18:15:00Z" }

  for household, cell in cells[1..] {
    watts[household] = parse_watts(cell) else fail BadRow {
      message: "column {household + 2} must be whole watts, from -{max_watts} to {max_watts}",
    }
  }

  start
}

fn parse_watts(cell: Str) -> i32? {
  watts = try cell.to_int()
  if -max_watts <= watts <= max_watts { i32(watts) } else { none }
}

fn cells_of(line: [u8]) -> List<Text> {
  text = line.utf8() else fail BadRow { message: "the text isn't UTF-8" }
  var reader = csv.reader_with_blank_lines(text, ',')
  _ = reader.next() catch e { fail BadRow { message: "{e.kind.message()}" } }
  reader.row
}
