// Parses the lines of the demand file.
import csv
import time
import ./cells { Parser }
import ./network { Network, max_watts }

// A mistake in one line. The caller knows which line that is.
pub data BadRow { message: Text }

// Returns the position of the cable that feeds each household.
pub fn parse_header(line: [u8], network: Network) -> List<u32> {
  // With nothing for the CSV reader to undo, the names needn't be copied.
  if line.utf8() is some(text) and not text.has('"') and not text.has('\r') {
    return positions_of(text.split(',').list(), network)
  }

  cells = cells_of(line)
  positions_of(cells.map(cell => cell[..]), network)
}

fn positions_of(header: [Str], network: Network) -> List<u32> {
  if header.size < 2 or header[0] != "time" {
    fail BadRow { message: "the header must be `time`, and then each household's cable" }
  }

  header[1..].map(name => {
    network.position_of(name) else fail BadRow { message: "there's no cable \"{name}\"" }
  })
}

// Fills `watts` with each household's demand, and returns when the quarter hour starts.
pub fn parse_row(line: [u8], edit watts: [i32], edit parser: Parser) -> Moment {
  parse_row_quickly(line, edit watts, edit parser) else parse_row_plainly(line, edit watts)
}

// Reads the usual rows, and returns none for any other.
fn parse_row_quickly(line: [u8], edit watts: [i32], edit parser: Parser) -> Moment? {
  comma = try line.find(',')
  start = try parse_time(line[..comma])
  if parser.parse(line, comma + 1, edit watts) { start } else { none }
}

// Reads a row's first cell, with or without quotes.
pub fn parse_time(cell: [u8]) -> Moment? {
  opened = cell.strip_prefix("\"") else return time.parse(cell)
  time.parse(try opened.strip_suffix("\""))
}

// Reads any row that CSV allows, and says what's wrong with any other.
fn parse_row_plainly(line: [u8], edit watts: [i32]) -> Moment {
  cells = cells_of(line)
  if cells.size != watts.size + 1 {
    fail BadRow { message: "expected {watts.size + 1} cells, but found {cells.size}" }
  }

  start = time.parse(cells[0])
    else fail BadRow { message: "the time must look like 2026-01-31T18:15:00Z" }

  for household, cell in cells[1..] {
    watts[household] = parse_watts(cell) else fail BadRow {
      message: "column {household + 2} must be whole watts, from -{max_watts} to {max_watts}",
    }
  }

  start
}

fn parse_watts(cell: Str) -> i32? {
  watts = try cell.to_int()
  if -max_watts <= watts <= max_watts { i32(watts) } else { none }
}

fn cells_of(line: [u8]) -> List<Text> {
  text = line.utf8() else fail BadRow { message: "the text isn't UTF-8" }
  var reader = csv.reader_with_blank_lines(text, ',')
  _ = reader.next() catch e { fail BadRow { message: "{e.kind.message()}" } }
  reader.row
}
