import random
import ./model { network_of }
import ./network { Listing }

fn watts_of(line: [u8], households: Size) -> List<i32> {
  var watts = List.filled(households, i32(0)), parser = Parser.new(households)
  _ = parse_row(line, edit watts, edit parser)
  watts
}

fn error_of(line: [u8], households: Size) -> Text {
  _ = watts_of(line, households) catch e { return e.message }
  "no error"
}

const noon = "2026-06-01T12:00:00Z"

test "a header names each household's cable" {
  network = network_of([
    Listing { name: "main", parent: none, limit: 1, resistance: 1 },
    Listing { name: "elm, north", parent: "main", limit: 1, resistance: 1 },
  ])

  expect parse_header(`time,"elm, north",main,"elm, north"`, network) == [1, 0, 1]
  expect parse_header("time,main,main", network) == [0, 0]
  expect parse_header("time,oak", network) fails BadRow { message: `there's no cable "oak"` }
  expect parse_header(each("", "time", "main,main"), network) fails BadRow { .. }
}

test "a row has whole watts, which may be negative or quoted" {
  expect watts_of("{noon},0,-250,\"7\",2000000000", 4) == [0, -250, 7, max_watts]
}

// Programs that write CSV quote nothing, or only text, or every cell.
test "a row is read quickly however its writer quotes it" (seed: u32) {
  var rng = random.new(seed), written = List<i32>()
  for _ in 0..1 + rng.below(100) {
    size = rng.below(Int(10).pow(1 + rng.below(7)))
    written.push(i32(if rng.below(3) == 0 { -size } else { size }))
  }

  for (text_quote, number_quote) in [("", ""), ("\"", ""), ("\"", "\"")] {
    numbers = written.map(watts => "{number_quote}{watts}{number_quote}").join(",")
    line = "{text_quote}{noon}{text_quote},{numbers}"
    var watts = List.filled(written.size, i32(0)), parser = Parser.new(written.size)
    expect parse_row_quickly(line, edit watts, edit parser)?.time == time.parse(noon)
    expect watts == written
  }
}

test "a cell that isn't whole watts is never guessed at" {
  cell = each("", "-", "1.5", " 1", "1 ", "1e3", "--1", "1-", "NaN", "2000000001", "-2000000001")
  expect error_of("{noon},1,{cell},1", 3)
    == "column 3 must be whole watts, from -2000000000 to 2000000000"
}

test "other mistakes in a row" {
  expect error_of("{noon},1", 2) == "expected 3 cells, but found 2"
  expect error_of("{noon},1,2,", 2) == "expected 3 cells, but found 4"
  expect error_of("noon,1", 1) == "the time must look like 2026-01-31T18:15:00Z"
  expect error_of("{noon},\"1", 1) == "a quote isn't closed"
  expect error_of("\"{noon},1", 1) == "a quote isn't closed"
  expect error_of("\"{noon},1\"", 1) == "expected 2 cells, but found 1"
  expect watts_of("{noon}\",1", 1) fails BadRow { .. }
  expect error_of([255], 1) == "the text isn't UTF-8"
}

test "a row's time of day is the one that's written, whatever its offset" {
  offset = each("Z", "z", "+01:00", "-0930", "+01", "+00:07", ".000Z")
  expect parse_time("2026-06-01T23:45:00{offset}") is some(start)
    and start.slot == 95
    and start.is_on_quarter
}

test "a time is off the quarter hour by any amount, even a leap second" {
  clock = each("10:07:00+00:07", "10:00:01Z", "10:00:10Z", "10:00:00.0000000000001Z", "23:59:60Z")
  expect parse_time("2016-12-31T{clock}")?.is_on_quarter == false
}

test "a time is in UTC just if the time library finds no offset in it" {
  clock = each("00:00:00", "10:15:01", "10:15:00.000", "10:15:00.1234567890")
  offset = each("Z", "z", "+00:00", "-00:00", "+0000", "-00", "+00:01", "-0010", "+01", "-10:00")
  text = "2026-06-01{each("T", " ")}{clock}{offset}"
  expect parse_time(text)?.is_in_utc == (time.Timestamp.parse_zoned(text).1 == 0)
}

test "a leap second, or a fraction of a second before 1970, isn't taken for an offset" {
  expect parse_time(each("2016-12-31T23:59:60.5Z", "1969-12-31T23:45:00.9999999Z"))?.is_in_utc
    == true
  expect parse_time("2016-12-31T23:58:60-00:01")?.is_in_utc == false
}
