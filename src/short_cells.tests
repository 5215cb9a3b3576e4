import random

// Reads a whole line. The digits and signs before and after it mustn't be taken as part of it.
fn parsed(cells: [u8], room: Size = 200) -> List<i32>? {
  var numbers = List.filled(room + vector_cells, i16(7)), longs = List<Long>()
  text = concat(["12-4567,", cells, "\n", "-123456,".repeat(8)])
  run = try parse(text, 8, edit numbers, edit longs)
  if run.end != 8 + cells.size { return none }

  var watts = numbers[..run.cells].map(number => i32(number))
  for long in longs { watts[long.column] += long.watts }
  watts
}

fn plainly_parsed(cells: [u8]) -> List<i32>? {
  var numbers = List<i32>()
  for cell in cells.split(',') {
    digits = cell.strip_prefix("-") else cell
    if digits.size > 9 or not digits.all(byte => byte.is_digit()) { return none }
    numbers.push(i32(try cell.to_int()))
  }

  numbers
}

test "short numbers are read, along with a few long ones, in rows of many vectors" (seed: u32) {
  var rng = random.new(seed), numbers = List<i32>()
  longest = 1 + rng.below(4)
  for index in 0..1 + rng.below(150) {
    size = rng.below(Int(10).pow(1 + rng.below(if index % 8 == 0 { 9 } else { longest })))
    numbers.push(i32(if rng.below(3) == 0 { -size } else { size }))
  }

  expect parsed(numbers.map(number => "{number}").join(",")) == numbers
}

test "every short row agrees with the plain parser" {
  for length in 0..=5 {
    for code in 0..Int(4).pow(length) {
      text = List.filled_by(length, place => "07,-".bytes[(code >> (2 * place)) & 3])
      expect parsed(text) == plainly_parsed(text)
    }
  }
}

test "a cell agrees with the plain parser wherever it falls across two vectors" {
  cells = "5,-5,98,-987,9876,-9876,00012,32767,32768,-32768,-32769,-999999999,1000000000,,-,1-2,--1"
  for cell in cells.split(',') {
    for offset in 46..66 {
      for rest in ["", ",3"] {
        text = "{"1".repeat(offset % 2)}{"2,".repeat(offset / 2)}{cell}{rest}"
        expect parsed(text) == plainly_parsed(text)
      }
    }
  }
}

test "any byte in any place agrees with the plain parser" (place: u8, byte: u8) {
  var text = "12,-345,0,9999,-1234,40000,".repeat(5).trim_suffix(",").bytes.map(each => each)
  text[Int(place) % text.size] = byte
  expect parsed(text) == plainly_parsed(text)
}

test "a row with far too many cells is refused" {
  expect parsed("1,".repeat(each(31, 32, 33, 500)) + "1", room: 1) is none
}

test "a row of long numbers is left to the other parser" {
  expect parsed("12345,".repeat(100) + "1") is none
}
