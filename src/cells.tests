import random

// Eight bytes come first, and the digits among them mustn't be read as part of a number.
fn parsed(cells: [u8], count: Size) -> List<i32>? {
  var parser = Parser.new(count), numbers = List.filled(count, i32(0))
  if parser.parse(concat(["1234567,", cells]), 8, edit numbers) { numbers } else { none }
}

// What the fast path should take, a cell at a time.
fn plainly_parsed(cells: [u8], count: Size) -> List<i32>? {
  var numbers = List<i32>()
  quote = if cells.starts_with(`"`) { `"` } else { "" }
  for written in cells.split(',') {
    cell = try (try written.strip_prefix(quote)).strip_suffix(quote)
    digits = cell.strip_prefix("-") else cell
    if digits.size > 7 or not digits.all(byte => byte.is_digit()) { return none }
    numbers.push(i32(try cell.to_int()))
  }

  if numbers.size == count { numbers } else { none }
}

test "numbers of every length and sign are read, in rows of many blocks" (seed: u32) {
  var rng = random.new(seed), numbers = List<i32>()
  for _ in 0..1 + rng.below(150) {
    size = rng.below(Int(10).pow(1 + rng.below(7)))
    numbers.push(i32(if rng.below(3) == 0 { -size } else { size }))
  }

  text = numbers.map(number => "{number}").join(",")
  expect parsed(text, numbers.size) == numbers
  expect parsed(text, numbers.size - 1) is none
  expect parsed(text, numbers.size + 1) is none
}

test "every short row agrees with the plain parser" {
  for length in 0..=5 {
    for code in 0..Int(4).pow(length) {
      text = List.filled_by(length, place => "07,-".bytes[(code >> (2 * place)) & 3])
      for count in 1..=3 { expect parsed(text, count) == plainly_parsed(text, count) }
    }
  }
}

test "any byte in any place agrees with the plain parser" (place: u8, byte: u8) {
  var text = "12,-345,0,9999999,-1234567,".repeat(5).trim_suffix(",").bytes.map(each => each)
  text[Int(place) % text.size] = byte
  expect parsed(text, 25) == plainly_parsed(text, 25)
}

test "every short piece of a quoted row agrees with the plain parser" {
  (before, after) = each(("", ""), (`"1",`, ""), ("", `,"1"`), (`"1`, `1"`))
  for length in 0..=5 {
    for code in 0..Int(4).pow(length) {
      piece = List.filled_by(length, place => `"7,-`.bytes[(code >> (2 * place)) & 3])
      text = concat([before, piece, after])
      for count in 1..=3 { expect parsed(text, count) == plainly_parsed(text, count) }
    }
  }
}

test "any byte in any place of a quoted row agrees with the plain parser" (place: u8, byte: u8) {
  var text = concat([`"12","-345","0","9999999","-1234567",`.repeat(5).trim_suffix(",")])
  text[Int(place) % text.size] = byte
  expect parsed(text, 25) == plainly_parsed(text, 25)
}

test "a number of eight digits is left to the CSV reader" {
  expect parsed(each("10000000", "-10000000", "00000001", "123456789", `"10000000"`), 1) is none
}

test "a row with far too many cells is refused" {
  expect parsed("1,".repeat(each(31, 32, 33, 500)) + "1", 1) is none
}
