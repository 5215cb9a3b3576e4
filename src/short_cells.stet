// The fastest path for a row of demand, which suits rows whose readings mostly have up to four
// digits.
//
// It checks and converts a vector of 64 bytes at a time, in one pass. Each digit is first joined
// with the one before it, which makes a number from 0 to 99. A cell's hundreds and units are then
// two of those bytes, so packing the right ones together gives every cell's pair.
import masks
import cpu/simd
import cpu/simd512
import ./block { Long }

pub const vector_bytes = 64

// The most cells that can end in a vector. A row of numbers needs this much room to spare.
pub const vector_cells = 32

// Vectors overlap by a sign and four digits, so a short cell lies within the one that it ends in.
const overlap = 5
const seen_before: u64 = (1 << overlap) - 1

// Nine digits are always within the limit on watts.
const max_digits = 9

// By a byte's low half, where a comma and a minus sign come after the digits.
const tens: [u8; 64] = repeated([0, 10, 20, 30, 40, 50, 60, 70, 80, 90, 0, 0, 0, 0, 0, 0])
const pair_weights: [u8; 64] = repeated([100, 1])

fn repeated(pattern: [u8]) -> [u8; 64] {
  var bytes = [u8(0); 64]
  for k in 0..64 { bytes[k] = pattern[k % pattern.size] }
  bytes
}

// How many cells were read, and the offset of the byte after the last.
pub data Run { cells: Size, end: Size }

// Reads plain numbers with commas between them, from the offset `from`, which comes just after a
// comma. They go in `numbers`, but one that doesn't fit goes in `longs` and leaves a 0.
//
// It gives up unless a digit comes before the first byte that doesn't belong. It may also give up
// if that byte is within a vector of the end of `text`, or if many of the numbers are long.
pub simd fn parse(text: [u8], from: Size, edit numbers: [i16], edit longs: List<Long>) -> Run? {
  require from > overlap

  longs.clear()
  var at: Size = from - overlap, cells: Size = 0, mended = 0
  while at <= text.size - vector_bytes and cells <= numbers.size - vector_cells {
    digits = masks.bitmask_x64(k => is_digit(text[at + k]))
    commas = masks.bitmask_x64(k => text[at + k] == ',')
    signs = masks.bitmask_x64(k => text[at + k] == '-')
    var ends = commas & (digits <<% 1) & ~seen_before
    wrong = ~(digits | ends | (signs & (commas <<% 1)) | seen_before)
    fifths = fifth_digits(digits)
    if (wrong | fifths) == 0 {
      convert(text, at, digits, signs, ends, edit numbers[cells..cells + vector_cells])
    } else {
      stop = wrong & (0 -% wrong)
      if (stop & ~(digits <<% 1)) != 0 { return none }

      ends = (ends & (stop -% 1)) | stop
      convert(text, at, digits, signs, ends, edit numbers[cells..cells + vector_cells])
      var long_ends = ends & (fifths <<% 1)
      while long_ends != 0 {
        end = masks.first_set_bit(long_ends)
        column = cells + (ends & ((u64(1) << end) - 1)).count_ones()
        watts = try number_before(text, at + end)
        numbers[column] = i16.of(watts) else 0
        if numbers[column] != watts { longs.push(Long { column, watts }) }
        long_ends = masks.clear_first_set_bit(long_ends)
        mended += 1
      }

      if stop != 0 {
        return Run { cells: cells + ends.count_ones(), end: at + masks.first_set_bit(stop) }
      }

      // Past this share of long numbers, the parser in cells.stet is quicker.
      if mended > vector_cells + cells / 8 { return none }
    }

    cells += ends.count_ones()
    at += vector_bytes - overlap
  }

  none
}

// This takes one vector instruction fewer than the prelude's.
inline fn is_digit(byte: u8) -> Bool { byte -% '0' < 10 }

// Marks each digit that has four more just before it.
inline fn fifth_digits(digits: u64) -> u64 {
  seconds = digits & (digits <<% 1)
  fourths = seconds & (seconds <<% 2)
  fourths & (fourths <<% 1)
}

// Writes the number that comes before each bit of `ends`, and then zeros. A number with more than
// four digits comes out wrong.
inline fn convert(text: [u8], at: Size, digits: u64, signs: u64, ends: u64, edit numbers: [i16]) {
  require 1 <= at <= text.size - vector_bytes, numbers.size == vector_cells

  var before = [u8(0); 64], pairs = [u8(0); 64]
  for k in 0..64 { before[k] = text[at + k - 1] }
  carried = simd.shuffle_u8x64(tens, before)
  for k in 0..64 {
    pairs[k] = if is_digit(text[at + k]) { (text[at + k] -% '0') +% carried[k] } else { 0 }
  }

  // The carry from a sign runs through its number's digits, and clears them.
  negative = digits & ~(digits +% signs +% signs)
  for k in 0..64 {
    pairs[k] = if ((negative >> k) & 1) != 0 { 0 -% pairs[k] } else { pairs[k] }
  }

  // A lone digit's hundreds are the 0 just before it, since the byte before that is another cell's.
  units = ends >> 1
  hundreds = (ends >> 2) -% (((ends >> 2) & digits) >> 1)
  packed = simd512.compress_u8x64(pairs, hundreds | units)

  var signed = [i8(0); 64]
  for k in 0..64 { signed[k] = i8.wrap(packed[k]) }
  values = simd512.mul_add_pairs_u8x64(pair_weights, signed)
  for k in 0..vector_cells { numbers[k] = values[k] }
}

// Reads the number that ends at the offset `end`, a digit at a time.
inline fn number_before(text: [u8], end: Size) -> i32? {
  var size = 0, scale = 1
  for back in 1..=max_digits + 1 {
    byte = text[end - back]
    if not byte.is_digit() {
      return i32(if byte == '-' { -size } else { size })
    }

    size += Int(byte - '0') * scale
    scale *= 10
  }

  none
}
