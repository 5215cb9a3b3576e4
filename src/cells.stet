// The fast path for a row of demand, where nearly all of a run's time goes.
//
// It takes only plain numbers of up to seven digits, and leaves anything else to the CSV reader.
// One pass checks the syntax. A second finds the commas, 64 bytes at a time, and saves the eight
// bytes before each in a word. A third turns those words into numbers, many at once.
import masks
import cpu/simd512

const block_bytes = 64

// A word's bytes are all the same if it's a multiple of this.
const each_byte: u64 = 0x0101_0101_0101_0101

pub type Parser { words: List<u64> }

pub fn Parser.new(count: Size) -> Parser {
  // A row with too many cells is only noticed at the end of a block.
  Parser { words: List.filled(count + block_bytes, u64(0)) }
}

// Reads the cells of `line` from the offset `from`, which comes just after a comma. Returns true if
// they're plain numbers, one for each item of `numbers`. Otherwise `numbers` may hold anything.
pub fn Parser.parse(edit self, line: [u8], from: Size, edit numbers: [i32]) -> Bool {
  require 8 <= from <= line.size, @words.size == numbers.size + block_bytes

  is_well_formed(line[from - 1..])
    and collect_words(line, from, edit @words) == numbers.size
    and convert_words(@words[..numbers.size], edit numbers)
}

// Says whether `text`, which starts with a comma, has nothing but commas that are each followed by
// digits, or by a minus sign and digits.
simd fn is_well_formed(text: [u8]) -> Bool {
  require text.size > 0

  var wrong: u8 = 0
  for at in 1..text.size {
    (before, byte) = (text[at - 1], text[at])
    is_allowed =
      byte.is_digit() | ((byte == ',') & before.is_digit()) | ((byte == '-') & (before == ','))
    wrong |= if is_allowed { 0 } else { 1 }
  }

  wrong == 0 and text[text.size - 1].is_digit()
}

// Saves the eight bytes that end each cell, with the last one lowest, and returns the number of
// cells. Returns none if there may not be room for them.
simd fn collect_words(line: [u8], from: Size, edit words: [u64]) -> Size? {
  require 8 <= from <= line.size

  var at: Size = from, count: Size = 0
  loop {
    if count + block_bytes > words.size { return none }
    if at + block_bytes > line.size { break }

    var commas = masks.bitmask_x64(k => line[at + k] == ',')
    while commas != 0 {
      words[count] = line.load_be64(at + masks.first_set_bit(commas) - 8)
      count += 1
      commas = masks.clear_first_set_bit(commas)
    }

    at += block_bytes
  }

  for end in at..=line.size {
    if end == line.size or line[end] == ',' {
      words[count] = line.load_be64(end - 8)
      count += 1
    }
  }

  count
}

// Returns false if a number has too many digits for its word.
simd fn convert_words(words: [u64], edit numbers: [i32]) -> Bool {
  require words.size == numbers.size

  simd512.enable()
  var all_masks: u64 = 0
  for index, word in words {
    // Digits have the bit for 16, which a comma and a minus sign lack. Those two differ in bit 0.
    others = ~word & (each_byte * 16)
    stop = (others & (0 -% others)) >> 4  // Bit 0 of the byte before the digits, if there is one.
    digit_mask = stop -% 1
    all_masks |= digit_mask

    digits = word & digit_mask
    size = i32(four_digits(u32(digits >> 32)) * 10_000 + four_digits(u32.wrap(digits)))
    numbers[index] = if (word & stop) == 0 { size } else { -size }
  }

  all_masks != u64.max_value()
}

// Returns the number whose decimal digits are the low halves of the bytes of `digits`.
inline fn four_digits(digits: u32) -> u32 {
  pairs = ((digits >> 8) & 0x000f_000f) * 10 + (digits & 0x000f_000f)
  (pairs >> 16) * 100 + (pairs & 0xff)
}
