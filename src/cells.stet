// The fast path for a row of demand whose numbers are long, or all in quotes.
//
// It takes only plain numbers of up to seven digits, and leaves anything else to the CSV reader.
// One pass checks the syntax. A second finds the commas, 64 bytes at a time, and saves the eight
// bytes that end each number in a word. A third turns those words into numbers, many at once.
import masks
import cpu/simd512

const block_bytes = 64

// A word's bytes are all the same if it's a multiple of this.
const each_byte: u64 = 0x0101_0101_0101_0101

pub type Parser { words: List<u64> }

pub fn Parser.new(count: Size) -> Parser {
  // A row with too many cells is only noticed at the end of a block.
  Parser { words: List.filled(count + block_bytes, u64(0)) }
}

// Reads the cells of `line` from the offset `from`, which comes just after a comma. Returns true if
// they're plain numbers, one for each item of `numbers`, and all or none are in quotes. Otherwise
// `numbers` may hold anything.
pub fn Parser.parse(edit self, line: [u8], from: Size, edit numbers: [i32]) -> Bool {
  require 8 <= from <= line.size, @words.size == numbers.size + block_bytes

  cells = line[from - 1..]
  is_quoted = line.ends_with("\"")
  is_well_formed = if is_quoted { are_quoted_numbers(cells) } else { are_bare_numbers(cells) }
  is_well_formed
    and collect_words(line, from, is_quoted, edit @words) == numbers.size
    and convert_words(@words[..numbers.size], edit numbers)
}

// Says whether `text`, which starts with a comma, has nothing but commas that are each followed by
// digits, or by a minus sign and digits.
simd fn are_bare_numbers(text: [u8]) -> Bool {
  require text.size > 0

  var wrong: u8 = 0
  for at in 1..text.size {
    (before, byte) = (text[at - 1], text[at])
    is_allowed =
      byte.is_digit() | ((byte == ',') & before.is_digit()) | ((byte == '-') & (before == ','))
    wrong |= if is_allowed { 0 } else { 1 }
  }

  wrong == 0 and text[text.size - 1].is_digit()
}

// The same, with each number in quotes.
simd fn are_quoted_numbers(text: [u8]) -> Bool {
  var wrong: u8 = 0
  for at in 2..text.size {
    (earlier, before, byte) = (text[at - 2], text[at - 1], text[at])
    has_opened = (before == '"') & (earlier == ',')
    has_closed = (before == '"') & earlier.is_digit()
    is_allowed = (byte.is_digit() & (has_opened | (before == '-') | before.is_digit()))
      | ((byte == '-') & has_opened)
      | ((byte == '"') & ((before == ',') | before.is_digit()))
      | ((byte == ',') & has_closed)
    wrong |= if is_allowed { 0 } else { 1 }
  }

  wrong == 0 and text.starts_with(`,"`) and text.ends_with(`"`) and not text.ends_with(`,"`)
}

// Saves the eight bytes that end each number, with the last one lowest, and returns how many cells
// there are. Returns none if there may not be room for them.
simd fn collect_words(line: [u8], from: Size, is_quoted: Bool, edit words: [u64]) -> Size? {
  require 8 <= from <= line.size

  back = 8 + Int(is_quoted)  // From the end of a cell to the start of its word.
  var at: Size = from, count: Size = 0
  loop {
    if count + block_bytes > words.size { return none }
    if at + block_bytes > line.size { break }

    var commas = masks.bitmask_x64(k => line[at + k] == ',')
    while commas != 0 {
      words[count] = line.load_be64(at + masks.first_set_bit(commas) - back)
      count += 1
      commas = masks.clear_first_set_bit(commas)
    }

    at += block_bytes
  }

  for end in at..=line.size {
    if end == line.size or line[end] == ',' {
      words[count] = line.load_be64(end - back)
      count += 1
    }
  }

  count
}

// Returns false if a number has too many digits for its word.
simd fn convert_words(words: [u64], edit numbers: [i32]) -> Bool {
  require words.size == numbers.size

  simd512.enable()
  var all_masks: u64 = 0
  for index, word in words {
    // Digits have the bit for 16, which a comma, a quote and a minus sign lack. Of those three,
    // only the sign has bit 0.
    others = ~word & (each_byte * 16)
    stop = (others & (0 -% others)) >> 4  // Bit 0 of the byte before the digits, if there is one.
    digit_mask = stop -% 1
    all_masks |= digit_mask

    digits = word & digit_mask
    size = i32(four_digits(u32(digits >> 32)) * 10_000 + four_digits(u32.wrap(digits)))
    numbers[index] = if (word & stop) == 0 { size } else { -size }
  }

  all_masks != u64.max_value()
}

// Returns the number whose decimal digits are the low halves of the bytes of `digits`.
inline fn four_digits(digits: u32) -> u32 {
  pairs = ((digits >> 8) & 0x000f_000f) * 10 + (digits & 0x000f_000f)
  (pairs >> 16) * 100 + (pairs & 0xff)
}
