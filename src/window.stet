// A moving view of a file, for a reader that finds the ends of the lines as it parses them.
import io
import system

pub type Window {
  read_bytes: Size,  // About how much to read at a time.
  buffer: List<u8> = [],
  offset: Int = 0,  // Where the buffer's first byte is in the file.
  filled: Size = 0,
  is_last: Bool = false,  // Whether the buffer reaches the end of the file.
}

pub fn Window.new(read_bytes: Size) -> Window { Window { read_bytes } }

// Returns at least `wanted` bytes from the offset `at`, or all that the file has left.
pub fn Window.bytes_at(edit self, file: io.File, at: Int, wanted: Size) -> edit [u8]
    fails io.Error {
  require wanted > 0

  if not (@offset <= at <= @offset + @filled) { (@offset, @filled, @is_last) = (at, 0, false) }

  kept = @offset + @filled - at
  if kept < wanted and not @is_last {
    // With a multiple of what's wanted, little is left over to be moved next time.
    size = max(@read_bytes / wanted, 1) * wanted
    @buffer.copy_items(at - @offset, 0, kept)
    @buffer.grow_to(size, 0)
    (@offset, @filled) = (at, kept)
    @filled += file.read_at(at + kept, edit @buffer[kept..size])
    @is_last = @filled < size
  }

  @buffer[at - @offset..@filled]
}

// Returns the size of the line that starts at the offset `at`, with its LF if it has one. It may
// stop looking once the size is past `enough`.
pub fn Window.line_size(edit self, file: io.File, at: Int, enough: Int = system.no_limit) -> Size {
  var searched: Size = 0
  loop {
    text = @bytes_at(file, at, searched + searched / 2 + 1)
    if text.size == searched or searched > enough { return searched }
    if text[searched..].find('\n') is some(end) { return searched + end + 1 }
    searched = text.size
  }
}
