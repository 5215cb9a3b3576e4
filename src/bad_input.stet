// The failure that the readers of all three files share.

// A mistake in an input file. The message has no file name, which the caller adds.
pub data BadInput { message: Text }

// CSV needs no line break at the end, but without one, a number that's cut short would look whole.
pub fn cut_short(last_line: Int) -> BadInput {
  BadInput {
    message: "there's no line break after line {last_line}, so the file may have been cut short; "
      + "if it's whole, add a line break at its end",
  }
}
