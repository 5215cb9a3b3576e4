// The plain way to find a peak. Quarter hours are noted in order, so a tie goes to the earlier one.
fn Peak.note(edit self, value: Int, quarter: Quarter) {
  if value > @value { self = Peak { value, quarter } }
}

test "a peak is the same however its quarter hours are shared out" (values: List<(i8, Bool)>) {
  var whole = Peak {}, mine = Peak {}, yours = Peak {}
  for quarter, (number, is_mine) in values {
    value = number % 3
    whole.note(value, i32(quarter))
    edit share = if is_mine { mine } else { yours }
    share.note(value, i32(quarter))
  }

  mine.include(yours)
  expect mine == whole
}
