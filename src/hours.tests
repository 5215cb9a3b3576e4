fn parsed(text: Str) -> Hours { Hours.parse(text) else panic("they're well formed") }

fn slots_of(text: Str) -> List<Int> {
  hours = parsed(text)
  List.filled_by(slots_per_day, slot => slot).filter(slot => hours.has(slot))
}

test "a range includes its start but not its end, and may cross midnight" {
  expect slots_of("01:00-01:45") == [4, 5, 6]
  expect slots_of("23:30-00:15") == [0, 94, 95]
  expect slots_of(each("23:45-24:00", "23:45-00:00")) == [95]
  expect slots_of("00:15-00:00").size == 95
}

test "ranges may overlap and come in any order, and are kept as written" {
  text = "10:15-10:45 00:00-00:15 10:00-10:30"
  expect slots_of(text) == [0, 40, 41, 42] and parsed(text).as_written() == text
}

test "no ranges are all day, but don't count as given" {
  expect slots_of(each("", "00:00-24:00")).size == slots_per_day
  expect parsed("00:00-24:00").are_given() and not parsed("").are_given()
}

test "a time that isn't HH:MM on a quarter hour is refused" {
  clock = each("", "1:00", "001:00", "+1:00", "01:0", "01:10", "01:60", "0100", "01:00:00", "24:15")
  expect Hours.parse("{clock}-06:00") is none and Hours.parse("06:00-{clock}") is none
}

test "anything but whole ranges with one space between them is refused" {
  expect Hours.parse(each("06:00-06:00", "00:00-00:00", "24:00-06:00", "24:00-24:00")) is none
  expect Hours.parse(each(" ", "06:00", "night", "01:00–02:00", "01:00-02:00-03:00")) is none
  range = "01:00-02:00"
  for text in [" {range}", "{range} ", "{range}  {range}", "{range},{range}", "{range}\t{range}"] {
    expect Hours.parse(text) is none
  }
}

test "the day has one period for each way that the sites can be on" {
  expect Division.new([]).firsts == [0] and Division.new([parsed("")]).firsts == [0]

  division = Division.new([parsed("23:00-06:00 10:00-15:00"), parsed(""), parsed("00:00-06:00")])
  expect division.firsts == [0, 24, 40]
  expect [23, 24, 59, 60, 91, 92].map(slot => division.period_of(slot)) == [0, 1, 2, 1, 1, 2]
}
