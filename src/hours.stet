// The hours of the day in which a site charges, by the local clock.

pub const slots_per_day = 96

// A quarter hour of the day, counted from midnight.
pub type Slot = Int where 0 <= it < slots_per_day

// A set of them.
pub type Slots = [Bool; slots_per_day]

data Ranges { text: Text, slots: Slots }

// With no ranges, it's all day, and takes next to no memory.
pub type Hours { ranges: Frozen<Ranges>? }

pub const hours_form = "ranges between two different quarter hours, such as 23:30-06:00 10:00-15:00"

pub Hours is Shown {
  fn text(self) -> Text { @as_written() }
}

pub Hours is FromText {
  misfit = "must be " + hours_form
  fn read(text: Str) -> Hours? { Hours.parse(text) }
}

pub fn Hours.all_day() -> Hours {
  claim every slot: Slot { result.has(slot) }

  Hours { ranges: none }
}

// Reads ranges with one space between them. An empty text is all day.
pub fn Hours.parse(text: Str) -> Hours? {
  if text.is_empty() { return Hours.all_day() }

  var slots = [false; slots_per_day]
  for range in text.split(' ') {
    (from, to) = range.cut('-')
    start = try Slot.of(try parse_clock(from))
    end = try parse_clock(try to)
    if start == end { return none }

    stop = if start < end { end } else { end + slots_per_day }
    for slot in start..stop { slots[slot % slots_per_day] = true }
  }

  Hours { ranges: Frozen.of(Ranges { text, slots }) }
}

// Reads HH:MM, from 00:00 to 24:00, as a number of quarter hours.
fn parse_clock(text: Str) -> Size? {
  (hour, some(minute)) = text.cut(':') else return none
  if hour.size != 2 or minute is not "00" | "15" | "30" | "45" { return none }

  count = (try hour.parse_digits(10)) * 4 + (try minute.parse_digits(10)) / 15
  if count <= slots_per_day { Size(count) } else { none }
}

pub fn Hours.has(self, slot: Slot) -> Bool {
  if @ranges is some(ranges) { ranges.slots[slot] } else { true }
}

pub fn Hours.are_given(self) -> Bool { @ranges is not none }

pub fn Hours.as_written(self) -> Str {
  if @ranges is some(ranges) { ranges.text } else { "" }
}

// Returns the first quarter hour that's given here, but isn't in `covered`.
pub fn Hours.first_missing(self, covered: Slots) -> Slot? {
  claim (result is none)
    == (not @are_given() or every slot: Slot { covered[slot] or not @has(slot) })

  ranges = try @ranges
  for slot in 0..slots_per_day {
    if ranges.slots[slot] and not covered[slot] { return slot }
  }

  none
}

pub fn clock_text(slot: Slot) -> Text { "{(slot / 4).zero_pad(2)}:{(slot % 4 * 15).zero_pad(2)}" }

// The day, divided into periods within which no site turns on or off. A period's quarter hours
// needn't be next to each other.
pub type Division {
  pub readonly firsts: List<Slot>,  // Each period's first quarter hour, which stands for the rest.
  periods: List<Size>,              // For each quarter hour.
  pub readonly has_given_hours: Bool,
}

// Makes the fewest periods that none of `all` splits.
pub fn Division.new(all: [Hours]) -> Division {
  claim every slot: Slot {
    result.period_of(slot) < result.firsts.size and every hours in all {
      hours.has(slot) == hours.has(result.firsts[result.period_of(slot)])
    }
  }

  given = all.filter(hours => hours.are_given())
  var firsts = List<Slot>(), periods = List<Size>()
  for slot in 0..slots_per_day {
    alike = firsts.find_where(first => given.all(hours => hours.has(first) == hours.has(slot)))
    periods.push(alike else firsts.size)
    if alike is none { firsts.push(slot) }
  }

  Division { firsts, periods, has_given_hours: not given.is_empty() }
}

pub fn Division.period_of(self, slot: Slot) -> Size { @periods[slot] }
