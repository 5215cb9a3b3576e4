// A slow, plain model of the spec, and random towns to try it on. It knows nothing of the tour:
// cables are numbered as they're listed, and it finds what's beneath one by following parents.
import random
import ./hours { Division, Hours }
import ./network { Listing, Listings, Microohms, Network, Watts }
import ./peaks { Peaks, Period }
import ./layout { Layout }
import ./sweep { Sweep, peaks_of }

pub data Line { parent: Int?, limit: Watts, resistance: Microohms }

// `homes` has each household's cable, and `demand` has a row of their watts for each quarter hour.
// `offsets` says how many quarter hours each row's clock is ahead of UTC, or is empty if none is.
pub data Town {
  lines: List<Line>,
  homes: List<Int>,
  demand: List<List<i32>>,
  offsets: List<Int> = [],
}

// A site's hours, as each range's start and end in quarter hours from midnight. None is all day.
pub data Tariff { ranges: List<(Int, Int)> = [] }

// Values come from a few round numbers, so that ties and exact fits are common.
// `max_size` limits both the cables and the households.
pub fn random_town(edit rng: random.Rng, max_quarters: Int, max_size: Int = 8) -> Town {
  count = 1 + rng.below(max_size)
  var order = List.filled_by(count, index => index), lines = List<Line>()
  rng.shuffle(edit order)
  for index in 0..count {
    rank = order.find(index) else panic("every cable has a rank")
    is_root = rank == 0 or rng.below(6) == 0
    lines.push(Line {
      parent: if is_root { none } else { order[rank - 1 - rng.below(min(rank, 3))] },
      limit: 1000 * (4 + rng.below(40)),
      resistance: 50_000 * rng.below(6) + rng.below(2),
    })
  }

  var homes = List<Int>(), demand = List<List<i32>>()
  for _ in 0..1 + rng.below(max_size) { homes.push(rng.below(count)) }
  for _ in 0..1 + rng.below(max_quarters) {
    var row = List<i32>()
    for _ in homes { row.push(i32(500 * (rng.below(9) - 4))) }
    demand.push(row)
  }

  Town { lines, homes, demand }
}

// Its households often break a limit or just meet it, and many of its cables have no resistance.
pub fn crowded_town(edit rng: random.Rng, max_quarters: Int = 3) -> Town {
  var town = random_town(edit rng, max_quarters)
  for edit line in town.lines {
    if rng.below(4) == 0 { line.limit = 500 * rng.below(5) }
    if rng.below(4) == 0 { line.resistance = 0 }
  }

  town
}

// Its clock starts near midnight, and now and then goes back or forward an hour.
pub fn Town.with_random_clock(self, edit rng: random.Rng) -> Town {
  var offsets = List<Int>(), offset = rng.below(12) - 10
  for _ in @demand {
    if rng.below(12) == 0 {
      offset += if offset < -4 { 4 } else { -4 }
    }

    offsets.push(offset)
  }

  Town { ..self, offsets }
}

// Its clock is UTC, except perhaps in one row.
pub fn Town.with_stray_offset(self, edit rng: random.Rng) -> Town {
  var offsets = List.filled(@demand.size, 0)
  if rng.below(2) == 0 {
    offsets[rng.below(offsets.size)] = [4, -1, 2, 40, -80][rng.below(5)]
  }

  Town { ..self, offsets }
}

pub fn Town.is_in_utc(self) -> Bool { @offsets.all(offset => offset == 0) }

// Returns hours that the demand covers.
pub fn Town.random_hours(self, edit rng: random.Rng) -> Tariff {
  covered = @quarters().map(quarter => @slot(quarter))
  var ranges = List<(Int, Int)>()
  for _ in 0..rng.below(4) {
    start = covered[rng.below(covered.size)]
    var last = start
    for _ in 0..rng.below(min(covered.size, 60)) {
      if covered.has((last + 1) % 96) { last = (last + 1) % 96 }
    }

    ranges.push((start, last + 1))
  }

  Tariff { ranges }
}

// A row's time of day, in quarter hours from midnight.
pub fn Town.slot(self, quarter: Int) -> Int {
  (quarter + (@offsets.get(quarter) else 0)).floor_mod(96)
}

pub fn Town.quarters(self) -> List<Int> { List.filled_by(@demand.size, quarter => quarter) }

pub fn Town.is_beneath(self, cable: Int, top: Int) -> Bool {
  cable == top or (@lines[cable].parent is some(parent) and @is_beneath(parent, top))
}

pub fn Town.load(self, cable: Int, quarter: Int) -> Int {
  var total = 0
  for household, home in @homes {
    if @is_beneath(home, cable) { total += @demand[quarter][household] }
  }

  total
}

// In watts times microohms.
pub fn Town.drop(self, cable: Int, quarter: Int) -> Int {
  upstream = if @lines[cable].parent is some(parent) { @drop(parent, quarter) } else { 0 }
  upstream + @load(cable, quarter) * @lines[cable].resistance
}

pub fn Town.is_within(self, hours: Tariff, quarter: Int) -> Bool {
  slot = @slot(quarter)
  hours.ranges.is_empty() or hours.ranges.any(((start, end)) => {
    if start < end { start <= slot < end } else { slot >= start or slot < end }
  })
}

pub fn Town.quarters_within(self, hours: Tariff) -> List<Int> {
  @quarters().filter(quarter => @is_within(hours, quarter))
}

// Returns the town with a charger, which is a household that's on just in its hours.
pub fn Town.with_charger(self, cable: Int, watts: Int, hours: Tariff = Tariff {}) -> Town {
  demand = @quarters()
    .map(quarter => @demand[quarter] + [i32(if @is_within(hours, quarter) { watts } else { 0 })])
  Town { ..self, homes: @homes + [cable], demand }
}

// The first quarter hour within `hours` that presses hardest on a limit, such as "c3 load".
pub fn Town.tightest(self, limit: Str, hours: Tariff) -> Int {
  (name, kind) = limit.cut(' ')
  cable = name[1..].to_int() else panic("a cable is named by its number")
  @quarters_within(hours).max_by(quarter => match kind else "" {
    "load" => @load(cable, quarter)
    "export" => -@load(cable, quarter)
    else => @drop(cable, quarter)
  }) else panic("the demand covers the hours")
}

// Lists each limit that's broken in some quarter hour, as in "c3 load".
pub fn Town.broken(self, allowed_drop: Int) -> Set<Text> {
  var broken = Set<Text>()
  for cable, line in @lines {
    for quarter in 0..@demand.size {
      load = @load(cable, quarter)
      if load > line.limit { broken.add("c{cable} load") }
      if load < -line.limit { broken.add("c{cable} export") }
      if @drop(cable, quarter) > allowed_drop { broken.add("c{cable} voltage") }
    }
  }

  broken
}

// Checks a reported spare capacity, and the limit that was named with it.
fn Town.expect_spare(self, allowed_drop: Int, cable: Int, watts: Int, limit: Str, hours: Tariff) {
  already_broken = @broken(allowed_drop)
  if already_broken.is_empty() {
    expect @with_charger(cable, watts, hours).broken(allowed_drop).is_empty()
    expect @with_charger(cable, watts + 1, hours).broken(allowed_drop).has(limit)
  } else {
    expect watts == 0 and already_broken.has(limit)
  }
}

// Lists each limit that `after` breaks, or makes worse than it is here, in some quarter hour.
pub fn Town.harmed(self, after: Town, allowed_drop: Int) -> Set<Text> {
  var harmed = Set<Text>()
  for cable, line in @lines {
    for quarter in 0..@demand.size {
      (load, drop) = (after.load(cable, quarter), after.drop(cable, quarter))
      if load > max(line.limit, @load(cable, quarter)) { harmed.add("c{cable} load") }
      if load < min(-line.limit, @load(cable, quarter)) { harmed.add("c{cable} export") }
      if drop > max(allowed_drop, @drop(cable, quarter)) { harmed.add("c{cable} voltage") }
    }
  }

  harmed
}

// Lists the limits that a site on `site` bears on.
pub fn Town.borne_on(self, site: Int) -> Set<Text> {
  var limits = Set<Text>()
  for top, line in @lines {
    if not @is_beneath(site, top) { continue }
    limits.add("c{top} load")
    for cable in 0..@lines.size {
      if line.resistance > 0 and @is_beneath(cable, top) { limits.add("c{cable} voltage") }
    }
  }

  limits
}

// As `expect_spare`, when planning around. `planned` is this town with the earlier chargers.
fn Town.expect_spare_around(
  self,
  planned: Town,
  allowed_drop: Int,
  cable: Int,
  watts: Int,
  limit: Str,
  hours: Tariff,
) {
  expect watts >= 0 and @borne_on(cable).has(limit)
  expect @harmed(planned.with_charger(cable, watts, hours), allowed_drop).is_empty()
  expect @harmed(planned.with_charger(cable, watts + 1, hours), allowed_drop).has(limit)

  in_hours = Town { ..self, demand: @quarters_within(hours).map(quarter => @demand[quarter]) }
  stopping = in_hours.broken(allowed_drop).intersection(@borne_on(cable))
  expect stopping.is_empty() or (watts == 0 and stopping.has(limit))
}

// The model's side of a plan that's being made. `planned` is the town with the chargers so far.
pub data Replay { town: Town, planned: Town, allowed_drop: Int, plan_around: Bool }

pub fn Replay.new(town: Town, allowed_drop: Int, plan_around: Bool) -> Replay {
  Replay { town, planned: town, allowed_drop, plan_around }
}

pub fn Replay.connect(edit self, cable: Int, watts: Int, hours: Tariff) {
  @planned = @planned.with_charger(cable, watts, hours)
}

fn Replay.is_blocked(self) -> Bool {
  not @plan_around and not @town.broken(@allowed_drop).is_empty()
}

fn Replay.fits(self, cable: Int, watts: Int, hours: Tariff) -> Bool {
  tried = @planned.with_charger(cable, watts, hours)
  if @plan_around { return @town.harmed(tried, @allowed_drop).is_empty() }

  not @is_blocked() and tried.broken(@allowed_drop).is_empty()
}

// Tries a site in full, then at each lower kilowatt, and last at its minimum. Returns the outcome
// and the watts that are granted.
pub fn Replay.decide(self, cable: Int, watts: Int, min_watts: Int?, hours: Tariff) -> (Text, Int) {
  if @fits(cable, watts, hours) { return ("accepted", watts) }

  least = min_watts else return ("refused", 0)
  for kilowatts in reverse least.ceil_div(1000)..watts.ceil_div(1000) {
    if @fits(cable, 1000 * kilowatts, hours) { return ("reduced", 1000 * kilowatts) }
  }

  if @fits(cable, least, hours) { ("reduced", least) } else { ("refused", 0) }
}

// Checks a spare capacity, and the limit that was named with it.
pub fn Replay.expect_spare(self, cable: Int, hours: Tariff, watts: Int, limit: Str) {
  if not @plan_around {
    @planned.expect_spare(@allowed_drop, cable, watts, limit, hours)
  }

  if not @is_blocked() {
    @town.expect_spare_around(@planned, @allowed_drop, cable, watts, limit, hours)
  }
}

// The quarter hour that's given with a limit, when it's named for these hours.
pub fn Replay.limit_quarter(self, limit: Str, hours: Tariff) -> Int {
  if @is_blocked() { @town.tightest(limit, Tariff {}) } else { @planned.tightest(limit, hours) }
}

fn Town.children(self, parent: Int?) -> List<Int> {
  List.filled_by(@lines.size, cable => cable).filter(cable => @lines[cable].parent == parent)
}

// Lists each cable before those beneath it, and otherwise in the file's order.
fn Town.in_report_order(self, parent: Int?) -> List<Int> {
  @children(parent).flat_map(cable => [cable] + @in_report_order(cable))
}

fn name_list(names: [Text]) -> Text {
  var text = ""
  for index, name in names {
    if index == 10 { return "{text} and {names.size - 10} more" }
    text.add("{if index == 0 { "" } else { ", " }}\"{name}\"")
  }

  text
}

fn cable_list(cables: [Int]) -> Text { name_list(cables.map(cable => "c{cable}")) }

// All that a run has to say of its input, in order. `hours` are the sites' and the option's.
pub fn Town.notices(self, hours: [Tariff], site_columns: [Text]) -> List<Text> {
  var lines = List<Text>()
  missing =
    @in_report_order(none).filter(cable => @children(cable).is_empty() and not @homes.has(cable))
  if missing.size > 0 {
    noun = if missing.size == 1 { "end cable" } else { "end cables" }
    lines.push("warning: the demand has no column for {missing.size} {noun}: {cable_list(missing)}")
  }

  if hours.any(each => not each.ranges.is_empty()) and @is_in_utc() {
    lines.push("warning: the demand's times are all in UTC, so hours are taken as UTC too")
  }

  roots = @children(none)
  if roots.size >= 2 {
    lines.push("{roots.size} cables start at the substation: {cable_list(roots)}")
  }

  ignored = site_columns.filter(name => {
    name is not "" | "site" | "cable" | "watts" | "priority" | "hours" | "min_watts"
  })

  if ignored.size > 0 {
    noun = if ignored.size == 1 { "column" } else { "columns" }
    lines.push("warning: ignoring {ignored.size} {noun} of the sites: {name_list(ignored)}")
  }

  lines
}

// The rest hands a town to the real code, where cable 3 is named c3.

pub fn Town.network(self) -> Network {
  var listings = Listings.new()
  for index, line in @lines {
    (name, parent) = ("c{index}", line.parent.map(above => "c{above}"))
    listings.add(Listing { name, parent, limit: line.limit, resistance: line.resistance })
  }

  listings.lay_out()
}

pub fn network_of(cables: [Listing]) -> Network {
  var listings = Listings.new()
  for cable in cables { listings.add(cable) }
  listings.lay_out()
}

pub fn position(network: Network, cable: Int) -> Size {
  network.position_of("c{cable}") else panic("every cable is in the network")
}

// Returns each cable's peaks, by the real sweep.
pub fn Town.peaks(self, network: Network) -> List<Peaks> { @peaks_in(network, @quarters()) }

// Sweeps each period's rows by themselves.
pub fn Town.periods(self, network: Network, division: Division = Division.new([])) -> List<Period> {
  var periods = List<Period>()
  for period, slot in division.firsts {
    own = @quarters().filter(quarter => division.period_of(@slot(quarter)) == period)
    if not own.is_empty() {
      periods.push(Period { slot, peaks: @peaks_in(network, own) })
    }
  }

  periods
}

fn Town.peaks_in(self, network: Network, quarters: [Int]) -> List<Peaks> {
  homes = @homes.map(home => u32(position(network, home)))
  layout = Layout.new(network.cables, homes)
  var sweep = Sweep.new(layout)
  for quarter in quarters { sweep.add(layout, i32(quarter), @demand[quarter]) }
  peaks_of(layout, [sweep.finish(layout)])
}

pub fn Town.cables_csv(self) -> Text {
  var text = "cable,parent,limit_w,milliohms\n"
  for cable, line in @lines {
    parent = line.parent.map(parent => "c{parent}") else ""
    milliohms = "{line.resistance / 1000}.{(line.resistance % 1000).zero_pad(3)}"
    text.add("c{cable},{parent},{line.limit},{milliohms}\n")
  }

  text
}

fn clock_text(quarters: Int) -> Text {
  "{(quarters / 4).zero_pad(2)}:{(quarters % 4 * 15).zero_pad(2)}"
}

pub fn Tariff.written(self) -> Text {
  @ranges.map(((start, end)) => "{clock_text(start)}-{clock_text(end)}").join(" ")
}

pub fn Tariff.parsed(self) -> Hours { Hours.parse(@written()) else panic("they're well formed") }

fn Town.written_time(self, quarter: Int) -> Text {
  offset = @offsets.get(quarter) else return "{Moment.epoch() + 15m * quarter}"
  zone = "{if offset < 0 { "-" } else { "+" }}{clock_text(offset.abs())}"
  "{Moment.epoch() + 15m * (quarter + offset)}".replace("Z", zone)
}

// The first quarter hour starts at the epoch.
pub fn Town.demand_csv(self) -> Text {
  var text = "time,{@homes.map(home => "c{home}").join(",")}\n"
  for quarter, row in @demand {
    text.add("{@written_time(quarter)},{row.map(watts => "{watts}").join(",")}\n")
  }

  text
}

// As `demand_csv`, with each row spelled and quoted in its own way, so that every parser gets some.
pub fn Town.varied_demand_csv(self, edit rng: random.Rng) -> Text {
  plain = @demand_csv()
  lines = plain.lines()
  var text = "{lines[0]}\n"
  for line in lines[1..] {
    (time, some(watts)) = line.cut(',') else panic("there's a household")
    (clock, zone) = (time[.."1970-01-01T00:00:00".size], time["1970-01-01T00:00:00.000".size..])
    var zones: List<Text> = [zone, zone.replace(":", ""), zone.trim_suffix(":00")]
    if zone == "+00:00" { zones += ["Z", "z", "-00:00", "-0000", "-00"] }
    written = "{clock}{["", ".000"][rng.below(2)]}{zones[rng.below(zones.size)]}"
    text.add(match rng.below(4) {
      0 => "\"{written}\",{watts}\n"
      1 => "\"{written}\",\"{watts.replace(",", `","`)}\"\n"
      2 => "{written},\"{watts.cut(',').0}\"{watts[watts.find_or_end(',')..]}\n"
      else => "{written},{watts}\n"
    })
  }

  text
}
