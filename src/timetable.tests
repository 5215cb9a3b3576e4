import random
import ./hours { Division }
import ./model { Line, Replay, Tariff, Town }
import ./network { max_microohms, max_watts }

const all_day = Hours.all_day()

// Connects a random charger for each of `tariffs`. Before each, it compares every cable's spare
// capacity in those hours with the plain model's.
fn expect_model_spares(take replay: Replay, tariffs: [Tariff], edit rng: random.Rng) {
  (town, allowed_drop) = (replay.town, replay.allowed_drop)
  network = town.network()
  periods = town.periods(network, Division.new(tariffs.map(tariff => tariff.parsed())))
  day = Day { cables: network.cables, periods, allowed_drop, plan_around: replay.plan_around }
  var timetable = Timetable.new(day)
  expect timetable.broken.size == town.broken(allowed_drop).size

  for tariff in tariffs {
    hours = tariff.parsed()
    spares = timetable.spare_everywhere(day, hours)
    expect spares
      == List.filled_by(town.lines.size, position => timetable.spare_at(day, position, hours))
    for cable in 0..town.lines.size {
      spare = spares[model.position(network, cable)]
      limit = "{network.name_at(spare.limit.cable)} {spare.limit.kind.name}"
      replay.expect_spare(cable, tariff, spare.watts, limit)
      expect spare.quarter == replay.limit_quarter(limit, tariff)
    }

    cable = rng.below(town.lines.size)
    position = model.position(network, cable)
    watts = spares[position].watts / (1 + rng.below(4))
    timetable.connect(day, position, watts, hours)
    replay.connect(cable, watts, tariff)
  }
}

test "spare capacity is exact everywhere, as chargers are connected" (seed: u32) {
  var rng = random.new(seed)
  town = model.random_town(edit rng, 3)
  replay = Replay.new(town, 500_000_000 * rng.below(30), plan_around: false)
  expect_model_spares(replay, List.filled(5, Tariff {}), edit rng)
}

test "spare capacity is exact everywhere, when planning around" (seed: u32) {
  var rng = random.new(seed)
  town = model.crowded_town(edit rng)

  // Half the time, some cable's drop is right at the limit, or over it by the least amount.
  peaks = town.peaks(town.network())
  edge = max(peaks[rng.below(peaks.size)].drop.value - rng.below(2), 0)
  allowed_drop = if rng.below(2) == 0 { edge } else { 500_000_000 * rng.below(10) }
  replay = Replay.new(town, allowed_drop, plan_around: true)
  expect_model_spares(replay, List.filled(5, Tariff {}), edit rng)
}

test "spare capacity and its time are exact everywhere, for any hours" (seed: u32) {
  var rng = random.new(seed)
  town = model.crowded_town(edit rng, 12).with_random_clock(edit rng)
  var tariffs = List<Tariff>()
  for _ in 0..5 { tariffs.push(town.random_hours(edit rng)) }

  replay = Replay.new(town, 500_000_000 * rng.below(10), plan_around: true)
  expect_model_spares(replay, tariffs, edit rng)
}

// Returns the spare capacity at `cable` before any charger is connected.
fn first_spare(
  town: Town,
  allowed_drop: Int,
  cable: Size,
  plan_around: Bool = false,
  division: Division = Division.new([]),
) -> Spare {
  network = town.network()
  periods = town.periods(network, division)
  day = Day { cables: network.cables, periods, allowed_drop, plan_around }
  Timetable.new(day).spare_at(day, cable, all_day)
}

// A trunk, with a strong street and a long, weak one.
const fork: List<Line> = [
  Line { parent: none, limit: 1000, resistance: 10 },
  Line { parent: 0, limit: 1000, resistance: 1 },
  Line { parent: 0, limit: 100, resistance: 90 },
]

test "a charger can be limited by the voltage in another street" {
  expect first_spare(Town { lines: fork, homes: [2], demand: [[95]] }, 10_000, 1)
    == Spare { watts: 50, limit: Limit { cable: 2, kind: :voltage }, quarter: 0 }
}

test "peaks in different quarter hours aren't added together" {
  expect first_spare(Town { lines: fork, homes: [0, 1], demand: [[700, 0], [0, 600]] }, 99_999, 1)
    == Spare { watts: 300, limit: Limit { cable: 0, kind: :load }, quarter: 0 }
}

test "an overload in another street, in either direction, leaves no spare capacity" {
  expect first_spare(Town { lines: fork, homes: [2], demand: [[101]] }, 99_999, 1)
    == Spare { watts: 0, limit: Limit { cable: 2, kind: :load }, quarter: 0 }
  expect first_spare(Town { lines: fork, homes: [2], demand: [[-101]] }, 99_999, 1)
    == Spare { watts: 0, limit: Limit { cable: 2, kind: :export }, quarter: 0 }
  expect first_spare(Town { lines: fork, homes: [2], demand: [[100], [-100]] }, 99_999, 1).watts
    == 900
}

test "when planning around, a broken limit is named before one that's only full" {
  full_trunk = Town { lines: fork, homes: [0, 2], demand: [[899, 101]] }
  expect first_spare(full_trunk, 99_999, 2, plan_around: true)
    == Spare { watts: 0, limit: Limit { cable: 2, kind: :load }, quarter: 0 }

  // The weak street's drop is 19,090, so it's over by less than a watt's worth.
  expect first_spare(full_trunk, 19_089, 1, plan_around: true)
    == Spare { watts: 0, limit: Limit { cable: 2, kind: :voltage }, quarter: 0 }
}

// The first quarter hour is a period of its own.
const split = Division.new([Tariff { ranges: [(0, 1)] }.parsed()])

test "the time is that of the deepest drop, even if it leaves the same watts as another" {
  town = Town { lines: fork, homes: [2, 0], demand: [[50, 1], [50, 2]] }
  expect first_spare(town, 6050, 2, division: split)
    == Spare { watts: 10, limit: Limit { cable: 2, kind: :voltage }, quarter: 1 }
}

test "dividing the day doesn't change which of two limits is named" {
  // The street is full or overloaded in one quarter hour, and the trunk is full in the other.
  var town = Town { lines: fork, homes: [2, 0], demand: [[each(i32(100), 101), 0], [0, 1000]] }
  if each(false, true) { town.demand.reverse() }
  expect first_spare(town, 99_999, 2, true, split) == first_spare(town, 99_999, 2, true)
}

test "of tied limits, the one that's set nearer the substation is named, and then a load" {
  // The weak street's drop is 5,000, and each watt in the other street adds 10 to it in the trunk.
  var town = Town { lines: fork, homes: [2], demand: [[50]] }
  town.lines[1].limit = 100
  expect first_spare(town, 6000, 1)
    == Spare { watts: 100, limit: Limit { cable: 2, kind: :voltage }, quarter: 0 }

  town.lines[0].limit = 150
  expect first_spare(town, 6000, 1)
    == Spare { watts: 100, limit: Limit { cable: 0, kind: :load }, quarter: 0 }
}

test "the largest overloads don't overflow, when planning around" {
  lines: List<Line> = [Line { parent: none, limit: 0, resistance: each(0, 1, max_microohms) }]
  (watts, spare) = each((max_watts, 0), (-max_watts, max_watts))
  town = Town { lines, homes: [0], demand: [[i32(watts)]] }
  expect first_spare(town, 0, 0, plan_around: true).watts == spare
}

test "the largest numbers don't overflow" {
  resistance = each(0, 1, max_microohms)
  lines: List<Line> = [Line { parent: none, limit: max_watts, resistance }]
  town = Town { lines, homes: [0], demand: [[-max_watts]] }
  network = town.network()
  periods = town.periods(network)
  day = Day { cables: network.cables, periods, allowed_drop: 1_000_000_000_000_000_000 }
  var timetable = Timetable.new(day)
  spare = timetable.spare_at(day, 0, all_day).watts
  expect spare == if resistance == max_microohms { 2_500_000_000 } else { 4_000_000_000 }
  timetable.connect(day, 0, spare, all_day)
  expect timetable.spare_at(day, 0, all_day).watts == 0
}
