import random
import ./model { Line, Town }
import ./network { max_microohms, max_watts }

test "spare capacity is exact everywhere, as chargers are connected" (seed: u32) {
  var rng = random.new(seed)
  var town = model.random_town(edit rng, 3)
  network = town.network()
  peaks = town.peaks(network)
  allowed_drop = 500_000_000 * rng.below(30)
  base = Baseline { cables: network.cables, peaks, allowed_drop }
  var grid = Grid.new(base)
  expect grid.broken.size == town.broken(allowed_drop).size

  for _ in 0..5 {
    expect grid.spare_everywhere(base)
      == List.filled_by(town.lines.size, position => grid.spare_at(base, position))
    for cable in 0..town.lines.size {
      spare = grid.spare_at(base, model.position(network, cable))
      limit = "{network.name_at(spare.limit.cable)} {spare.limit.kind.name}"
      town.expect_spare(allowed_drop, cable, spare.watts, limit)
    }

    cable = rng.below(town.lines.size)
    position = model.position(network, cable)
    watts = grid.spare_at(base, position).watts / (1 + rng.below(4))
    grid.connect(base, position, watts)
    town = town.with_charger(cable, watts)
  }
}

test "spare capacity is exact everywhere, when planning around" (seed: u32) {
  var rng = random.new(seed)
  town = model.crowded_town(edit rng)
  network = town.network()
  peaks = town.peaks(network)

  // Half the time, some cable's drop is right at the limit, or over it by the least amount.
  edge = max(peaks[rng.below(peaks.size)].drop.value - rng.below(2), 0)
  allowed_drop = if rng.below(2) == 0 { edge } else { 500_000_000 * rng.below(10) }
  base = Baseline { cables: network.cables, peaks, allowed_drop, plan_around: true }
  var grid = Grid.new(base), planned = town
  for _ in 0..5 {
    expect grid.spare_everywhere(base)
      == List.filled_by(town.lines.size, position => grid.spare_at(base, position))
    for cable in 0..town.lines.size {
      spare = grid.spare_at(base, model.position(network, cable))
      limit = "{network.name_at(spare.limit.cable)} {spare.limit.kind.name}"
      town.expect_spare_around(planned, allowed_drop, cable, spare.watts, limit)
    }

    cable = rng.below(town.lines.size)
    position = model.position(network, cable)
    watts = grid.spare_at(base, position).watts / (1 + rng.below(4))
    grid.connect(base, position, watts)
    planned = planned.with_charger(cable, watts)
  }
}

// Returns the spare capacity at `cable` before any charger is connected.
fn first_spare(town: Town, allowed_drop: Int, cable: Size, plan_around: Bool = false) -> Spare {
  network = town.network()
  peaks = town.peaks(network)
  base = Baseline { cables: network.cables, peaks, allowed_drop, plan_around }
  Grid.new(base).spare_at(base, cable)
}

// A trunk, with a strong street and a long, weak one.
const fork: List<Line> = [
  Line { parent: none, limit: 1000, resistance: 10 },
  Line { parent: 0, limit: 1000, resistance: 1 },
  Line { parent: 0, limit: 100, resistance: 90 },
]

test "a charger can be limited by the voltage in another street" {
  expect first_spare(Town { lines: fork, homes: [2], demand: [[95]] }, 10_000, 1)
    == Spare { watts: 50, limit: Limit { cable: 2, kind: :voltage } }
}

test "peaks in different quarter hours aren't added together" {
  expect first_spare(Town { lines: fork, homes: [0, 1], demand: [[700, 0], [0, 600]] }, 99_999, 1)
    == Spare { watts: 300, limit: Limit { cable: 0, kind: :load } }
}

test "an overload in another street, in either direction, leaves no spare capacity" {
  expect first_spare(Town { lines: fork, homes: [2], demand: [[101]] }, 99_999, 1)
    == Spare { watts: 0, limit: Limit { cable: 2, kind: :load } }
  expect first_spare(Town { lines: fork, homes: [2], demand: [[-101]] }, 99_999, 1)
    == Spare { watts: 0, limit: Limit { cable: 2, kind: :export } }
  expect first_spare(Town { lines: fork, homes: [2], demand: [[100], [-100]] }, 99_999, 1).watts
    == 900
}

test "when planning around, a broken limit is named before one that's only full" {
  full_trunk = Town { lines: fork, homes: [0, 2], demand: [[899, 101]] }
  expect first_spare(full_trunk, 99_999, 2, plan_around: true)
    == Spare { watts: 0, limit: Limit { cable: 2, kind: :load } }

  // The weak street's drop is 19,090, so it's over by less than a watt's worth.
  expect first_spare(full_trunk, 19_089, 1, plan_around: true)
    == Spare { watts: 0, limit: Limit { cable: 2, kind: :voltage } }
}

test "the largest overloads don't overflow, when planning around" {
  lines: List<Line> = [Line { parent: none, limit: 0, resistance: each(0, 1, max_microohms) }]
  (watts, spare) = each((max_watts, 0), (-max_watts, max_watts))
  town = Town { lines, homes: [0], demand: [[i32(watts)]] }
  expect first_spare(town, 0, 0, plan_around: true).watts == spare
}

test "the largest numbers don't overflow" {
  resistance = each(0, 1, max_microohms)
  lines: List<Line> = [Line { parent: none, limit: max_watts, resistance }]
  town = Town { lines, homes: [0], demand: [[-max_watts]] }
  network = town.network()
  peaks = town.peaks(network)
  base = Baseline { cables: network.cables, peaks, allowed_drop: 1_000_000_000_000_000_000 }
  var grid = Grid.new(base)
  spare = grid.spare_at(base, 0).watts
  expect spare == if resistance == max_microohms { 2_500_000_000 } else { 4_000_000_000 }
  grid.connect(base, 0, spare)
  expect grid.spare_at(base, 0).watts == 0
}
