import random
import ./model { Line, Town }
import ./network { max_microohms }
import ./peaks { Peak }

fn first_greatest(town: Town, value_at: fn(Int) -> Int) -> Peak {
  values = List.filled_by(town.demand.size, value_at)
  value = values.max() else panic("there's a quarter hour")
  Peak { value, quarter: i32(values.find(value) else panic("it's one of them")) }
}

fn expect_model_peaks(town: Town) {
  network = town.network()
  found = town.peaks(network)

  for cable in 0..town.lines.size {
    expect found[model.position(network, cable)] == Peaks {
      load: first_greatest(town, quarter => town.load(cable, quarter)),
      export: first_greatest(town, quarter => -town.load(cable, quarter)),
      drop: first_greatest(town, quarter => town.drop(cable, quarter)),
    }
  }
}

test "the peaks are those of the plain sums" (seed: u32) {
  var rng = random.new(seed)
  expect_model_peaks(model.random_town(edit rng, 50))
}

// Most of its homes have a service, and they fill more than one tile.
fn random_estate(edit rng: random.Rng) -> Town {
  services = rng.below(40)
  estate_with(services, edit rng)
}

fn estate_with(services: Int, edit rng: random.Rng) -> Town {
  var town = model.random_town(edit rng, 1)
  streets = town.lines.size
  for _ in 0..services {
    town.homes.push(town.lines.size)
    town.lines.push(Line {
      parent: rng.below(streets),
      limit: 0,
      resistance: 90_000 * rng.below(9),
    })
  }

  rng.shuffle(edit town.homes)
  step = [1, 500, 9000][rng.below(3)]
  town.demand.clear()
  for quarter in 0..1 + rng.below(50) {
    var row = List<i32>()
    for _ in town.homes { row.push(i32(step * (rng.below(5 + quarter / 16) - 2))) }
    town.demand.push(row)
  }

  town
}

test "services have the peaks of the plain sums too" (seed: u32) {
  var rng = random.new(seed)
  expect_model_peaks(random_estate(edit rng))
}

test "a transformer with hundreds of homes has the peaks of the plain sums" {
  var rng = random.new(2)
  var town = estate_with(300, edit rng)
  transformer = town.lines.size
  for edit line in town.lines { line.parent = line.parent else transformer }
  town.lines.push(Line { parent: none, limit: 0, resistance: 1000 })
  expect town.demand.size > lanes
  expect_model_peaks(town)
}

test "a service's drop can peak while its street's doesn't" {
  lines: List<Line> = [
    Line { parent: none, limit: 0, resistance: 1 },
    Line { parent: 0, limit: 0, resistance: 100 },
    Line { parent: 0, limit: 0, resistance: 0 },
  ]

  // The first home either passes its old high, or repeats it with more help from its neighbor.
  var demand: List<List<i32>> = List.filled(40, [0, 90])
  demand[0] = [5, each(i32(0), 85)]
  demand[each(16, 39)] = [each(i32(5), 6), 1]
  expect_model_peaks(Town { lines, homes: [1, 2], demand })
}

test "a peak is found in any lane of any block, even if every value is negative" {
  count = each(1, 15, 16, 17, 33)
  for spike in 0..count {
    var demand: List<List<i32>> = List.filled(count, [-9])
    demand[spike] = [-8]
    lines: List<Line> = [Line { parent: none, limit: 0, resistance: 1 }]
    expect_model_peaks(Town { lines, homes: [0], demand })
  }
}

test "the largest loads and resistances are exact" {
  expect_model_peaks(Town {
    lines: [
      Line { parent: none, limit: 0, resistance: 1 },
      Line { parent: 0, limit: 0, resistance: max_microohms - 1 },
      Line { parent: 0, limit: 0, resistance: max_microohms - 1 },
    ],
    homes: [1, 2],
    demand: [[max_watts, 0], [-max_watts, 0], [0, max_watts], [-max_watts / 2, max_watts / 2]],
  })
}

test "import and export both count toward a quarter hour's range" {
  expect is_in_range([max_watts - 1, -1])
  expect not is_in_range([max_watts, -1])
  expect is_short_row_in_range([0, -32_768], [Long { column: 0, watts: max_watts - 32_768 }])
  expect not is_short_row_in_range([0, -32_768], [Long { column: 0, watts: 32_767 - max_watts }])
}
