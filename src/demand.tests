import random
import system { FakeDisk }
import ./hours { Hours, slots_per_day }
import ./model { Line, Town }

with Fs, Disk, FileInfo, FileControl = FakeDisk.new()

type Outcome = accepted(Demand) | refused(Text)

fn outcome(network: Network, cutting: Cutting, all: [Hours] = []) -> Outcome {
  :accepted(read_file("demand", network, Division.new(all), cutting) catch BadInput(e) {
    return :refused(e.message)
  })
}

// Small enough that cuts and reads end inside lines, and between a CR and its LF.
fn random_cutting(edit rng: random.Rng) -> Cutting {
  Cutting {
    parts: 1 + rng.below(if rng.below(2) == 0 { 6 } else { 60 }),
    threads: 1 + rng.below(4),
    buffer_bytes: 1 + rng.below(200),
  }
}

// Each of its homes always draws one watt.
fn one_cable_town(quarters: Size, homes: Size = 1) -> Town {
  Town {
    lines: [Line { parent: none, limit: 1, resistance: 1 }],
    homes: List.filled(homes, 0),
    demand: List.filled(quarters, List.filled(homes, i32(1))),
  }
}

fn expected_demand(town: Town, division: Division = Division.new([])) -> Demand {
  var slots = [false; slots_per_day]
  for quarter in town.quarters() { slots[town.slot(quarter)] = true }
  network = town.network()
  homes = town.homes.map(home => u32(model.position(network, home)))
  periods = town.periods(network, division)
  Demand {
    start: Moment.epoch(),
    quarters: town.demand.size,
    homes,
    slots,
    is_in_utc: town.is_in_utc(),
    periods,
  }
}

test "however the file is cut, the peaks are those of one sweep" (seed: u32) {
  var rng = random.new(seed)
  town = model.random_town(edit rng, 40)
  network = town.network()
  ending = ["\n", "\r\n", "\n\n\r\n"][rng.below(3)]
  text = town.demand_csv().replace("\n", ending)
  io.save("demand", text)

  expect read_file("demand", network, Division.new([]), random_cutting(edit rng))
    == expected_demand(town)
}

test "however the file is cut, each period has the peaks of its own rows" (seed: u32) {
  var rng = random.new(seed)
  town = model.random_town(edit rng, 120).with_random_clock(edit rng)
  division =
    Division.new([town.random_hours(edit rng).parsed(), town.random_hours(edit rng).parsed()])
  io.save("demand", town.demand_csv())
  expect read_file("demand", town.network(), division, random_cutting(edit rng))
    == expected_demand(town, division)
}

test "however the file is cut, one row that isn't in UTC is noticed" (seed: u32) {
  var rng = random.new(seed)
  town = model.random_town(edit rng, 40).with_stray_offset(edit rng)
  io.save("demand", town.varied_demand_csv(edit rng))
  expect read_file("demand", town.network(), Division.new([]), random_cutting(edit rng))
    == expected_demand(town)
}

test "with hours, the first time that's off the quarter is found wherever the cuts fall" {
  town = one_cable_town(quarters: 8)

  // With the first ending, a row is still 15 minutes after the one before it.
  (first, ending) = (each(1..9), each(".0000001Z", ".500Z"))
  var lines = town.demand_csv().lines().map(line => "{line}\n")
  for edit line in lines[first..] { line = line.replace(".000Z", ending) }
  io.save("demand", lines.join(""))
  night = Hours.parse("00:00-01:00") else panic("they're well formed")
  expect outcome(town.network(), Cutting { parts: each(1, 3, 200), threads: 2 }, [night])
    == :refused("hours are given, so the time must be on a quarter hour, on line {first + 1}")
}

test "a file that stops inside a line is refused, however it's shared out" (seed: u32) {
  var rng = random.new(seed)
  town = model.random_town(edit rng, 40)
  whole = town.demand_csv().replace("\n", ["\n", "\r\n", "\n\n\r\n"][rng.below(3)])
  for kept in [whole[..1 + rng.below(whole.size)].trim_chars("\n"), whole.trim_end()] {
    io.save("demand", kept)
    expect outcome(town.network(), random_cutting(edit rng)) is :refused(message)
      and message.starts_with("there's no line break after line {kept.split('\n').count()},")
  }
}

test "however a damaged file is cut, the outcome is the same" (seed: u32) {
  var rng = random.new(seed)
  town = model.random_town(edit rng, 12)
  network = town.network()
  var bytes = town.demand_csv().into_bytes()
  for _ in 0..1 + rng.below(3) {
    damage = "\n\r,\"-19x\0".bytes
    at = rng.below(bytes.size)
    if rng.below(4) == 0 {
      _ = bytes.remove(at)
    } else {
      bytes[at] = damage[rng.below(damage.size)]
    }
  }

  io.save("demand", bytes)
  expect outcome(network, random_cutting(edit rng)) == outcome(network, Cutting { parts: 1 })
}

test "a fault is found in a row that the fastest parser can read" {
  (cells, message) = each(
    ("999999999,-999999999,3", "the households' demand and export add up to more than 2 GW"),
    ("7,7", "expected 4 cells, but found 3"),
    ("7,7,7,7", "expected 4 cells, but found 5"),
    ("7,7,7.5", "column 4 must be whole watts, from -2000000000 to 2000000000"),
  )

  var town = one_cable_town(quarters: 8, homes: 3)
  town.demand[1] = [7, 7, 7]
  io.save("demand", town.demand_csv().replace("7,7,7", cells))
  expect outcome(town.network(), Cutting { parts: 1 }) == :refused("{message}, on line 3")
}

test "a missing quarter hour is found wherever the cuts fall" {
  town = one_cable_town(quarters: 6)
  missing = each(2..6)
  var lines = town.demand_csv().lines().map(line => "{line}")
  _ = lines.remove(missing)
  io.save("demand", lines.join("\n") + "\n")
  expect outcome(town.network(), Cutting { parts: each(1, 2, 3, 5, 200), buffer_bytes: 8 })
    == :refused("the time isn't 15 minutes after the previous row's, on line {missing + 1}")
}

test "threads that race for parts give tied peaks their first quarter hour" {
  var rng = random.new(3)
  town = model.random_town(edit rng, 20)
  network = town.network()
  io.save("demand", town.demand_csv())
  simulate(() => {
    found = read_file("demand", network, Division.new([]), Cutting {
      parts: 7,
      threads: 3,
    }) catch io.Error(_) {
      return
    }

    expect found == expected_demand(town)
  })
}

test "a failing disk gives an error, and never the peaks of part of the file" {
  var rng = random.new(3)
  town = model.random_town(edit rng, 20)
  network = town.network()
  io.save("demand", town.demand_csv())
  expected = expected_demand(town)
  simulate(() => {
    found = read_file("demand", network, Division.new([]), Cutting {
      parts: 3,
      buffer_bytes: 64,
    }) catch io.Error(_) {
      return
    }

    expect found == expected
  })
}

test "threads that race for parts give each period's tied peaks their first quarter hour" {
  town = one_cable_town(quarters: 200)
  division = Division.new([model.Tariff { ranges: [(90, 20)] }.parsed()])
  io.save("demand", town.demand_csv())
  cutting = Cutting { parts: 7, threads: 3 }
  simulate(() => {
    found = read_file("demand", town.network(), division, cutting) catch io.Error(_) { return }
    expect found.periods.map(period => period.peaks[0].load.quarter) == [0, 20]
  })
}
