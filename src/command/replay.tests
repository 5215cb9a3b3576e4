// Runs the command on random towns, and replays both of its reports in the plain model.
import random
import server/scenarios
import ../model { Replay, Tariff, Town }
import ../supply { Supply }
import ./harness { Files, number }

with scenarios

test "the decisions are the plain model's" (seed: u32) {
  var rng = random.new(seed)
  var trial = Trial { town: model.random_town(edit rng, 3), drop_tenths: 10 * rng.below(11) }
  trial.draw_sites(edit rng, step_watts: 500, steps: 20)
  trial.expect_model_reports(edit rng)
}

test "with --plan-around, the decisions are the plain model's" (seed: u32) {
  var rng = random.new(seed)
  town = model.crowded_town(edit rng)
  var trial = Trial { town, drop_tenths: rng.below(10), plan_around: true }
  trial.draw_sites(edit rng, step_watts: 500, steps: 20)
  trial.expect_model_reports(edit rng)
}

test "with hours, both reports are the plain model's" (seed: u32) {
  var rng = random.new(seed)
  var trial = trial_with_clock(edit rng)
  trial.draw_sites(edit rng, step_watts: 500, steps: 12)
  trial.draw_hours(edit rng)
  trial.expect_model_reports(edit rng)
}

test "with minimums too, both reports are the plain model's" (seed: u32) {
  var rng = random.new(seed)
  var trial = trial_with_clock(edit rng)

  // These sites ask for more, so that many are reduced.
  trial.draw_sites(edit rng, step_watts: 3700, steps: 12)
  trial.draw_hours(edit rng)
  trial.draw_minimums(edit rng)
  trial.expect_model_reports(edit rng)
}

// `index` is its place in the file, and site 3 is named s3.
data Proposal {
  index: Int,
  cable: Int,
  watts: Int,
  priority: Int,
  hours: Tariff = Tariff {},
  min_watts: Int? = none,
}

// The input and the options for a run.
data Trial {
  town: Town,
  drop_tenths: Int,  // The allowed drop, in tenths of a percent.
  plan_around: Bool = false,
  sites: List<Proposal> = [],
  site_columns: List<Text> = ["site", "cable", "watts", "priority"],
}

// Its demand lasts up to five hours by a local clock. Half of these plan around broken limits.
fn trial_with_clock(edit rng: random.Rng) -> Trial {
  plan_around = rng.below(2) == 0
  town = if plan_around {
    model.crowded_town(edit rng, 20)
  } else {
    model.random_town(edit rng, 20)
  }

  Trial { town: town.with_random_clock(edit rng), drop_tenths: 10 * rng.below(6), plan_around }
}

// Each site asks for `step_watts` times a number from 1 to `steps`. Their priorities often tie.
fn Trial.draw_sites(edit self, edit rng: random.Rng, step_watts: Int, steps: Int) {
  for index in 0..rng.below(8) {
    @sites.push(Proposal {
      index,
      cable: rng.below(@town.lines.size),
      watts: step_watts * (1 + rng.below(steps)),
      priority: rng.below(4) - 1,
    })
  }
}

fn Trial.draw_hours(edit self, edit rng: random.Rng) {
  @site_columns.push("hours")
  for edit site in @sites { site.hours = @town.random_hours(edit rng) }
}

fn Trial.draw_minimums(edit self, edit rng: random.Rng) {
  @site_columns.push("min_watts")
  for edit site in @sites {
    minimums: List<Int?> = [none, 1, 500, 1000, 1400, 3700, site.watts]
    site.min_watts = minimums[rng.below(minimums.size)]
  }
}

fn Proposal.cell(self, column: Str) -> Text {
  match column {
    "site" => "s{@index}"
    "cable" => "c{@cable}"
    "watts" => "{@watts}"
    "priority" => "{@priority}"
    "hours" => @hours.written()
    "min_watts" => @min_watts.map(least => "{least}") else ""
    else => panic("the sites have no other column")
  }
}

fn Trial.files(self) -> Files {
  var sites = "{@site_columns.join(",")}\n"
  for site in @sites {
    sites.add("{@site_columns.map(column => site.cell(column)).join(",")}\n")
  }

  Files { cables: @town.cables_csv(), demand: @town.demand_csv(), sites }
}

// Checks the report on the sites, and then the one on the cables, within some random hours.
fn Trial.expect_model_reports(self, edit rng: random.Rng) {
  files = @files()
  max_drop = "--max-drop {@drop_tenths / 10}.{@drop_tenths % 10}"
  options = "{max_drop} {if @plan_around { "--plan-around" } else { "" }}"
  result = files.run(options)
  rows = result.stdout.lines()[1..]
  expect result.exit_code == 0 and rows.size == @sites.size

  allowed_drop = 400 * 400 * @drop_tenths * 1_000_000 / 1000
  if @plan_around {
    broken = @town.broken(allowed_drop)
    expect result.stderr.count("chargers: households alone break") == broken.size
    if broken.is_empty() { expect result == files.run(max_drop) }
  }

  var replay = Replay.new(@town, allowed_drop, @plan_around)
  for turn, site in @sites.sorted_by(each => (each.priority, each.index)) {
    (outcome, granted) = replay.decide(site.cable, site.watts, site.min_watts, site.hours)
    expect rows[turn].starts_with("s{site.index},c{site.cable},{site.watts},{outcome},")
    cells = rows[turn].split(',').list()
    expect_spare_cells(replay, site.cable, site.hours, cells[4..])
    if @site_columns.has("hours") { expect cells[8] == site.hours.written() }
    if @site_columns.has("min_watts") { expect number(cells[9]) == granted }
    if granted > 0 { replay.connect(site.cable, granted, site.hours) }
  }

  shown = @town.random_hours(edit rng)
  expect_cable_rows(replay, shown, files.rows("{options} --by-cable --hours '{shown.written()}'"))
}

fn expect_cable_rows(replay: Replay, hours: Tariff, rows: [Text]) {
  (town, planned) = (replay.town, replay.planned)
  expect rows.size == town.lines.size
  within = town.quarters_within(hours)
  for row in rows {
    cells = row.split(',').list()
    cable = number(cells[0][1..])
    peak = town.tightest("c{cable} load", hours)
    deepest = town.drop(cable, town.tightest("c{cable} voltage", hours))
    chargers = within.map(quarter => planned.load(cable, quarter) - town.load(cable, quarter))
    expect number(cells[2]) == town.load(cable, peak) and cells[3] == time_at(peak)
    expect cells[4] == "{Supply { volts: 400, max_drop: 0 }.drop_in_volts(deepest)}"
    expect chargers.max() == number(cells[5])
    expect_spare_cells(replay, cable, hours, cells[6..])
  }
}

// Checks a row's spare_w, limiting_cable, limit and limit_time.
fn expect_spare_cells(replay: Replay, cable: Int, hours: Tariff, cells: [Str]) {
  limit = "{cells[1]} {cells[2]}"
  replay.expect_spare(cable, hours, number(cells[0]), limit)
  expect cells[3] == time_at(replay.limit_quarter(limit, hours))
}

fn time_at(quarter: Int) -> Text { "{Moment.epoch() + 15m * quarter}".replace(".000", "") }
