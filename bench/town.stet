// Prints one of the three files for a town of 40,000 homes, to time the tool on.
//
//     stet build bench/town.stet -o tmp/town
//     for file in cables demand sites; do tmp/town $file > tmp/$file.csv; done
//
// A year of demand is 5.6 GB.
import cli
import io
import math { tau }
import random

const transformers = 200
const feeders_each = 4
const sections_each = 12
const sections = transformers * feeders_each * sections_each
const homes = 40_000
const sites = 10_000
const quarters_per_day = 96
const quarters_per_year = 365 * quarters_per_day

type Table = cables | demand | sites

// Every site is on all day, or has one of a few tariffs, or has hours of its own.
type Charging = always | tariffs | own

const tariffs: List<Text> = [
  "",
  "00:00-06:00",
  "23:30-05:30",
  "00:30-07:30",
  "23:30-06:00 10:00-15:00",
]

// Prints a file for a made-up town.
data Options {
  table: Table,
  quarters: Size = quarters_per_year,  // the number of rows of demand
  hours: Charging = :always,           // when the sites charge
}

Options is cli.Cli { table as "FILE", hours as "--hours" }

// `solar` is what its panels give in full sun, in watts.
data Home { name: Text, scale: F64, solar: F64 }

fn feeder_name(feeder: Int) -> Text { "tx{feeder / feeders_each}-f{feeder % feeders_each}" }

fn section_name(section: Int) -> Text {
  "{feeder_name(section / sections_each)}-s{section % sections_each}"
}

fn print_cable(name: Str, parent: Str, limit: Int, milliohms: F64) {
  Console.print("{name},{parent},{limit},{milliohms.to_fixed(3)}")
}

fn print_cables(edit rng: random.Rng) {
  Console.print("cable,parent,limit_w,milliohms")
  for transformer in 0..transformers {
    print_cable("tx{transformer}", "", 450_000 + 50_000 * rng.below(4), 3.0 + 3.0 * rng.float())
  }

  for feeder in 0..transformers * feeders_each {
    print_cable(feeder_name(feeder), "tx{feeder / feeders_each}", 220_000, 4.0 + 6.0 * rng.float())
  }

  for section in 0..sections {
    rank = section % sections_each
    parent = if rank == 0 {
      feeder_name(section / sections_each)
    } else {
      section_name(section - 1 - rng.below(min(rank, 3)))
    }

    print_cable(section_name(section), parent, 190_000, 3.0 + 7.0 * rng.float())
  }

  for home in 0..homes {
    print_cable("home{home}", section_name(rng.below(sections)), 23_000, 10.0 + 30.0 * rng.float())
  }
}

fn clock_text(quarter: Int) -> Text {
  "{(quarter / 4 % 24).zero_pad(2)}:{(quarter % 4 * 15).zero_pad(2)}"
}

// Returns a site's last cell, with the comma before it.
fn hours_cell(charging: Charging, edit rng: random.Rng) -> Text {
  match charging {
    :always => ""
    :tariffs => ",{tariffs[rng.below(tariffs.size)]}"
    :own => {
      start = rng.below(quarters_per_day)
      ",{clock_text(start)}-{clock_text(start + 1 + rng.below(quarters_per_day - 1))}"
    }
  }
}

fn print_sites(charging: Charging, edit rng: random.Rng) {
  Console.print("site,cable,watts,priority{if charging is :always { "" } else { ",hours" }}")
  for site in 0..sites {
    watts = [7000, 11_000, 22_000, 50_000][rng.below(4)]
    row = "site{site},{section_name(rng.below(sections))},{watts},{rng.below(100)}"
    Console.print(row + hours_cell(charging, edit rng))
  }
}

// A bell curve that's 1 at the hour `middle`.
fn bump(hour: F64, middle: F64, width: F64) -> F64 { (-((hour - middle) / width).powi(2)).exp() }

fn print_demand(quarters: Size, edit rng: random.Rng) {
  var columns = List<Home>()
  for home in 0..homes {
    solar = if rng.below(100) < 22 { 2000.0 + 3000.0 * rng.float() } else { 0.0 }
    columns.push(Home { name: "home{home}", scale: 0.5 + rng.float(), solar })
  }

  rng.shuffle(edit columns)
  io.write_stdout("time,{columns.map(home => home.name).join(",")}\n")

  new_year = Moment.from_seconds(1_767_225_600)
  for quarter in 0..quarters {
    hour = F64(quarter % quarters_per_day) / 4.0
    winter = (tau * F64(quarter) / F64(quarters_per_year)).cos()
    mean =
      (170.0 + 230.0 * bump(hour, 8.0, 1.5) + 750.0 * bump(hour, 18.5, 2.3)) * (1.0 + 0.3 * winter)
    sun = bump(hour, 12.5, 2.6) * (0.7 - 0.3 * winter)

    var row = "{new_year + 15m * quarter}"
    for home in columns {
      used = 25.0 + mean * home.scale * (0.15 - 0.85 * (1.0 - 0.9999 * rng.float()).ln())
      made = sun * home.solar * (0.5 + 0.5 * rng.float())
      row.add(",{(used - made).round().to_int() else panic("a home's watts are few")}")
    }

    io.write_stdout(row + "\n")
  }
}

fn main() -> u8 {
  options = cli.read<Options>("town", reject_repeats: true) catch e { return cli.report(e) }
  var rng = random.new(1)
  match options.table {
    :cables => print_cables(edit rng)
    :demand => print_demand(options.quarters, edit rng)
    :sites => print_sites(options.hours, edit rng)
  }

  0
}
