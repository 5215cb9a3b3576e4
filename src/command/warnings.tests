// What a run says of input that's allowed, but may be a slip.
import random
import server/scenarios { start_command }
import ../model { Tariff }
import ./harness { Files, cables_header, hours_header, short_year, sites_header, usual }

with scenarios

// Returns what a run that succeeds says of its input, which is all that comes before any broken
// limits and the warning of a short year.
fn Files.notices(self, options: Str = "") -> List<Text> {
  result = @run(options)
  expect result.exit_code == 0
  lines = result.stderr.lines()
  end = lines.find_where(line => line.contains("households alone break") or line == short_year)
    else panic("the demand is less than a year")
  expect lines.all(line => line.starts_with("chargers: "))
  lines[..end].map(line => "{line.trim_prefix("chargers: ")}")
}

const street = "{cables_header}street,,10000,10\n"
const shop = "{sites_header}shop,street,5000,1\n"
const shop_accepted = "shop,street,5000,accepted,6000,street,load,2026-01-15T18:00:00Z"
const all_in_utc = "warning: the demand's times are all in UTC, so hours are taken as UTC too"

test "both reports warn of less than a year, just before the summary" {
  (quarters, warning) = each((35_039, "{short_year}\n"), (35_040, ""), (35_041, ""))
  rows = List.filled_by(quarters, quarter => "{Moment.epoch() + 15m * quarter},0\n")
  span = "{quarters.with_commas()} quarter hours from 1970-01-01T00:00:00Z"
  no_oak = `chargers: warning: the demand has no column for 1 end cable: "oak"`
  files = Files { ..usual, demand: "time,elm\n{rows.join("")}" }
  for option in ["", "--by-cable"] {
    result = files.run(option)
    expect result.exit_code == 0
    expect result.stderr == "{no_oak}\n{warning}chargers: accepted 3 of 4 sites, against {span}\n"
  }
}

test "an end cable with no column in the demand gets a warning" {
  files = Files {
    cables: street + "one,street,20000,1\ntwo,street,20000,1\n",
    demand: "time,one\n2026-01-15T18:00:00Z,4000\n",
    sites: shop,
  }

  expect files.rows() == [shop_accepted]
  expect files.notices() == [`warning: the demand has no column for 1 end cable: "two"`]
}

test "a column of zeros counts, a site doesn't, and only ten cables are named" {
  (homes, count, rest) = each(
    (12, "10", ""),
    (13, "11", " and 1 more"),
    (14, "12", " and 2 more"),
    (1012, "1,010", " and 1,000 more"),
  )

  services = List.filled_by(homes, home => "h{home + 1},street,20000,1\n")
  named = `"h1", "h3", "h5", "h6", "h7", "h8", "h9", "h10", "h11", "h12"`
  files = Files {
    cables: street + services.join(""),
    demand: "time,h2,h4\n2026-01-15T18:00:00Z,4000,0\n",
    sites: shop.replace("street", "h1"),
  }

  expect files.rows() == ["shop,h1,5000,accepted,6000,street,load,2026-01-15T18:00:00Z"]
  expect files.notices()
    == ["warning: the demand has no column for {count} end cables: {named}{rest}"]
}

test "a site's hours get a warning if the demand is all in UTC" {
  files = Files {
    cables: street,
    demand: """
      time,street
      2026-07-01T22:45:00Z,9000
      2026-07-01T23:00:00+00:00,1000
      2026-07-01T23:15:00Z,1200

      """,
    sites: "{hours_header}taxis,street,7400,1,23:00-23:30\n",
  }

  expect files.rows()
    == ["taxis,street,7400,accepted,8800,street,load,2026-07-01T23:15:00Z,23:00-23:30"]
  expect files.notices() == [all_in_utc]
}

test "--hours gets a warning if the demand is all in UTC" {
  files = Files {
    cables: street,
    demand: "time,street\n2026-07-01T22:45:00Z,9000\n2026-07-01T23:00:00Z,1000\n",
    sites: shop,
  }

  options = "--by-cable --hours 23:00-23:15"
  expect files.rows(options)
    == ["street,10000,1000,2026-07-01T23:00:00Z,0.025,0,9000,street,load,2026-07-01T23:00:00Z"]
  expect files.notices(options) == [all_in_utc]
}

test "several cables with no parent are named" {
  files = Files {
    cables: street + "one,street,20000,1\ntwo,,20000,1\n",
    demand: "time,one,two\n2026-01-15T18:00:00Z,4000,4000\n",
    sites: shop,
  }

  expect files.rows() == [shop_accepted]
  expect files.notices() == [`2 cables start at the substation: "street", "two"`]
}

test "columns of the sites that are ignored get a warning" {
  files = Files {
    cables: street,
    demand: "time,street\n2026-01-15T18:00:00Z,9000\n2026-01-15T18:15:00Z,1000\n",
    sites: "site,cable,watts,priority,Hours,,notes\ntaxis,street,7400,1,18:15-18:30,,rank\n",
  }

  expect files.rows() == ["taxis,street,7400,refused,1000,street,load,2026-01-15T18:00:00Z"]
  expect files.notices() == [`warning: ignoring 2 columns of the sites: "Hours", "notes"`]
}

// Two of its names have line breaks.
const every_slip = Files {
  cables: street + "\"back\nlane\",,20000,1\n",
  demand: "time,street\n2026-01-15T18:00:00Z,4000\n",
  sites: "site,cable,watts,priority,hours,\"min\nwatts\"\npub,street,1,1,18:00-18:15,\n",
}

test "each slip takes one line, in order, even if a name has a line break" {
  expect every_slip.notices(each("", "--by-cable")) == [
    `warning: the demand has no column for 1 end cable: "back\x0alane"`,
    all_in_utc,
    `2 cables start at the substation: "street", "back\x0alane"`,
    `warning: ignoring 1 column of the sites: "min\x0awatts"`,
  ]
}

test "no slip is mentioned unless there's a report" {
  result = every_slip.run("--by-cable --hours 18:00-18:30")
  expect result.exit_code == 1 and result.stderr.lines().size == 1

  every_slip.on_disk(() => {
    process = start_command("cables demand sites")
    process.close_output()
    expect process.wait_for_exit(1m) == 3 and process.stderr().lines().size == 1
  })
}

// Returns the sites' own columns, shuffled among some that are unnamed, misspelled or unknown.
fn random_site_columns(edit rng: random.Rng) -> List<Text> {
  own: List<Text> = ["site", "cable", "watts", "priority", "hours", "min_watts"]
  var others: List<Text> = ["", "", " ", "parent", "granted_w", "notes, if any"]
  for name in own {
    others += [name.upper_ascii(), " {name}", "{name} ", "{name[1..]}"]
  }

  rng.shuffle(edit others)

  var columns = own + others[..[0, 1, 2, 11, 20][rng.below(5)]]
  rng.shuffle(edit columns)
  columns
}

fn quoted_row(cells: [Text]) -> Text { "\"{cells.join(`","`)}\"\n" }

test "both reports say just what the plain model does of their input" (seed: u32) {
  var rng = random.new(seed)
  max_size = [3, 8, 100][rng.below(3)]
  town = model.random_town(edit rng, 6, max_size).with_stray_offset(edit rng)
  columns = random_site_columns(edit rng)
  var sites = quoted_row(columns), hours = List<Tariff>()
  for index in 0..rng.below(3) {
    hours.push(town.random_hours(edit rng))
    cable = rng.below(town.lines.size)
    sites.add(quoted_row(columns.map(name => match name {
      "site" => "s{index}"
      "cable" => "c{cable}"
      "hours" => hours[index].written()
      else => "5000"
    })))
  }

  // The cables have an extra column, which isn't to be mentioned.
  cables = town.cables_csv().replace("\n", ",owner\n")
  files = Files { cables, demand: town.varied_demand_csv(edit rng), sites }

  options = "--threads {1 + rng.below(4)} {["", "--plan-around"][rng.below(2)]}"
  shown = town.random_hours(edit rng)
  expect files.notices(options) == town.notices(hours, columns)
  expect files.notices("{options} --by-cable --hours '{shown.written()}'")
    == town.notices(hours + [shown], columns)
}
