// Which files are read, and which are refused.
import server/scenarios { CommandResult, run_command, write_file }
import ./harness { Files, cables_header, sites_header, usual, usual_result }

with scenarios

// Whole, these leave 4,400 W for a site of 7,400.
const lane = Files {
  cables: "{cables_header}lane,,10000,310.000\n",
  demand: "time,lane\n2026-01-15T18:00:00Z,5600\n",
  sites: "{sites_header}shop,lane,7400,12\n",
}

const out_of_step = "the time isn't 15 minutes after the previous row's, on line 4"

fn as_spreadsheet(lines: [Str]) -> Text { "\u{feff}{lines.join("\r\n")}\r\n" }

fn cut_message(line: Int) -> Text {
  "there's no line break after line {line}, so the file may have been cut short; "
    + "if it's whole, add a line break at its end"
}

test "a byte-order mark, CR LF and blank lines change nothing" {
  demand = "\u{feff}" + usual.demand.replace("\n", "\r\n\r\n")
  expect Files { ..usual, demand }.run() == usual_result
}

test "a file may end with LF or CR LF" {
  ending = each("\n", "\r\n")
  files = Files {
    cables: lane.cables.replace("\n", ending),
    demand: lane.demand.replace("\n", ending),
    sites: lane.sites.replace("\n", ending),
  }

  expect files.rows() == ["shop,lane,7400,refused,4400,lane,load,2026-01-15T18:00:00Z"]
}

test "a spreadsheet's files are read, and their names are printed exactly" {
  files = Files {
    cables: as_spreadsheet([
      "parent,cable,milliohms,limit_w",
      `main,"elm, north",20,10000`,
      ",,,",
      ",main,10,30000",
    ]),
    demand: as_spreadsheet([
      `time,"elm, north","elm, north"`,
      `"2026-01-15T18:00:00Z","1000","1500"`,
      "",
      `2026-01-15T18:15:00Z,"2000",400`,
    ]),
    sites: as_spreadsheet([
      "site,cable,watts,priority",
      `"The ""Bell""","elm, north",7400,1`,
      ",,,",
      "=1+1,main,22000,1",
    ]),
  }

  result = files.run()
  expect result.exit_code == 0 and result.stderr.contains("accepted 1 of 2 sites")
  expect result.stdout.lines()[1..] == [
    `"The ""Bell""","elm, north",7400,accepted,7500,"elm, north",load,2026-01-15T18:00:00Z`,
    "=1+1,main,22000,refused,20100,main,load,2026-01-15T18:00:00Z",
  ]
}

test "a loop of cables gives an error and no report" {
  lane.expect_refused(
    "cables",
    lane.cables + "ash,beech,10000,1\nbeech,ash,10000,1\n",
    `the cable "ash" doesn't lead back to the substation, because its parents form a loop`,
  )
}

test "a missing quarter hour is found when threads share the demand" {
  demand = lane.demand + "2026-01-15T18:15:00Z,2000\n2026-01-15T18:45:00Z,3000\n"
  expect Files { ..lane, demand }.run("--threads 3")
    == CommandResult { exit_code: 1, stderr: "chargers: demand: {out_of_step}\n" }
}

test "damaged demand gives an error and no report" {
  cases: List<(Text, Text)> = [
    ("", "the file is empty"),
    ("time,elm\n", "there are no quarter hours"),
    ("time,ash\n", `there's no cable "ash", on line 1`),
    (usual.demand.replace(",500\n", "\n"), "expected 4 cells, but found 3, on line 4"),
    (
      usual.demand.replace("2000,9000", "2000000000,9000"),
      "the households' demand and export add up to more than 2 GW, on line 3",
    ),
    (usual.demand.replace("01:15:00+00", "01:30:00+00"), out_of_step),
    (usual.demand.replace("01:15:00+00", "01:00:00+00"), out_of_step),
    (usual.demand.replace("01:15:00+00", "01:15:00+01"), out_of_step),
  ]

  for (demand, message) in cases { usual.expect_refused("demand", demand, message) }
}

test "a mistake in the sites gives an error and no report" {
  (row, message) = each(
    ("shop,elm,1,1\n", `the site "shop" is listed twice`),
    ("x,ash,1,1\n", `the site "x" is on a cable that isn't listed`),
    ("x,elm,0,1\n", "watts: must be from 1 to 2000000000, on line 6"),
  )

  usual.expect_refused("sites", usual.sites + row, message)
}

test "a file that's cut inside its last number gives no report" {
  lane.expect_refused("cables", lane.cables.trim_suffix("10.000\n"), cut_message(2))
  lane.expect_refused("demand", lane.demand.trim_suffix("00\n"), cut_message(2))
  lane.expect_refused("sites", lane.sites.trim_suffix("2\n"), cut_message(2))
}

test "any file that's cut anywhere inside a line gives no report" {
  (file, text) = each(("cables", lane.cables), ("demand", lane.demand), ("sites", lane.sites))
  ending = each("\n", "\r\n")
  whole = text.replace("shop", "café").replace("\n", ending).into_bytes()
  for size in 1..whole.size {
    kept = whole[..size]
    if not kept.ends_with("\n") {
      lane.expect_refused(file, kept, cut_message(kept.split('\n').count()))
    }
  }
}

test "a cut after a line break in a quoted name gives no report" {
  (file, text) = each(
    ("cables", "parent,limit_w,milliohms,cable\n,1,1,elm\n,1,1,\"oak\n"),
    ("sites", "cable,watts,priority,site\nelm,1,1,pub\nelm,1,1,\"shop\n"),
  )

  usual.expect_refused(file, text, "a quote isn't closed, on line 3")
}

test "a file that's cut to nothing gives no report" {
  usual.expect_refused("sites", "", "site: there's no column with this name, on line 1")
  usual.expect_refused("cables", "", "cable: there's no column with this name, on line 1")
}

test "a mistake in the cables is reported before one in the sites" {
  Files { ..usual, sites: "" }.expect_refused(
    "cables",
    "",
    "cable: there's no column with this name, on line 1",
  )
}

test "a name in Windows-1252 is a mistake on its line" {
  contents = concat([usual.sites, "caf", [u8(0xe9)], ",elm,1,1\n"])
  usual.expect_refused("sites", contents, "the text isn't UTF-8, on line 6")
}

test "a stray byte anywhere in any file is a mistake on its line" (place: u8, byte: u8) {
  (file, text) = each(("cables", usual.cables), ("demand", usual.demand), ("sites", usual.sites))
  at = Int(place) % text.size
  line = text[..at].split('\n').count()
  contents = concat([text[..at], [byte | 0x80], text[at..]])
  usual.expect_refused(file, contents, "the text isn't UTF-8, on line {line}")
}

test "a bad file exits with 1, and a missing one with 2" {
  usual.expect_refused("cables", cables_header, "there are no cables")
  usual.on_disk(() => {
    expect run_command("cables x sites")
      == CommandResult { exit_code: 2, stderr: "chargers: x: no such file or folder\n" }
  })
}

test "any file that can't be read exits with 2" {
  (file, unreadable) = (each("cables", "demand", "sites"), each("missing", "folder"))
  usual.on_disk(() => {
    write_file("folder/file", "")
    result = run_command("cables demand sites".replace(file, unreadable))
    expect result.exit_code == 2 and result.stdout == ""
    expect result.stderr.starts_with("chargers: {unreadable}: ")
  })
}
