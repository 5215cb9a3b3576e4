// The two reports, for sites with no hours or minimums.
import server/scenarios
import ./harness { Files, cables_header, number, sites_header, usual, usual_result }

with scenarios

test "sites are decided in priority order" { expect usual.run() == usual_result }

test "priorities are ordered over the whole range of numbers" {
  priorities = [Int.max_value(), 1 << 32, Int.min_value(), 1, -1]
  rows = priorities.map(priority => "{priority},elm,1,{priority}\n")
  decided = Files { ..usual, sites: sites_header + rows.join("") }.rows()
  expect decided.map(row => number(row.cut(',').0)) == priorities.sorted()
}

test "a voltage limit is given the time of the deepest drop, not of the peak load" {
  files = Files {
    ..usual,
    demand: "time,oak,main\n2026-01-01T00:00:00Z,9000,0\n2026-01-01T00:15:00Z,8900,9000\n",
    sites: "{sites_header}shop,oak,1,1\n",
  }

  expect files.rows() == ["shop,oak,1,accepted,36385,oak,voltage,2026-01-01T00:15:00Z"]
}

test "export counts as room, even beyond a cable's limit" {
  files = Files {
    cables: "{cables_header}mill,,10000,10.000\n",
    demand: "time,mill\n2026-01-15T18:00:00Z,-9000\n2026-01-15T18:15:00Z,-8000\n",
    sites: "{sites_header}yard,mill,18000,1\n",
  }

  expect files.rows() == ["yard,mill,18000,accepted,18000,mill,load,2026-01-15T18:15:00Z"]
}

test "it reports each cable's peak, and the room that's left on it" {
  expect usual.report("--by-cable") == """
    cable,limit_w,peak_w,peak_time,peak_drop_v,chargers_w,spare_w,limiting_cable,limit,limit_time
    main,100000,12000,2026-10-25T01:00:00Z,0.300,33000,55000,main,load,2026-10-25T01:00:00Z
    elm,30000,8000,2026-10-25T00:45:00Z,1.225,22000,0,elm,load,2026-10-25T00:45:00Z
    oak,60000,9000,2026-10-25T01:00:00Z,4.800,11000,24523,oak,voltage,2026-10-25T01:00:00Z

    """
}

test "drops are in volts at the nominal voltage that's given" {
  rows = usual.rows("--by-cable --volts 200")
  expect rows.map(row => "{row.split(',').list()[4]}") == ["0.600", "2.450", "9.600"]
}

test "--volts and --max-drop together set the room that the voltage leaves" {
  files = Files {
    cables: "{cables_header}lane,,20000,50.000\nfarm,lane,15000,150.000\n",
    demand: "time,farm\n2026-01-15T18:00:00Z,2300\n2026-01-15T18:15:00Z,4600\n",
    sites: "{sites_header}barn,farm,3700,1\n",
  }

  expect files.rows("--by-cable --volts 230 --max-drop 3.5") == [
    "lane,20000,4600,2026-01-15T18:15:00Z,1.000,3700,3830,farm,voltage,2026-01-15T18:15:00Z",
    "farm,15000,4600,2026-01-15T18:15:00Z,4.000,3700,957,farm,voltage,2026-01-15T18:15:00Z",
  ]
}

test "a peak keeps its time, off the quarter and at the ends of the calendar" {
  (first, second) = each(
    ("1969-12-31T23:52:30Z", "1970-01-01T00:07:30Z"),
    ("0000-01-01T00:00:00Z", "0000-01-01T00:15:00Z"),
    ("9999-12-31T23:44:59Z", "9999-12-31T23:59:59Z"),
  )

  files = Files { ..usual, demand: "time,elm\n{first},1\n{second},2\n" }
  expect files.rows("--by-cable")[0].starts_with("main,100000,2,{second},")
}

test "a report of several pieces has every row once" {
  names = List.filled_by(150, index => "{index}".pad_start(1000, 'x'))
  files = Files {
    ..usual,
    cables: usual.cables + names.map(name => "{name},,1,1\n").join(""),
    sites: usual.sites + names.map(name => "{name},elm,1,10\n").join(""),
  }

  for (option, usual_rows) in [("", 4), ("--by-cable", 3)] {
    expect files.rows(option)[usual_rows..].map(row => "{row.cut(',').0}") == names
  }
}
