// Sites that have hours, and --hours.
import server/scenarios { CommandResult }
import ./harness { Files, cables_header, hours_header, usual }

with scenarios

const street = "{cables_header}street,,20000,10\n"

const night_street = Files {
  cables: street,
  demand: """
    time,street
    2026-01-15T23:15:00Z,15000
    2026-01-15T23:30:00Z,9000
    2026-01-15T23:45:00Z,4000
    2026-01-16T00:00:00Z,3000
    2026-01-16T00:15:00Z,5000
    2026-01-16T00:30:00Z,6000

    """,
  sites: """
    site,cable,watts,priority,hours
    shop,street,7400,1,
    depot,street,11000,2,23:45-00:15
    flats,street,14000,3,00:15-00:45
    taxis,street,7400,4,23:30-24:00
    lamp,street,1,5,

    """,
}

const morning_farms = Files {
  cables: """
    cable,parent,limit_w,milliohms
    main,,200000,100
    farm,main,60000,300
    mill,main,90000,50

    """,
  demand: """
    time,farm,mill
    2026-01-15T09:45:00Z,20000,2000
    2026-01-15T10:00:00Z,16000,1000
    2026-01-15T10:15:00Z,16000,1000
    2026-01-15T10:30:00Z,10000,3000

    """,
  sites: """
    site,cable,watts,priority,hours
    works,mill,22000,1,10:00-10:30 10:15-10:45
    barn,farm,3700,2,09:45-10:15 10:30-10:45
    dairy,farm,7400,3,10:30-10:45

    """,
}

const clocks_go_back = Files {
  cables: street,
  demand: """
    time,street
    2026-10-25T00:45:00+01:00,18000
    2026-10-25T01:00:00+01:00,5000
    2026-10-25T01:15:00+01:00,4000
    2026-10-25T01:30:00+01:00,3000
    2026-10-25T01:45:00+01:00,2000
    2026-10-25T01:00:00Z,9000
    2026-10-25T01:15:00Z,7000

    """,
  sites: """
    site,cable,watts,priority,hours
    depot,street,11000,1,01:00-01:15
    flats,street,14000,2,01:15-02:00
    late,street,2000,3,00:45-01:00

    """,
}

const evening_overload = Files {
  cables: street,
  demand: """
    time,street
    2026-01-15T21:30:00Z,23000
    2026-01-15T21:45:00Z,21000
    2026-01-15T22:00:00Z,8000
    2026-01-15T22:15:00Z,6000

    """,
  sites: """
    site,cable,watts,priority,hours
    shop,street,3700,1,21:45-22:15
    depot,street,11000,2,22:00-22:30
    lamp,street,500,3,

    """,
}

const off_the_quarter = "hours are given, so the time must be on a quarter hour"

test "sites whose hours don't meet use the same capacity" {
  expect night_street.report() == """
    site,cable,watts,decision,spare_w,limiting_cable,limit,limit_time,hours
    shop,street,7400,refused,5000,street,load,2026-01-15T23:15:00Z,
    depot,street,11000,accepted,16000,street,load,2026-01-15T23:45:00Z,23:45-00:15
    flats,street,14000,accepted,14000,street,load,2026-01-16T00:30:00Z,00:15-00:45
    taxis,street,7400,refused,5000,street,load,2026-01-15T23:45:00Z,23:30-24:00
    lamp,street,1,refused,0,street,load,2026-01-16T00:30:00Z,

    """
}

test "overlapping ranges draw once, and an acceptance can move the deepest drop" {
  expect morning_farms.report() == """
    site,cable,watts,decision,spare_w,limiting_cable,limit,limit_time,hours
    works,mill,22000,accepted,31000,farm,voltage,2026-01-15T10:00:00Z,10:00-10:30 10:15-10:45
    barn,farm,3700,refused,2250,farm,voltage,2026-01-15T10:00:00Z,09:45-10:15 10:30-10:45
    dairy,farm,7400,accepted,7750,farm,voltage,2026-01-15T10:30:00Z,10:30-10:45

    """
}

test "hours follow the written clock, so a repeated hour counts twice" {
  expect clocks_go_back.report() == """
    site,cable,watts,decision,spare_w,limiting_cable,limit,limit_time,hours
    depot,street,11000,accepted,11000,street,load,2026-10-25T01:00:00Z,01:00-01:15
    flats,street,14000,refused,13000,street,load,2026-10-25T01:15:00Z,01:15-02:00
    late,street,2000,accepted,2000,street,load,2026-10-24T23:45:00Z,00:45-01:00

    """
}

// The flats have 6,000 W on both of their cables, in different periods. The barn has 9,000 W by
// both load and voltage.
test "a tie goes to the cable nearer the substation, and then to its load" {
  files = Files {
    cables: """
      cable,parent,limit_w,milliohms
      street,,20000,10.000
      close,street,10000,10.000
      lane,,9600,1000.000

      """,
    demand: """
      time,street,close,lane
      2026-01-15T18:00:00Z,0,4000,600
      2026-01-15T18:15:00Z,14000,0,0

      """,
    sites: "{hours_header}flats,close,7400,1,\nbarn,lane,7400,2,18:00-18:15\n",
  }

  expect files.rows() == [
    "flats,close,7400,refused,6000,street,load,2026-01-15T18:15:00Z,",
    "barn,lane,7400,accepted,9000,lane,load,2026-01-15T18:00:00Z,18:00-18:15",
  ]
}

test "by default, an evening overload refuses a night site" {
  result = evening_overload.run()
  expect result.exit_code == 0 and result.stderr.contains("--plan-around")
  expect result.stdout == """
    site,cable,watts,decision,spare_w,limiting_cable,limit,limit_time,hours
    shop,street,3700,refused,0,street,load,2026-01-15T21:30:00Z,21:45-22:15
    depot,street,11000,refused,0,street,load,2026-01-15T21:30:00Z,22:00-22:30
    lamp,street,500,refused,0,street,load,2026-01-15T21:30:00Z,

    """
}

test "with --plan-around, it stops only the sites whose hours it's in" {
  result = evening_overload.run("--plan-around")
  expect result.exit_code == 0 and result.stderr.count("households alone") == 1
  expect result.stderr.contains(`load limit of "street" at 2026-01-15T21:30:00Z`)
  expect result.stdout == """
    site,cable,watts,decision,spare_w,limiting_cable,limit,limit_time,hours
    shop,street,3700,refused,0,street,load,2026-01-15T21:45:00Z,21:45-22:15
    depot,street,11000,accepted,12000,street,load,2026-01-15T22:00:00Z,22:00-22:30
    lamp,street,500,refused,0,street,load,2026-01-15T21:30:00Z,

    """
}

test "a column of hours is in the report even if it gives none" {
  header = "site,cable,watts,decision,spare_w,limiting_cable,limit,limit_time,hours\n"
  var files = Files {
    ..usual,
    demand: "time,elm\n2026-01-15T18:07:00Z,1000\n",
    sites: hours_header,
  }

  expect files.report() == header

  files.sites = "\u{feff}hours,site,cable,watts,priority\n\"\",pub,elm,1,1\n"
  expect files.report() == header + "pub,elm,1,accepted,29000,elm,load,2026-01-15T18:07:00Z,\n"
}

test "hours that are badly formed name the site" {
  hours = each("01:00-01:00", "24:00-01:15", "01:00-01:10", "01:00-01:15 ", " ", "night")
  usual.expect_refused(
    "sites",
    "{hours_header}pub,elm,1,1,{hours}\n",
    `the hours of the site "pub" must be ranges between two different quarter hours, `
      + "such as 23:30-06:00 10:00-15:00",
  )
}

test "hours that the demand doesn't cover name the site" {
  hours = each("00:00-01:00", "00:00-24:00")
  night_street.expect_refused(
    "sites",
    "{hours_header}depot,street,11000,1,23:30-00:30\nschool,street,3700,2,{hours}\n",
    `the hours of the site "school" include 00:45, but the demand has no row at that time`,
  )
}

test "with hours, a row's written time has to be on a quarter hour" {
  files = Files { ..usual, sites: "{hours_header}pub,elm,1,1,18:00-18:15\n" }
  rows = "time,elm\n2026-01-15T18:00:00Z,1\n2026-01-15T18:22:00+00:07,1\n"
  files.expect_refused("demand", rows, "{off_the_quarter}, on line 3")
}

test "a cable's chargers are the most that are on at once" {
  expect night_street.report("--by-cable {each("", "--hours=")}") == """
    cable,limit_w,peak_w,peak_time,peak_drop_v,chargers_w,spare_w,limiting_cable,limit,limit_time
    street,20000,15000,2026-01-15T23:15:00Z,0.375,14000,0,street,load,2026-01-16T00:30:00Z

    """
}

test "--hours confines the peaks, the chargers and the spare capacity" {
  expect morning_farms.report("--by-cable --hours 10:00-10:30") == """
    cable,limit_w,peak_w,peak_time,peak_drop_v,chargers_w,spare_w,limiting_cable,limit,limit_time
    main,200000,17000,2026-01-15T10:00:00Z,4.250,22000,9000,farm,voltage,2026-01-15T10:00:00Z
    farm,60000,16000,2026-01-15T10:00:00Z,16.250,0,2250,farm,voltage,2026-01-15T10:00:00Z
    mill,90000,1000,2026-01-15T10:00:00Z,4.375,22000,9000,farm,voltage,2026-01-15T10:00:00Z

    """
}

test "an overload outside --hours leaves nothing to spare, unless it's planned around" {
  expect evening_overload.rows("--by-cable --hours 22:00-22:30")[0]
    == "street,20000,8000,2026-01-15T22:00:00Z,0.200,0,0,street,load,2026-01-15T21:30:00Z"
  expect evening_overload.rows("--by-cable --hours 22:00-22:30 --plan-around")[0]
    == "street,20000,8000,2026-01-15T22:00:00Z,0.200,11000,1000,street,load,2026-01-15T22:00:00Z"
}

test "--hours that are badly formed, or without --by-cable, exit with 2" {
  options = each("--hours 01:00-01:15", "--by-cable --hours 01:00-01:00", "--by-cable --hours 1-2")
  result = usual.run(options)
  expect result.exit_code == 2 and result.stdout == "" and result.stderr.contains("--hours")
}

test "--hours needs a demand that covers them, and is on quarter hours" {
  (time, message) = each(
    ("18:00", "the ranges of --hours include 18:15, but the demand has no row at that time"),
    ("18:01", "demand: {off_the_quarter}, on line 2"),
  )

  files = Files { ..usual, demand: "time,elm\n2026-01-15T{time}:00Z,1\n" }
  expect files.run("--by-cable --hours 18:00-18:30")
    == CommandResult { exit_code: 1, stderr: "chargers: {message}\n" }
}
