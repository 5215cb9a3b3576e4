// Limits that the households break by themselves, with and without --plan-around.
import server/scenarios { CommandResult }
import ./harness { Files, short_year, sites_header, usual }

with scenarios

test "a limit that households break refuses every site, and is named" {
  files = Files {
    ..usual,
    cables: usual.cables.replace("30000", "3499"),
    sites: "{sites_header}shop,oak,1,1\n",
  }

  result = files.run("--volts 230 --max-drop 3.5")
  expect result.exit_code == 0
  expect result.stdout.lines()[1] == "shop,oak,1,refused,0,elm,load,2026-10-25T00:45:00Z"
  warning = "chargers: no site can be accepted: households alone break the"
  expect result.stderr == """
    {warning} load limit of "elm" at 2026-10-25T00:45:00Z
    {warning} export limit of "elm" at 2026-10-25T01:15:00Z
    {warning} voltage limit of "oak" at 2026-10-25T01:00:00Z
    chargers: with --plan-around, a broken limit stops only the sites that would make it worse
    {short_year}
    chargers: accepted 0 of 1 site, against 3 quarter hours from 2026-10-25T00:45:00Z

    """
}

// The house is a watt over its limit, and the barn exports a watt too much.
const overloaded_house = Files {
  cables: """
    cable,parent,limit_w,milliohms
    transformer,,100000,4.000
    elm,transformer,60000,20.000
    house,elm,10000,30.000
    solar-barn,transformer,20000,30.000

    """,
  demand: """
    time,elm,house,solar-barn
    2026-01-15T18:00:00Z,5000,9000,-20001
    2026-01-15T18:15:00Z,6000,10001,1000

    """,
  sites: """
    site,cable,watts,priority
    drive,house,3700,1
    surgery,elm,22000,2
    barn,solar-barn,11000,3
    flats,elm,22000,4

    """,
}

test "by default, an overloaded house refuses the sites in every street" {
  result = overloaded_house.run()
  expect result.exit_code == 0 and result.stderr.count("--plan-around") == 1
  expect result.stdout == """
    site,cable,watts,decision,spare_w,limiting_cable,limit,limit_time
    drive,house,3700,refused,0,house,load,2026-01-15T18:15:00Z
    surgery,elm,22000,refused,0,house,load,2026-01-15T18:15:00Z
    barn,solar-barn,11000,refused,0,house,load,2026-01-15T18:15:00Z
    flats,elm,22000,refused,0,house,load,2026-01-15T18:15:00Z

    """
}

test "with --plan-around, it refuses only the site beneath it" {
  expect overloaded_house.run("--plan-around") == CommandResult {
    stdout: """
      site,cable,watts,decision,spare_w,limiting_cable,limit,limit_time
      drive,house,3700,refused,0,house,load,2026-01-15T18:15:00Z
      surgery,elm,22000,accepted,43999,elm,load,2026-01-15T18:15:00Z
      barn,solar-barn,11000,accepted,19000,solar-barn,load,2026-01-15T18:15:00Z
      flats,elm,22000,refused,21999,elm,load,2026-01-15T18:15:00Z

      """,
    stderr: """
      chargers: households alone break the load limit of "house" at 2026-01-15T18:15:00Z
      chargers: households alone break the export limit of "solar-barn" at 2026-01-15T18:00:00Z
      {short_year}
      chargers: accepted 2 of 4 sites, against 2 quarter hours from 2026-01-15T18:00:00Z

      """,
  }

  expect overloaded_house.report("--plan-around --by-cable") == """
    cable,limit_w,peak_w,peak_time,peak_drop_v,chargers_w,spare_w,limiting_cable,limit,limit_time
    transformer,100000,17001,2026-01-15T18:15:00Z,0.170,33000,49999,transformer,load,2026-01-15T18:15:00Z
    elm,60000,16001,2026-01-15T18:15:00Z,0.970,22000,21999,elm,load,2026-01-15T18:15:00Z
    house,10000,10001,2026-01-15T18:15:00Z,1.720,0,0,house,load,2026-01-15T18:15:00Z
    solar-barn,20000,1000,2026-01-15T18:15:00Z,0.245,11000,8000,solar-barn,load,2026-01-15T18:15:00Z

    """
}

// North and south share only the busbar, which has no resistance.
const low_voltage_farm = Files {
  cables: """
    cable,parent,limit_w,milliohms
    busbar,,500000,0.000
    north,busbar,200000,10.000
    farm,north,50000,500.000
    green,north,50000,10.000
    south,busbar,200000,100.000

    """,
  demand: """
    time,farm,green,south
    2026-01-15T18:00:00Z,10000,2000,6000
    2026-01-15T18:15:00Z,20000,3000,4000

    """,
  sites: """
    site,cable,watts,priority
    pub,green,7400,1
    station,south,50000,2
    depot,south,40001,3
    yard,busbar,150000,4

    """,
}

test "with --plan-around, a low voltage stops the sites that share resistance" {
  result = low_voltage_farm.run("--plan-around")
  expect result.exit_code == 0 and result.stderr.contains(`voltage limit of "farm"`)
  expect result.stdout == """
    site,cable,watts,decision,spare_w,limiting_cable,limit,limit_time
    pub,green,7400,refused,0,farm,voltage,2026-01-15T18:15:00Z
    station,south,50000,accepted,90000,south,voltage,2026-01-15T18:00:00Z
    depot,south,40001,refused,40000,south,voltage,2026-01-15T18:00:00Z
    yard,busbar,150000,accepted,423000,busbar,load,2026-01-15T18:15:00Z

    """
}
