// The examples in README.md, on the files in example/.
import server/scenarios { CommandResult, run_command }
import ../main { with_machine }
import ./harness { short_year }

with scenarios

const example = embed "../../example/"

fn expect_example(sites: Str, expected: CommandResult) {
  with_machine(example, () => {
    expect run_command("cables.csv demand.csv {sites}") == expected
  })
}

test "the README's example" {
  expect_example("sites.csv", CommandResult {
    stdout: """
      site,cable,watts,decision,spare_w,limiting_cable,limit,limit_time
      surgery,elm-close,22000,accepted,24800,elm-close,load,2026-01-15T17:45:00Z
      flats,elm-close,7400,refused,2800,elm-close,load,2026-01-15T17:45:00Z
      farm-shop,farm-lane,22000,refused,7925,farm-lane,voltage,2026-01-15T18:00:00Z
      station,station-road,50000,accepted,59200,transformer,load,2026-01-15T18:00:00Z
      library,high-street,11000,refused,9200,transformer,load,2026-01-15T18:00:00Z

      """,
    stderr: """
      {short_year}
      chargers: accepted 2 of 5 sites, against 4 quarter hours from 2026-01-15T17:30:00Z

      """,
  })
}

test "the README's example with hours" {
  expect_example("sites-with-hours.csv", CommandResult {
    stdout: """
      site,cable,watts,decision,spare_w,limiting_cable,limit,limit_time,hours
      surgery,elm-close,22000,accepted,24800,elm-close,load,2026-01-15T17:45:00Z,17:30-18:00
      flats,elm-close,7400,accepted,28000,elm-close,load,2026-01-15T18:15:00Z,18:00-18:30
      farm-shop,farm-lane,22000,refused,9330,farm-lane,voltage,2026-01-15T18:00:00Z,
      station,station-road,50000,accepted,66300,station-road,load,2026-01-15T18:15:00Z,
      library,high-street,11000,accepted,24800,transformer,load,2026-01-15T18:15:00Z,17:30-17:45 18:15-18:30

      """,
    stderr: """
      chargers: warning: the demand's times are all in UTC, so hours are taken as UTC too
      {short_year}
      chargers: accepted 4 of 5 sites, against 4 quarter hours from 2026-01-15T17:30:00Z

      """,
  })
}

test "the README's example with minimums" {
  expect_example("sites-with-minimums.csv", CommandResult {
    stdout: """
      site,cable,watts,decision,spare_w,limiting_cable,limit,limit_time,granted_w
      surgery,elm-close,22000,accepted,24800,elm-close,load,2026-01-15T17:45:00Z,22000
      flats,elm-close,7400,reduced,2800,elm-close,load,2026-01-15T17:45:00Z,2000
      farm-shop,farm-lane,22000,reduced,7733,farm-lane,voltage,2026-01-15T18:00:00Z,7400
      station,station-road,50000,refused,14300,farm-lane,voltage,2026-01-15T18:00:00Z,0
      library,high-street,11000,refused,3466,farm-lane,voltage,2026-01-15T18:00:00Z,0

      """,
    stderr: """
      {short_year}
      chargers: accepted 3 of 5 sites (2 reduced), against 4 quarter hours from 2026-01-15T17:30:00Z

      """,
  })
}
