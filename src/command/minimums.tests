// Sites that have min_watts, and so may be reduced.
import server/scenarios
import ./harness { Files, cables_header, usual }

with scenarios

const minimum_header = "site,cable,watts,priority,min_watts\n"

test "a site that doesn't fit in full is reduced, and later sites get the rest" {
  files = Files {
    cables: "{cables_header}street,,30000,10.000\n",
    demand: """
      time,street
      2026-01-15T17:30:00Z,8000
      2026-01-15T17:45:00Z,9800
      2026-01-15T18:00:00Z,7000

      """,
    sites: """
      site,cable,watts,priority,min_watts
      late,street,7400,3,
      shop,street,11000,1,3700
      depot,street,22000,2,7400
      lamp,street,200,4,200

      """,
  }

  result = files.run()
  expect result.exit_code == 0
    and result.stderr.contains("accepted 3 of 4 sites (1 reduced), against")
  expect result.stdout == """
    site,cable,watts,decision,spare_w,limiting_cable,limit,limit_time,granted_w
    shop,street,11000,accepted,20200,street,load,2026-01-15T17:45:00Z,11000
    depot,street,22000,reduced,9200,street,load,2026-01-15T17:45:00Z,9000
    late,street,7400,refused,200,street,load,2026-01-15T17:45:00Z,0
    lamp,street,200,accepted,200,street,load,2026-01-15T17:45:00Z,200

    """
}

test "a reduced site never gets less than its minimum" {
  files = Files {
    cables: """
      cable,parent,limit_w,milliohms
      ash,,20000,10.000
      beech,,20000,10.000
      cedar,,20000,10.000
      damson,,20000,10.000

      """,
    demand: """
      time,ash,beech,cedar,damson
      2026-01-15T17:30:00Z,12550,12600,12601,19700

      """,
    sites: """
      site,cable,watts,priority,min_watts
      a,ash,22000,1,7400
      b,beech,22000,1,7400
      c,cedar,22000,1,7400
      d,damson,3700,1,250
      e,cedar,7399,2,1000

      """,
  }

  result = files.run()
  expect result.exit_code == 0
    and result.stderr.contains("accepted 4 of 5 sites (3 reduced), against")
  expect result.stdout == """
    site,cable,watts,decision,spare_w,limiting_cable,limit,limit_time,granted_w
    a,ash,22000,reduced,7450,ash,load,2026-01-15T17:30:00Z,7400
    b,beech,22000,reduced,7400,beech,load,2026-01-15T17:30:00Z,7400
    c,cedar,22000,refused,7399,cedar,load,2026-01-15T17:30:00Z,0
    d,damson,3700,reduced,300,damson,load,2026-01-15T17:30:00Z,250
    e,cedar,7399,accepted,7399,cedar,load,2026-01-15T17:30:00Z,7399

    """
}

test "a voltage limit reduces a site too" {
  files = Files {
    cables: """
      cable,parent,limit_w,milliohms
      main,,200000,100.000
      farm,main,60000,300.000
      mill,main,90000,50.000

      """,
    demand: """
      time,farm,mill
      2026-01-15T17:30:00Z,16000,3000
      2026-01-15T17:45:00Z,12000,5000

      """,
    sites: """
      site,cable,watts,priority,min_watts
      barn,farm,22000,1,3700
      works,mill,11000,2,
      yard,mill,3700,3,1000

      """,
  }

  expect files.report() == """
    site,cable,watts,decision,spare_w,limiting_cable,limit,limit_time,granted_w
    barn,farm,22000,reduced,7250,farm,voltage,2026-01-15T17:30:00Z,7000
    works,mill,11000,refused,1000,farm,voltage,2026-01-15T17:30:00Z,0
    yard,mill,3700,reduced,1000,farm,voltage,2026-01-15T17:30:00Z,1000

    """
}

test "a reduced site draws its granted watts in its hours, in both reports" {
  files = Files {
    cables: """
      cable,parent,limit_w,milliohms
      street,,20000,10.000
      close,street,50000,20.000

      """,
    demand: """
      time,close
      2026-01-15T23:30:00Z,9700
      2026-01-15T23:45:00Z,6000
      2026-01-16T00:00:00Z,3900
      2026-01-16T00:15:00Z,3000

      """,
    sites: """
      site,cable,watts,priority,hours,min_watts
      taxis,close,22000,1,23:30-24:00,7400
      depot,street,22000,2,00:00-00:30,7400
      flats,close,7400,3,23:45-24:00,3700
      shop,street,7400,4,,1400

      """,
  }

  expect files.report() == """
    site,cable,watts,decision,spare_w,limiting_cable,limit,limit_time,hours,granted_w
    taxis,close,22000,reduced,10300,street,load,2026-01-15T23:30:00Z,23:30-24:00,10000
    depot,street,22000,reduced,16100,street,load,2026-01-16T00:00:00Z,00:00-00:30,16000
    flats,close,7400,reduced,4000,street,load,2026-01-15T23:45:00Z,23:45-24:00,4000
    shop,street,7400,refused,0,street,load,2026-01-15T23:45:00Z,,0

    """
  expect files.report("--by-cable") == """
    cable,limit_w,peak_w,peak_time,peak_drop_v,chargers_w,spare_w,limiting_cable,limit,limit_time
    street,20000,9700,2026-01-15T23:30:00Z,0.243,16000,0,street,load,2026-01-15T23:45:00Z
    close,50000,9700,2026-01-15T23:30:00Z,0.728,14000,0,street,load,2026-01-15T23:45:00Z

    """
}

test "with --plan-around, a site is reduced unless a broken limit stops it" {
  files = Files {
    cables: """
      cable,parent,limit_w,milliohms
      ash,,10000,10.000
      beech,,20000,10.000

      """,
    demand: """
      time,ash,beech
      2026-01-15T17:30:00Z,10500,4000
      2026-01-15T17:45:00Z,9000,6750

      """,
    sites: """
      site,cable,watts,priority,min_watts
      surgery,ash,7400,1,1
      school,beech,22000,2,11000

      """,
  }

  result = files.run("--plan-around")
  expect result.exit_code == 0 and result.stderr.contains("(1 reduced)")
  expect result.stdout == """
    site,cable,watts,decision,spare_w,limiting_cable,limit,limit_time,granted_w
    surgery,ash,7400,refused,0,ash,load,2026-01-15T17:30:00Z,0
    school,beech,22000,reduced,13250,beech,load,2026-01-15T17:45:00Z,13000

    """
}

test "an empty minimum means all or nothing" {
  files = Files {
    cables: "{cables_header}street,,30000,10.000\n",
    demand: "time,street\n2026-01-15T17:30:00Z,9800\n",
    sites: """
      site,cable,watts,priority,min_watts
      shop,street,11000,1,
      depot,street,22000,2,

      """,
  }

  result = files.run()
  expect result.exit_code == 0 and result.stderr.contains("accepted 1 of 2 sites, against")
  expect result.stdout == """
    site,cable,watts,decision,spare_w,limiting_cable,limit,limit_time,granted_w
    shop,street,11000,accepted,20200,street,load,2026-01-15T17:30:00Z,11000
    depot,street,22000,refused,9200,street,load,2026-01-15T17:30:00Z,0

    """
}

test "a grant is never rounded up past the spare capacity" {
  (spare, watts, min_watts, granted) = each(
    (9499, 22_000, 3700, 9000),
    (9500, 22_000, 3700, 9000),
    (9999, 22_000, 3700, 9000),
    (10_000, 22_000, 3700, 10_000),
    (7600, 22_000, 7400, 7400),
    (7600, 7700, 1, 7000),
    (999, 1000, 1, 1),
    (1_999_999_999, 2_000_000_000, 1, 1_999_999_000),
  )

  files = Files {
    cables: "{cables_header}elm,,{spare},0\n",
    demand: "time,elm\n2026-01-15T17:30:00Z,0\n",
    sites: "{minimum_header}pub,elm,{watts},1,{min_watts}\n",
  }

  expect files.rows() == ["pub,elm,{watts},reduced,{spare},elm,load,2026-01-15T17:30:00Z,{granted}"]
}

test "what a grant loses by rounding down is left for a later site" {
  files = Files {
    cables: "{cables_header}street,,20000,10.000\n",
    demand: "time,street\n2026-01-15T18:00:00Z,10400\n2026-01-15T18:15:00Z,10400\n",
    sites: "{minimum_header}depot,street,22000,1,3700\nlamp,street,600,2,\n",
  }

  result = files.run("--threads 2")
  expect result.exit_code == 0 and result.stderr.contains("accepted 2 of 2 sites (1 reduced)")
  expect result.stdout == """
    site,cable,watts,decision,spare_w,limiting_cable,limit,limit_time,granted_w
    depot,street,22000,reduced,9600,street,load,2026-01-15T18:00:00Z,9000
    lamp,street,600,accepted,600,street,load,2026-01-15T18:00:00Z,600

    """
}

test "granted_w comes last, wherever min_watts is, and even with no sites" {
  expect Files { ..usual, sites: "\u{feff}min_watts,site,cable,watts,priority,hours\n" }.report()
    == "site,cable,watts,decision,spare_w,limiting_cable,limit,limit_time,hours,granted_w\n"
}

test "a minimum that's out of range names the site" {
  min_watts = each("7401", "0", "-1", "2000000001")
  usual.expect_refused(
    "sites",
    "{minimum_header}shop,elm,11000,1,\ndepot,elm,7400,2,{min_watts}\n",
    `the min_watts of the site "depot" must be from 1 to its watts, 7400`,
  )
}

test "a minimum that isn't a whole number names the line" {
  min_watts = each("3.7", "3.700", " ", "none", "99999999999999999999")
  usual.expect_refused(
    "sites",
    "{minimum_header}depot,elm,7400,2,{min_watts}\n",
    "min_watts: must be a whole number, on line 2",
  )
}
