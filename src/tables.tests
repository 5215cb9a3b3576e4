fn cables(rows: Str) -> Network { read_network("cable,parent,limit_w,milliohms\n{rows}") }

fn cables_error(rows: Str) -> Text {
  _ = cables(rows) catch e { return e.message }
  "no error"
}

test "resistance is read to the microohm" {
  network = cables("street,main,500,0.125\nmain,,900,12\n")
  expect network.cables.map(cable => (cable.limit, cable.resistance)) == [(900, 12_000), (500, 125)]
}

test "a mistake in the cables says where it is" {
  expect cables_error("") == "there are no cables"
  expect cables_error("a,b,1,1") == `the cable "a" has a parent that isn't listed`
  expect cables_error(",,1,1") == "cable: can't be blank, on line 2"
  expect cables_error("a,,-1,1") == "limit_w: must be from 0 to 2000000000, on line 2"
  expect cables_error("a,,1,-1") == "milliohms: must be from 0 to 2000000, on line 2"
  expect cables_error("a,,1,0.0005")
    == "milliohms: must be a number with at most 3 decimal places, on line 2"
  expect cables_error("a,,1") == "a row has a different number of cells than the header, on line 2"
}
