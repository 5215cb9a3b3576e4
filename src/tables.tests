fn cables(rows: Str) -> Network { read_network("cable,parent,limit_w,milliohms\n{rows}") }

fn cables_error(rows: Str) -> Text {
  _ = cables(rows) catch e { return e.message }
  "no error"
}

test "resistance is read to the microohm" {
  network = cables("street,main,500,0.125\nmain,,900,12\n")
  expect network.cables.map(cable => (cable.limit, cable.resistance)) == [(900, 12_000), (500, 125)]
}

test "a spreadsheet's blank row is skipped, and no other row is lost or repeated" {
  expect cables("a,,1,1\n,,,\nb,a,2,1\n").cables.map(cable => cable.limit) == [1, 2]
}

test "rows that are read one at a time are those that are read whole" (edits: List<(u8, u8)>) {
  var bytes = concat(["cable,x,parent,limit_w,milliohms\na,,,1,1\n\nb,,a,20,0.5\r\n\"c\",y,a,3,2"])
  for (place, choice) in edits.first_items(2) {
    bytes[Int(place) % bytes.size] = ",\n\r\" 0.x".bytes[choice % 8]
  }

  text = bytes.utf8() else panic("it's ASCII")
  var rows = List<CableRow>()
  message = {
    each_row<CableRow>(text, row => rows.push(row))
    ""
  } catch e {
    e.message
  }

  whole = csv.decode<CableRow>(text, ',') catch e {
    expect message == "{e}"
    return
  }

  expect message == "" and rows == whole
}

test "a mistake in the cables says where it is" {
  expect cables_error("") == "there are no cables"
  expect cables_error("a,b,1,1") == `the cable "a" has a parent that isn't listed`
  expect cables_error(",,1,1") == "cable: can't be blank, on line 2"
  expect cables_error("a,,-1,1") == "limit_w: must be from 0 to 2000000000, on line 2"
  expect cables_error("a,,1,-1") == "milliohms: must be from 0 to 2000000, on line 2"
  expect cables_error("a,,1,0.0005")
    == "milliohms: must be a number with at most 3 decimal places, on line 2"
  expect cables_error("a,,1") == "a row has a different number of cells than the header, on line 2"
}

// With no parents, every cable would start at the substation, and carry nothing for the others.
test "no column of the cables may be missing, even one whose cells may be empty" {
  column = each("cable", "parent", "limit_w", "milliohms")
  text = "cable,parent,limit_w,milliohms\na,,1,1\nb,a,1,1".replace(column, "other")
  expect read_network(text) fails BadInput { .. }
}
