fn cables(rows: Str) -> Network { read_network("cable,parent,limit_w,milliohms\n{rows}") }

fn cables_error(rows: Str) -> Text {
  _ = cables(rows) catch e { return e.message }
  "no error"
}

// The network has one cable, named a.
fn sites_error(rows: Str) -> Text {
  network = cables("a,,{max_watts},1")
  _ = read_sites("site,cable,watts,priority\n{rows}", network) catch e { return e.message }
  "no error"
}

test "resistance is read to the microohm" {
  network = cables("street,main,500,0.125\nmain,,900,12\n")
  expect network.cables.map(cable => (cable.limit, cable.resistance)) == [(900, 12_000), (500, 125)]
}

test "a spreadsheet's blank row is skipped, and no other row is lost or repeated" {
  expect cables("a,,1,1\n,,,\nb,a,2,1\n").cables.map(cable => cable.limit) == [1, 2]
}

// Makes up to two edits to `sample`, and compares `read_table` with the library's `csv.decode`.
fn expect_same_as_decode<T: csv.Csv + Owned + Equal>(
  sample: Str,
  optional_columns: [Str],
  edits: [(u8, u8)],
) {
  var bytes = concat([sample])
  for (place, choice) in edits.first_items(2) {
    bytes[Int(place) % bytes.size] = ",\n\r\" 0.x".bytes[choice % 8]
  }

  text = bytes.utf8() else panic("it's ASCII")
  var rows = List<T>()
  message = {
    _ = read_table<T>(text, optional_columns, row => rows.push(row))
    ""
  } catch e {
    e.message
  }

  whole = csv.decode<T>(text, ',', csv.RecordOptions { allow_missing: optional_columns }) catch e {
    expect message == "{e}"
    return
  }

  expect message == "" and rows == whole
}

test "rows that are read one at a time are those that are read whole" (edits: List<(u8, u8)>) {
  cable_text = "cable,x,parent,limit_w,milliohms\na,,,1,1\n\nb,,a,20,0.5\r\n\"c\",y,a,3,2"
  expect_same_as_decode<CableRow>(cable_text, [], edits)

  site_text = "\n\r\n\"x\ny\",site,cable,watts,priority\n,a,b,1,1\n,\"\",,,\nz,c,d,20,0\r\n"
  expect_same_as_decode<SiteRow>(site_text, ["hours", "min_watts"], edits)
}

test "a missing column is a mistake on the header's line, and comes before any other" {
  text = "\u{feff}\n\n\"\n\",cable,parent,limit_w{each("", "\n", "\nx\n", "\n,a,,1\n")}"
  expect read_network(text) fails BadInput { message }
    and message.starts_with("milliohms: there's no column with this name")
    and message.ends_with("on line 3")
}

test "a site's row that can't be read is reported before an earlier site's unknown cable" {
  expect sites_error("pub,b,1,1\nshop,a,1,x") == "priority: must be a whole number, on line 3"
}

test "the messages about watts give the limit that's applied" {
  expect cables_error("a,,{max_watts + 1},1") == "limit_w: must be from 0 to {max_watts}, on line 2"
  expect sites_error("pub,a,{max_watts},1\nshop,a,{max_watts + 1},1")
    == "watts: must be from 1 to {max_watts}, on line 3"
}

test "a mistake in the cables says where it is" {
  expect cables_error("") == "there are no cables"
  expect cables_error("a,b,1,1") == `the cable "a" has a parent that isn't listed`
  expect cables_error(",,1,1") == "cable: can't be blank, on line 2"
  expect cables_error("a,,-1,1") == "limit_w: must be from 0 to 2000000000, on line 2"
  expect cables_error("a,,1,-1") == "milliohms: must be from 0 to 2000000, on line 2"
  expect cables_error("a,,1,0.0005")
    == "milliohms: must be a number with at most 3 decimal places, on line 2"
  expect cables_error("a,,1") == "a row has a different number of cells than the header, on line 2"
}

// With no parents, every cable would start at the substation, and carry nothing for the others.
test "no column of the cables may be missing, even one whose cells may be empty" {
  column = each("cable", "parent", "limit_w", "milliohms")
  text = "cable,parent,limit_w,milliohms\na,,1,1\nb,a,1,1".replace(column, "other")
  expect read_network(text) fails BadInput { .. }
}
