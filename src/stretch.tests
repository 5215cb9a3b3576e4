import ./model { network_of }
import ./network { Listing, Network }

fn one_cable() -> Network {
  network_of([Listing { name: "main", parent: none, limit: 1, resistance: 1 }])
}

// The fastest parser looks past the end of its line.
const blank_lines = "\n".repeat(short_cells.vector_bytes)

test "the fastest parser takes a row whose time is quoted" {
  network = one_cable()
  homes: List<u32> = [0, 0]
  layout = Layout.new(network.cables, homes)
  var builder = Builder.new(layout, Division.new([]))
  line = "\"2026-06-01T12:00:00Z\",410,-25\n"
  expect builder.add_short_row(layout, line + blank_lines) == line.size
}
