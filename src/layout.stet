// The tour as a sweep needs it, which every thread shares.
//
// Most cables are services: each hangs from another cable, and has nothing beneath it but one
// household. A service's load is that household's column, so the prefix sums skip it, and run over
// the other cables, which are called trunks here.
import ./block { tile_columns }
import ./network { Cable }

// Trunks are numbered in the tour's order, and those beneath this one go up to `end`.
pub data Trunk { end: u32, depth: u32, resistance: i32 }

// `position` is in the whole tour.
pub data Service { position: u32, column: u32, resistance: i32 }

const no_service = u32.max_value()

pub type Layout {
  pub readonly cables: [Cable],
  pub readonly homes: [u32],  // The position of each household's cable.
  pub readonly trunks: List<Trunk>,
  pub readonly trunk_positions: List<u32>,

  // Each trunk's services come together, from its item of `service_starts` up to the next.
  pub readonly services: List<Service>,
  pub readonly service_starts: List<u32>,

  // The nearest trunk to each column's household. The block's padding goes to the first.
  pub readonly feeders: List<[u32; tile_columns]>,
  column_services: List<u32>,
}

pub fn Layout.new(cables: [Cable], homes: [u32]) -> Layout {
  trunks_before = count_trunks(cables, homes)
  var trunks = List<Trunk>(), trunk_positions = List<u32>()
  for position, cable in cables {
    if not is_trunk(trunks_before, position) { continue }
    trunk_positions.push(u32(position))
    trunks.push(Trunk {
      end: trunks_before[cable.end],
      depth: u32(cable.depth),
      resistance: i32(cable.resistance),
    })
  }

  var feeders = List.filled(homes.size.ceil_div(tile_columns), [u32(0); tile_columns])
  var services = List<Service>(), service_starts = List.filled(trunks.size + 1, u32(0))
  for column, position in homes {
    cable = cables[position]
    edit feeder = feeders[column / tile_columns][column % tile_columns]
    if cable.parent is some(parent) and not is_trunk(trunks_before, position) {
      feeder = trunks_before[parent]
      service_starts[feeder + 1] += 1
      services.push(Service { position, column: u32(column), resistance: i32(cable.resistance) })
    } else {
      feeder = trunks_before[position]
    }
  }

  services.sort_by_int(each => feeders[each.column / tile_columns][each.column % tile_columns])
  for trunk in 0..trunks.size { service_starts[trunk + 1] += service_starts[trunk] }
  var column_services = List.filled(homes.size, no_service)
  for index, service in services { column_services[service.column] = u32(index) }

  Layout {
    cables,
    homes,
    trunks,
    trunk_positions,
    services,
    service_starts,
    feeders,
    column_services,
  }
}

// Returns how many trunks come before each position, and then their total.
fn count_trunks(cables: [Cable], homes: [u32]) -> List<u32> {
  var households = List.filled(cables.size, u32(0)), counts = List.filled(cables.size + 1, u32(0))
  for position in homes { households[position] += 1 }
  for position, cable in cables {
    is_service =
      cable.parent is not none and cable.end == position + 1 and households[position] == 1
    counts[position + 1] = counts[position] + if is_service { 0 } else { 1 }
  }

  counts
}

fn is_trunk(trunks_before: [u32], position: Size) -> Bool {
  trunks_before[position + 1] > trunks_before[position]
}

// Returns the index of the service that feeds a column's household, if one does.
pub fn Layout.service_of(self, column: Size) -> u32? {
  index = try @column_services.get(column)
  if index == no_service { none } else { index }
}
