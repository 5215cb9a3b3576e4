// The tree of cables, laid out as an Euler tour.
//
// The tour walks down from the substation, and numbers each cable as it first enters it. So a cable
// and everything beneath it have the positions from its own up to its `end`, with no gaps.

// These two bounds let a load fit in 32 bits, and a load times a resistance fit in 64.
pub const max_watts = 2_000_000_000
pub const max_microohms = 2_000_000_000

pub type Watts = Int where 0 <= it <= max_watts
pub type Microohms = Int where 0 <= it <= max_microohms

// A cable as the user lists it. One with no parent starts at the substation.
pub data Listing { name: Text, parent: Text?, limit: Watts, resistance: Microohms }

// A cable at its position in the tour.
pub data Cable {
  name: Text,
  parent: Size?,
  depth: Size,  // How many cables lie between this one and the substation.
  end: Size,    // The position just after the last cable beneath this one.
  limit: Watts,
  resistance: Microohms,
  path_resistance: Microohms,  // From the substation to this cable's far end.
}

pub type Network { pub readonly cables: List<Cable>, positions: Map<Text, Size> }

pub table Flaw   | message: Str {
  repeated_name  | "is listed twice"
  unknown_parent | "has a parent that isn't listed"
  cut_off        | "doesn't lead back to the substation, because its parents form a loop"
  too_far        | "is more than 2,000 ohms from the substation"
}

pub data BadCable { name: Text, flaw: Flaw }

// Branches are walked in the order in which they're listed.
pub fn Network.new(listings: [Listing]) -> Network {
  children = children_of(listings)
  var cables = List<Cable>(), positions = Map<Text, Size>()

  // The walk keeps its own stack, since a long chain of cables would be too deep for recursion.
  var waiting = List<(Size, Size?)>()
  for index, listing in reverse listings {
    if listing.parent is none { waiting.push((index, none)) }
  }

  while waiting.pop() is some((index, parent)) {
    listing = listings[index]
    position = cables.size
    cables.push(place(listing, parent, cables))
    positions[listing.name] = position
    for child in reverse children[index] { waiting.push((child, position)) }
  }

  if listings.first_where(listing => not positions.has(listing.name)) is some(missed) {
    fail BadCable { name: missed.name, flaw: :cut_off }
  }

  close_branches(edit cables)
  Network { cables, positions }
}

pub fn Network.position_of(self, name: Str) -> Size? { try @positions.get(name) }

// Returns, for each listing, the indexes of the listings that name it as their parent.
fn children_of(listings: [Listing]) -> List<List<Size>> {
  var indexes = Map<Text, Size>()
  for index, listing in listings {
    if indexes.has(listing.name) { fail BadCable { name: listing.name, flaw: :repeated_name } }
    indexes[listing.name] = index
  }

  var children = List.filled(listings.size, List<Size>())
  for index, listing in listings {
    parent_name = listing.parent else continue
    parent = indexes.get(parent_name)
      else fail BadCable { name: listing.name, flaw: :unknown_parent }
    children[parent].push(index)
  }

  children
}

// Returns the cable that comes after `placed`, with nothing beneath it yet.
fn place(listing: Listing, parent: Size?, placed: [Cable]) -> Cable {
  (depth, upstream) = match parent {
    some(position) => (placed[position].depth + 1, placed[position].path_resistance)
    none => (0, 0)
  }

  path_resistance = Microohms.of(upstream + listing.resistance)
    else fail BadCable { name: listing.name, flaw: :too_far }

  Cable {
    name: listing.name,
    parent,
    depth,
    end: placed.size + 1,
    limit: listing.limit,
    resistance: listing.resistance,
    path_resistance,
  }
}

// Extends each cable's range over the cables beneath it.
fn close_branches(edit cables: [Cable]) {
  for position in reverse 0..cables.size {
    parent = cables[position].parent else continue
    cables[parent].end = max(cables[parent].end, cables[position].end)
  }
}
