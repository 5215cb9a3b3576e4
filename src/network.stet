// The tree of cables, laid out as an Euler tour.
//
// The tour walks down from the substation, and numbers each cable as it first enters it. So a cable
// and everything beneath it have the positions from its own up to its `end`, with no gaps.
part network_proofs

import ./names { Id, Names }
import ./tour { is_tour, is_walk, parent_of, stays_under }

// These two bounds let a load fit in 32 bits, and a load times a resistance fit in 64.
pub const max_watts = 2_000_000_000
pub const max_microohms = 2_000_000_000

pub type Watts = Int where 0 <= it <= max_watts
pub type Microohms = Int where 0 <= it <= max_microohms

// A cable as the user lists it. One with no parent starts at the substation.
pub data Listing { name: Str, parent: Str?, limit: Watts, resistance: Microohms }

// A cable at its position in the tour.
pub data Cable {
  name: Id,
  parent: u32?,
  depth: u32,            // How many cables lie between this one and the substation.
  end: u32,              // The position just after the last cable beneath this one.
  limit: i32,            // In watts.
  resistance: i32,       // In microohms.
  path_resistance: i32,  // From the substation to this cable's far end.
}

pub type Network {
  pub readonly cables: List<Cable>,
  names: Names,
  positions: List<u32>,  // By the id of each name.
}
  // Each cable's range holds exactly the cables beneath it.
  claim is_tour(@cables)

pub fn Network.position_of(self, name: Str) -> u32? { @positions[try @names.find(name)] }

pub fn Network.name_at(self, position: Size) -> Str { @names.name(@cables[position].name) }

pub table Flaw   | message: Str {
  repeated_name  | "is listed twice"
  unknown_parent | "has a parent that isn't listed"
  cut_off        | "doesn't lead back to the substation, because its parents form a loop"
  too_far        | "is more than 2,000 ohms from the substation"
}

pub data BadCable { name: Text, flaw: Flaw }

data Entry { name: Id, parent: Id?, limit: i32, resistance: i32 } where resistance >= 0

// The cables that have been listed so far. A parent may be listed after its children.
pub type Listings { names: Names, entries: List<Entry> = [] }

pub fn Listings.new(expected: Size = 0) -> Listings { Listings { names: Names.new(expected) } }

pub fn Listings.is_empty(self) -> Bool { @entries.is_empty() }

pub fn Listings.add(edit self, listing: Listing) {
  name = @names.find_or_add(listing.name)
  var parent: Id? = none
  if listing.parent is some(above) { parent = @names.find_or_add(above) }
  @entries.push(Entry {
    name,
    parent,
    limit: i32(listing.limit),
    resistance: i32(listing.resistance),
  })
}

// Marks the end of a chain of entries, or a cable that the walk hasn't reached.
const nowhere = u32.max_value()

// Branches are walked in the order in which they're listed.
pub fn Listings.lay_out(take self) -> Network {
  // The tour has each listed cable once, with its own parent, limit and resistance, and no others.
  claim if succeeds { result.is_made_of(@entries) }

  @check_names()

  // Each cable's children are chained from the last to the first, and so are the substation's.
  substation = @entries.size
  var last_children = List.filled(substation + 1, nowhere), elders = List<u32>()
  for index, entry in @entries {
    elders.push(replace(edit last_children[entry.parent else u32(substation)], u32(index)))
  }

  // The walk keeps its own stack, since a long chain of cables would be too deep for recursion.
  var cables = List<Cable>(), positions = List.filled(@entries.size, nowhere)
  var waiting = List<(u32, u32?)>()
  cables.reserve(@entries.size)
  push_children(last_children[substation], elders, none, edit waiting)
  proof chain_has_children(waiting, 0, last_children, elders, @entries, substation)
  spec var sources = List<Int>()
  while waiting.pop() is some((index, parent)) {
    invariant is_walk(cables) and can_go_on(cables, waiting)
    invariant are_placed(cables, sources, positions, @entries)
    invariant are_waiting(waiting, cables, positions, @entries)

    spec rest = waiting
    (entry, position) = (@entries[index], u32(cables.size))
    cables.push(place(entry, parent, cables) else fail @flaw(entry, :too_far))
    positions[entry.name] = position
    push_children(last_children[entry.name], elders, position, edit waiting)
    proof chain_has_children(waiting, rest.size, last_children, elders, @entries, entry.name)
    spec sources = sources + [Int(index)]
  }

  if @entries.first_where(entry => positions[entry.name] == nowhere) is some(missed) {
    fail @flaw(missed, :cut_off)
  }

  close_branches(edit cables)
  Network { cables, names: take @names, positions }
}

// Fails unless every name is listed just once.
fn Listings.check_names(self) {
  claim if succeeds { has_distinct_names(@entries) }
  claim if succeeds {
    every entry in @entries {
      entry.parent is none or any other in @entries { entry.parent == other.name }
    }
  }

  var is_listed = List.filled(@names.count(), false)
  for done, entry in @entries {
    invariant every name, listed in is_listed {
      listed == any other in @entries[..done] { other.name == name }
    }

    if replace(edit is_listed[entry.name], true) { fail @flaw(entry, :repeated_name) }
  }

  for entry in @entries {
    if entry.parent is some(parent) and not is_listed[parent] { fail @flaw(entry, :unknown_parent) }
  }
}

fn Listings.flaw(self, entry: Entry, flaw: Flaw) -> BadCable {
  BadCable { name: @names.name(entry.name), flaw }
}

fn push_children(last: u32, elders: [u32], parent: u32?, edit waiting: List<(u32, u32?)>) {
  claim (old waiting).is_prefix_of(waiting)
  claim every at in old waiting.size..waiting.size { waiting[at].1 == parent }
  claim is_chain(waiting, old waiting.size, last, elders)

  var child = last
  while child != nowhere {
    invariant if waiting.size == old waiting.size {
      child == last
    } else {
      elders.get(waiting[waiting.size - 1].0) == child
    }

    waiting.push((child, parent))
    child = elders[child]
  }
}

// Returns the cable that comes after `placed`, with nothing beneath it yet, or none if it's too
// far.
fn place(entry: Entry, parent: u32?, placed: [Cable]) -> Cable? {
  (depth, upstream) = match parent {
    some(position) => (placed[position].depth + 1, Int(placed[position].path_resistance))
    none => (0, 0)
  }

  Cable {
    name: entry.name,
    parent,
    depth,
    end: u32(placed.size + 1),
    limit: entry.limit,
    resistance: entry.resistance,
    path_resistance: i32(try Microohms.of(upstream + entry.resistance)),
  }
}

// Extends each cable's range over the cables beneath it.
fn close_branches(edit cables: [Cable]) {
  proved require is_walk(cables), every at, cable in cables { cable.end == at + 1 }
  claim is_tour(cables)
  claim every at, cable in cables { cable == Cable { ..(old cables)[at], end: cable.end } }

  for position in reverse 0..cables.size {
    invariant every top in 0..cables.size { tour.has_no_strays(cables, top) }

    parent = cables[position].parent else continue
    cables[parent].end = max(cables[parent].end, cables[position].end)
  }

  proof tour.nested_ranges_are_a_tour(cables)
}
