import random

fn listing(name: Str, parent: Str?, resistance: Microohms = 1) -> Listing {
  Listing { name, parent, limit: 100, resistance }
}

// Follows the parents' names, with no help from the tour.
fn is_beneath(listings: [Listing], name: Str, ancestor: Str) -> Bool {
  if name == ancestor { return true }
  found = listings.first_where(each => each.name == name) else panic("every cable is listed")
  found.parent is some(parent) and is_beneath(listings, parent, ancestor)
}

test "a cable's range holds exactly the cables beneath it" (parents: List<u8>, seed: u32) {
  var listings = List<Listing>(), rng = random.new(seed)
  for index, choice in parents.first_items(20) {
    parent = Int(choice) % (index + 1)
    listings.push(listing("c{index}", if parent == index { none } else { "c{parent}" }))
  }

  rng.shuffle(edit listings)
  network = Network.new(listings)
  expect network.cables.size == listings.size
  for top, cable in network.cables {
    expect network.position_of(cable.name) == top
    path_size = listings.count(above => is_beneath(listings, cable.name, above.name))
    expect cable.path_resistance == path_size and cable.depth == path_size - 1
    for position, other in network.cables {
      expect (top <= position < cable.end) == is_beneath(listings, other.name, cable.name)
    }
  }
}

test "branches keep the order in which they're listed" {
  network = Network.new([listing("z", "m"), listing("m", none), listing("a", "m")])
  expect network.cables.map(cable => cable.name).join(" ") == "m z a"
}

test "anything but a tree is refused" {
  expect Network.new([listing("a", none), listing("a", none)]) fails BadCable {
    name: "a",
    flaw: :repeated_name,
  }

  expect Network.new([listing("a", "b")]) fails BadCable { name: "a", flaw: :unknown_parent }
  expect Network.new([listing("a", "a")]) fails BadCable { name: "a", flaw: :cut_off }
  expect Network.new([listing("a", none), listing("b", "c"), listing("c", "b")]) fails BadCable {
    name: "b",
    flaw: :cut_off,
  }
}

test "a path's resistance is limited" {
  first = listing("a", none, max_microohms)
  expect Network.new([first, listing("b", "a", 0)]).cables.size == 2
  expect Network.new([first, listing("b", "a", 1)]) fails BadCable { name: "b", flaw: :too_far }
}
