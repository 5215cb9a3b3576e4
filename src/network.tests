import random
import ./model { network_of }

fn listing(name: Str, parent: Str?, resistance: Microohms = 1) -> Listing {
  Listing { name, parent, limit: 100, resistance }
}

// Follows the parents' names, with no help from the tour.
fn is_beneath(listings: [Listing], name: Str, ancestor: Str) -> Bool {
  if name == ancestor { return true }
  found = listings.first_where(each => each.name == name) else panic("every cable is listed")
  found.parent is some(parent) and is_beneath(listings, parent, ancestor)
}

test "a cable's range holds exactly the cables beneath it" (parents: List<u8>, seed: u32) {
  names = List.filled_by(20, index => "c{index}")
  var listings = List<Listing>(), rng = random.new(seed)
  for index, choice in parents.first_items(20) {
    parent = Int(choice) % (index + 1)
    listings.push(listing(names[index], if parent == index { none } else { names[parent] }))
  }

  rng.shuffle(edit listings)
  network = network_of(listings)
  expect network.cables.size == listings.size
  for top, cable in network.cables {
    name = network.name_at(top)
    expect network.position_of(name) == top
    path_size = listings.count(above => is_beneath(listings, name, above.name))
    expect cable.path_resistance == path_size and cable.depth == path_size - 1
    for position in 0..network.cables.size {
      expect (top <= position < cable.end) == is_beneath(listings, network.name_at(position), name)
    }
  }
}

test "branches keep the order in which they're listed" {
  network = network_of([listing("z", "m"), listing("m", none), listing("a", "m")])
  expect List.filled_by(3, position => network.name_at(position)).join(" ") == "m z a"
}

test "anything but a tree is refused" {
  expect network_of([listing("a", none), listing("a", none)]) fails BadCable {
    name: "a",
    flaw: :repeated_name,
  }

  expect network_of([listing("a", "b")]) fails BadCable { name: "a", flaw: :unknown_parent }
  expect network_of([listing("a", "a")]) fails BadCable { name: "a", flaw: :cut_off }
  expect network_of([listing("a", none), listing("b", "c"), listing("c", "b")]) fails BadCable {
    name: "b",
    flaw: :cut_off,
  }
}

test "a path's resistance is limited" {
  first = listing("a", none, max_microohms)
  expect network_of([first, listing("b", "a", 0)]).cables.size == 2
  expect network_of([first, listing("b", "a", 1)]) fails BadCable { name: "b", flaw: :too_far }
}
