// The terms and lemmas for the claims on laying out a Network.
part of network

spec fn Network.is_made_of(self, entries: [Entry]) -> Bool {
  (every entry in entries {
    @positions.get(entry.name) is some(position)
      and @cables.get(position) is some(cable)
      and is_copy(cable, entry)
      and match entry.parent {
        some(above) => cable.parent is not none and cable.parent == @positions.get(above)
        none => cable.parent is none
      }
  })
    and every position, cable in @cables {
      @positions.get(cable.name) is some(found)
        and found == position
        and any entry in entries { entry.name == cable.name }
    }
}

spec fn is_copy(cable: Cable, entry: Entry) -> Bool {
  cable.name == entry.name and cable.limit == entry.limit and cable.resistance == entry.resistance
}

spec fn has_distinct_names(entries: [Entry]) -> Bool {
  every later in 0..entries.size {
    every earlier in 0..later { entries[earlier].name != entries[later].name }
  }
}

// The name of an entry's parent, where the substation's is the number of entries.
spec fn listed_parent(entries: [Entry], index: Int) -> Int {
  entry = entries.get(index) else return -1
  if entry.parent is some(name) { name } else { entries.size }
}

// The same, for a parent that's given by its position.
spec fn placed_parent(cables: [Cable], parent: u32?, entries: [Entry]) -> Int {
  position = parent else return entries.size
  if cables.get(position) is some(cable) { cable.name } else { -2 }
}

// Each chain goes back through entries that have the same parent.
spec fn are_chained(last_children: [u32], elders: [u32], entries: [Entry]) -> Bool {
  (every name, last in last_children {
    last == nowhere or (last < elders.size and listed_parent(entries, last) == name)
  })
    and every index, elder in elders {
      elder == nowhere
        or (elder < index and listed_parent(entries, elder) == listed_parent(entries, index))
    }
}

// From the index `from` on, `waiting` follows the chain that starts at `last`.
spec fn is_chain(waiting: [(u32, u32?)], from: Int, last: u32, elders: [u32]) -> Bool {
  from >= 0 and every at in from..waiting.size {
    waiting[at].0 != nowhere
      and if at == from {
        waiting[at].0 == last
      } else {
        elders.get(waiting[at - 1].0) == waiting[at].0
      }
  }
}

proof fn chain_has_children(
  waiting: [(u32, u32?)],
  from: Int,
  last_children: [u32],
  elders: [u32],
  entries: [Entry],
  name: Int,
) {
  require are_chained(last_children, elders, entries), 0 <= name < last_children.size
  require is_chain(waiting, from, last_children[name], elders)
  claim every at in from..waiting.size {
    listed_parent(entries, waiting[at].0) == name
      and every earlier in from..at { waiting[earlier].0 > waiting[at].0 }
  }
}

// Each cable so far comes from the entry that `sources` has for it, and `positions` finds it.
spec fn are_placed(cables: [Cable], sources: [Int], positions: [u32], entries: [Entry]) -> Bool {
  sources.size == cables.size
    and positions.size == entries.size
    and (every position, cable in cables {
      entries.get(sources[position]) is some(entry)
        and is_copy(cable, entry)
        and position < nowhere
        and cable.name < positions.size
        and positions[cable.name] == position
        and listed_parent(entries, sources[position])
          == placed_parent(cables, cable.parent, entries)
    })
    and every name, position in positions {
      position == nowhere or (position < cables.size and cables[position].name == name)
    }
}

// Each waiting entry is there once, under its own parent, and hasn't been placed.
spec fn are_waiting(
  waiting: [(u32, u32?)],
  cables: [Cable],
  positions: [u32],
  entries: [Entry],
) -> Bool {
  every at, (index, parent) in waiting {
    entries.get(index) is some(entry)
      and listed_parent(entries, index) == placed_parent(cables, parent, entries)
      and (positions.get(entry.name) else nowhere) == nowhere
      and every earlier in 0..at { waiting[earlier].0 != index }
  }
}

// The waiting cables hang from the path to the latest one, with the deepest on top.
spec fn can_go_on(cables: [Cable], waiting: [(u32, u32?)]) -> Bool {
  every upper in 0..waiting.size {
    hangs_from(waiting[upper].1) < cables.size
      and stays_under(cables, hangs_from(waiting[upper].1), cables.size)
      and every lower in 0..upper { hangs_from(waiting[lower].1) <= hangs_from(waiting[upper].1) }
  }
}

spec fn hangs_from(parent: u32?) -> Int {
  if parent is some(position) { position } else { -1 }
}
