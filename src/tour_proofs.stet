// Why a walk makes a tour, and lemmas about following parents.
part of tour

// A walk made this order: between a cable and its parent, it never went above that parent.
pub spec fn is_walk(cables: [Cable]) -> Bool {
  every position in 0..cables.size {
    follows_parent(cables, position) and stays_under(cables, parent_of(cables, position), position)
  }
}

// No cable after `top` and before `end` has a parent that comes before `top`.
pub spec fn stays_under(cables: [Cable], top: Int, end: Int) -> Bool {
  every between in top + 1..end { parent_of(cables, between) >= top }
}

// The cable's range has nothing in it that isn't beneath the cable.
pub spec fn has_no_strays(cables: [Cable], top: Int) -> Bool {
  cable = cables.get(top) else return false
  top < cable.end <= cables.size and stays_under(cables, top, cable.end)
}

pub spec fn ends_within_parent(cables: [Cable], position: Int) -> Bool {
  cable = cables.get(position) else return false
  parent = cables.get(parent_of(cables, position)) else return true
  cable.end <= parent.end
}

spec fn has_nested_ranges(cables: [Cable]) -> Bool {
  every position in 0..cables.size {
    follows_parent(cables, position)
      and has_no_strays(cables, position)
      and ends_within_parent(cables, position)
  }
}

pub proof fn nested_ranges_are_a_tour(cables: [Cable]) {
  require has_nested_ranges(cables)
  claim is_tour(cables)

  prove every top in 0..cables.size {
    every position in 0..cables.size {
      is_beneath(cables, position, top) == (top <= position < cables[top].end)
    }
  } by {
    nested_range_holds(cables, top, position)
  }
}

proof fn nested_range_holds(cables: [Cable], top: Int, position: Int) {
  require has_nested_ranges(cables), 0 <= top < cables.size, -1 <= position < cables.size
  decreases position + 1
  claim is_beneath(cables, position, top) == (top <= position < cables[top].end)
  claim if is_beneath(cables, position, top) { cables[position].end <= cables[top].end }

  if position >= 0 { nested_range_holds(cables, top, parent_of(cables, position)) }
}

pub proof fn depth_grows(cables: [Cable], position: Int, top: Int) {
  require is_tour(cables), 0 <= top, position != top, is_beneath(cables, position, top)
  decreases max(position + 1, 0)
  claim depth_of(cables, top) < depth_of(cables, position)

  parent = parent_of(cables, position)
  if parent != top and parent < position { depth_grows(cables, parent, top) }
}

pub proof fn parent_comes_first(cables: [Cable], position: Int) {
  require is_tour(cables), 0 <= position < cables.size

  spec parent = parent_of(cables, position)
  claim follows_parent(cables, position) and is_beneath(cables, position, parent)
  claim position
    < cables[position].end
    <= (if parent < 0 { cables.size } else { cables[parent].end })

  last = cables[position].end - 1
  beneath_is_transitive(cables, last, position, parent)
}

pub proof fn beneath_is_transitive(cables: [Cable], position: Int, middle: Int, top: Int) {
  decreases max(position + 1, 0)
  claim if is_beneath(cables, position, middle) and is_beneath(cables, middle, top) {
    is_beneath(cables, position, top)
  }

  parent = parent_of(cables, position)
  if parent < position { beneath_is_transitive(cables, parent, middle, top) }
}

// Of two cables on one path, one is beneath the other.
pub proof fn one_is_above(cables: [Cable], position: Int, one: Int, other: Int) {
  decreases max(position + 1, 0)
  claim if is_beneath(cables, position, one) and is_beneath(cables, position, other) {
    is_beneath(cables, one, other) or is_beneath(cables, other, one)
  }

  parent = parent_of(cables, position)
  if parent < position { one_is_above(cables, parent, one, other) }
}

// The path up from `start` goes from `position` straight to its parent.
pub proof fn path_skips_to_parent(cables: [Cable], start: Int, position: Int) {
  require is_tour(cables), 0 <= position < cables.size, is_beneath(cables, start, position)

  spec parent = parent_of(cables, position)
  claim parent < position and is_beneath(cables, start, parent)
  claim every between in parent + 1..position { not is_beneath(cables, start, between) }
}
