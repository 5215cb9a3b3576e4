// What it means for cables to be in the order of an Euler tour, for claims to use.
part tour_proofs

import ./network { Cable, max_microohms }

// The position of a cable's parent, where the substation is at -1.
pub spec fn parent_of(cables: [Cable], position: Int) -> Int {
  claim result >= -1

  cable = cables.get(position) else return -1
  parent = cable.parent else return -1
  parent
}

// Says whether following parents from `position` leads to `top`. A cable is beneath itself.
pub spec fn is_beneath(cables: [Cable], position: Int, top: Int) -> Bool {
  decreases max(position + 1, 0)
  claim if result { top <= position }

  parent = parent_of(cables, position)
  position == top or (parent < position and is_beneath(cables, parent, top))
}

// Each cable's range holds exactly the cables beneath it.
pub spec fn is_tour(cables: [Cable]) -> Bool {
  opaque

  every top in 0..cables.size {
    follows_parent(cables, top)
      and top < cables[top].end <= cables.size
      and every position in 0..cables.size {
        is_beneath(cables, position, top) == (top <= position < cables[top].end)
      }
  }
}

// It comes after its parent, and its depth and path go on from that one's.
pub spec fn follows_parent(cables: [Cable], position: Int) -> Bool {
  cable = cables.get(position) else return false
  parent = parent_of(cables, position)
  parent < position
    and cable.resistance >= 0
    and cable.path_resistance <= max_microohms
    and cable.depth == depth_of(cables, parent) + 1
    and cable.path_resistance == path_resistance(cables, parent) + cable.resistance
}

pub spec fn depth_of(cables: [Cable], position: Int) -> Int {
  if cables.get(position) is some(cable) { cable.depth } else { -1 }
}

pub spec fn path_resistance(cables: [Cable], position: Int) -> Int {
  if cables.get(position) is some(cable) { cable.path_resistance } else { 0 }
}
