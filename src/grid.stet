// The room that's left in the network as chargers are connected, in one period of the day.
//
// A charger raises the load of each cable above it. It also deepens the drop at every cable, by its
// watts times the resistance that their two paths share. So each cable on its path sets two bounds:
// its own limit, and the worst drop anywhere in its branch. That makes the cost of a site the
// length of its path, whatever the size of the network or of the year.
part grid_proofs

import ./flow { Draw, drop, load, shared_resistance }
import ./network { Cable }
import ./peaks { Peak, Peaks }
import ./period_terms { are_harmless, bears_on, breaks, harms, is_exact }
import ./tour { is_beneath, is_tour, parent_of }

pub type Kind = load | export | voltage

// For :voltage, this is the cable at whose far end the voltage is too low.
pub data Limit { cable: u32, kind: Kind }

// Returns the peak that the limit applies to, given its cable's peaks and what chargers add there.
pub fn Limit.peak(self, peaks: Peaks, chargers_load: Int = 0, chargers_drop: Int = 0) -> Peak {
  match @kind {
    :load => Peak { ..peaks.load, value: peaks.load.value + chargers_load }
    :export => peaks.export
    :voltage => Peak { ..peaks.drop, value: peaks.drop.value + chargers_drop }
  }
}

// The most that one more charger could draw, and a limit that another watt would break or worsen.
// It's below zero if the households break a limit that the charger would bear on.
pub data Room {
  watts: Int,
  limit: Limit,
  top: u32,   // The cable on the charger's path that sets this bound.
  left: Int,  // What's left of the limit, in its own units.
}

pub fn Room.spare_watts(self) -> Int { max(@watts, 0) }

// Says which of two bounds on the same charger is named. It's the one with fewer watts, then the
// one that's set nearer the substation, then a load before a voltage, and last the one with less of
// its limit left.
//
// This order serves both along a path and between periods, so that dividing the day for one site
// doesn't change which bound is named for another.
pub inline fn Room.is_tighter_than(self, other: Room) -> Bool {
  (@watts, @top, @limit.kind is :voltage, @left)
    < (other.watts, other.top, other.limit.kind is :voltage, other.left)
}

// The network with its households alone. `peaks` has an item for each cable.
pub data Baseline { cables: [Cable], peaks: [Peaks], allowed_drop: Int }

data Branch {
  chargers: Int,  // The watts of the chargers beneath this cable.

  // The worst drop in this branch, and where it is. It leaves out what chargers lose in the cables
  // above this one, which is the same for the whole branch.
  worst_drop: Int,
  worst_cable: Size,
}

pub type Grid {
  branches: List<Branch>,
  pub readonly chargers: ProofOnly<List<Draw>> = proof_only([]),
}

// What has been found on the way down from the substation to a cable's far end.
pub data Descent { room: Room, chargers_drop: Int }

pub fn Grid.new(base: Baseline) -> Grid {
  proved require is_tour(base.cables)
  claim result.is_for(base) and result.chargers == []

  var branches = List.filled_by(base.cables.size, position => Branch {
    chargers: 0,
    worst_drop: base.peaks[position].drop.value,
    worst_cable: position,
  })

  for position, cable in reverse base.cables {
    invariant has_included(branches, base, position)

    proof tour.parent_comes_first(base.cables, position)
    if cable.parent is some(parent) { branches[parent].include(branches[position], 0) }
  }

  prove every top, branch in branches { is_branch(branch, base, [], top) } by {
    new_branch_is_right(branches, base, top)
  }

  Grid { branches }
}

// Takes account of a child's worst drop. `own_drop` is what chargers lose in this branch's cable.
fn Branch.include(edit self, child: Branch, own_drop: Int) {
  if child.worst_drop + own_drop > @worst_drop {
    @worst_drop = child.worst_drop + own_drop
    @worst_cable = child.worst_cable
  }
}

// Goes down to the far end of the cable at `position`.
pub fn Grid.descend_to(self, base: Baseline, position: Size) -> Descent {
  proved require @is_for(base)
  claim result.is_right(base, @chargers, position)

  var path = List<Size>(), next = base.cables[position].parent
  while next is some(ancestor) {
    invariant leads_up(path, base.cables, position)
    invariant (next.map(each => Int(each)) else -1)
      == parent_of(base.cables, path.last() else position)

    path.push(ancestor)
    next = base.cables[ancestor].parent
  }

  var above: Descent? = none
  for step, ancestor in reverse path {
    invariant @is_descent(base, above, if step < path.size { path[step] } else { -1 })

    above = @descend(base, ancestor, above)
  }

  descent = @descend(base, position, above)
  proof descent_is_exact(self, base, descent, position)
  descent
}

// Returns `descend_to` for every cable, in one pass.
pub fn Grid.descend_everywhere(self, base: Baseline) -> List<Descent> {
  proved require @is_for(base)
  claim result.size == base.cables.size
  claim every position, descent in result { descent.is_right(base, @chargers, position) }

  var descents = List<Descent>()
  descents.reserve(base.cables.size)
  for position, cable in base.cables {
    invariant descents.size == position
    invariant every done, descent in descents { @is_descent(base, descent, done) }

    above = cable.parent.map(parent => descents[parent])
    descents.push(@descend(base, position, above))
  }

  prove every position, descent in descents { descent.is_right(base, @chargers, position) } by {
    descent_is_exact(self, base, descent, position)
  }

  descents
}

// Returns the watts of the chargers beneath the cable at `position`.
pub fn Grid.chargers_on(self, position: Size) -> Int {
  claim every base: Baseline {
    if @is_for(base) { result == load(base.cables, @chargers, position) }
  }

  @branches[position].chargers
}

fn Grid.descend(self, base: Baseline, position: Size, above: Descent?) -> Descent {
  proved require @is_for(base)
  proved require @is_descent(base, above, parent_of(base.cables, position))
  claim @is_descent(base, result, position)

  cable = base.cables[position]
  branch = @branches[position]
  upstream_drop = above?.chargers_drop else 0

  load_left = cable.limit - base.peaks[position].load.value - branch.chargers
  var room = Room {
    watts: load_left,
    limit: Limit { cable: u32(position), kind: :load },
    top: u32(position),
    left: load_left,
  }

  if above is some(upstream) and upstream.room.is_tighter_than(room) { room = upstream.room }

  // Every cable in the branch shares at least this cable's path. One that shares more is held to a
  // tighter bound further down.
  if cable.path_resistance > 0 {
    // Rounding down keeps the room below zero when the drop is only just over its limit.
    drop_left = base.allowed_drop - (upstream_drop + branch.worst_drop)
    voltage_room = Room {
      watts: drop_left.floor_div(cable.path_resistance),
      limit: Limit { cable: u32(branch.worst_cable), kind: :voltage },
      top: u32(position),
      left: drop_left,
    }

    if voltage_room.is_tighter_than(room) { room = voltage_room }
  }

  descent = Descent { room, chargers_drop: upstream_drop + branch.chargers * cable.resistance }

  proof descent_goes_on(self, base, position, above, descent)
  descent
}

// Adds a charger at the far end of the cable at `position`.
pub fn Grid.connect(edit self, base: Baseline, position: Size, watts: Int) {
  spec charger = Draw { cable: position, watts }
  spec both = old @chargers + [charger]
  proved require @is_for(base) and watts >= 0 and are_harmless(base, both)
  claim @is_for(base) and @chargers == both

  var next: Size? = position, below: Branch? = none
  spec var child = -1
  while next is some(current) {
    spec reached = next.map(each => Int(each)) else -1

    invariant is_next_up(below, base, both, position, child, reached)
    invariant every top, branch in @branches {
      if top > reached and is_beneath(base.cables, position, top) {
        is_branch(branch, base, both, top)
      } else {
        branch == (old @branches)[top]
      }
    }

    cable = base.cables[current]
    edit branch = @branches[current]
    branch.chargers += watts
    branch.worst_drop += watts * cable.resistance
    if below is some(lower) { branch.include(lower, branch.chargers * cable.resistance) }
    proof path_branch_grows(
      branch,
      (old @branches)[current],
      below,
      base,
      old @chargers,
      charger,
      child,
      current,
    )
    proof tour.path_skips_to_parent(base.cables, position, current)
    below = branch
    next = cable.parent
    spec child = current
  }

  prove every top, branch in @branches { is_branch(branch, base, both, top) } by {
    if not is_beneath(base.cables, position, top) {
      other_branch_stays(branch, base, @chargers, charger, top)
    }
  }

  @chargers = proof_only(both)
}
