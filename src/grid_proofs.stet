// The terms and lemmas for the claims on a Grid.
part of grid

// Its branches are right for its chargers, which break no limit and worsen none.
pub spec fn Grid.is_for(self, base: Baseline) -> Bool {
  is_tour(base.cables)
    and @branches.size == base.cables.size <= base.peaks.size
    and (every position, branch in @branches { is_branch(branch, base, @chargers, position) })
    and are_harmless(base, @chargers)
}

// Its room is exact, and it has the chargers' drop at the cable.
pub spec fn Descent.is_right(self, base: Baseline, chargers: [Draw], cable: Int) -> Bool {
  is_exact(@room, base, chargers, cable) and @chargers_drop == drop(base.cables, chargers, cable)
}

// The households' peak drop at a cable's far end, and the chargers' too.
spec fn total_drop(base: Baseline, chargers: [Draw], position: Int) -> Int {
  (base.peaks.get(position)?.drop.value else 0) + drop(base.cables, chargers, position)
}

spec fn is_branch(branch: Branch, base: Baseline, chargers: [Draw], top: Int) -> Bool {
  opaque

  worst = branch.worst_drop + drop(base.cables, chargers, parent_of(base.cables, top))
  branch.chargers == load(base.cables, chargers, top)
    and branch.worst_cable < base.cables.size
    and is_beneath(base.cables, branch.worst_cable, top)
    and total_drop(base, chargers, branch.worst_cable) == worst
    and every position in 0..base.cables.size {
      if is_beneath(base.cables, position, top) { total_drop(base, chargers, position) <= worst }
    }
}

// While `new` works upward: each branch's worst is one of its cables, and is at least its own and
// that of each child from `done` on.
spec fn has_included(branches: [Branch], base: Baseline, done: Int) -> Bool {
  branches.size == base.cables.size <= base.peaks.size and every position, branch in branches {
    parent = parent_of(base.cables, position)
    branch.chargers == 0
      and position <= branch.worst_cable < base.cables[position].end
      and base.peaks.get(branch.worst_cable)?.drop.value == branch.worst_drop
      and base.peaks[position].drop.value <= branch.worst_drop
      and (position < done
        or parent < 0
        or (parent < position and branch.worst_drop <= branches[parent].worst_drop))
  }
}

proof fn new_branch_is_right(branches: [Branch], base: Baseline, top: Int) {
  require is_tour(base.cables), has_included(branches, base, 0), 0 <= top < branches.size
  claim is_branch(branches[top], base, [], top)

  prove every position in 0..branches.size {
    if is_beneath(base.cables, position, top) {
      branches[position].worst_drop <= branches[top].worst_drop
    }
  }

  flow.nothing_drawn(base.cables)
}

// A charger of `watts` beneath `top` keeps its load in bounds, and each drop in its branch too, as
// far as they share its path.
spec fn Grid.has_room(self, base: Baseline, top: Int, watts: Int) -> Bool {
  opaque

  cable = base.cables.get(top) else return false
  peaks = base.peaks.get(top) else return false
  peaks.load.value + load(base.cables, @chargers, top) + watts <= cable.limit
    and every position in 0..base.cables.size {
      if is_beneath(base.cables, position, top) and cable.path_resistance > 0 {
        total_drop(base, @chargers, position) + watts * cable.path_resistance <= base.allowed_drop
      }
    }
}

// A charger anywhere beneath the cable at `position` bears on the limit. One more watt breaks it,
// or if the room is below zero, it's broken already.
spec fn Grid.is_tight(self, base: Baseline, room: Room, position: Int) -> Bool {
  limit = room.limit
  cable = base.cables.get(limit.cable) else return false
  peaks = base.peaks.get(limit.cable) else return false
  if not bears_on(base, position, limit.cable, limit.kind) { return false }
  if room.watts < 0 { return breaks(base, @chargers, limit.cable, limit.kind) }

  match limit.kind {
    :load =>
      peaks.load.value + load(base.cables, @chargers, limit.cable) + room.watts + 1 > cable.limit
    :export => false
    :voltage => total_drop(base, @chargers, limit.cable)
        + (room.watts + 1) * shared_resistance(base.cables, position, limit.cable)
      > base.allowed_drop
  }
}

spec fn Grid.is_descent(self, base: Baseline, descent: Descent?, position: Int) -> Bool {
  opaque

  found = descent else return position == -1
  0 <= position < base.cables.size
    and found.chargers_drop == drop(base.cables, @chargers, position)
    and @is_tight(base, found.room, position)
    and every top in 0..base.cables.size {
      if is_beneath(base.cables, position, top) { @has_room(base, top, found.room.watts) }
    }
}

// What `descend` chooses: the least of three bounds, with the limit that sets it.
spec fn Grid.is_least(self, base: Baseline, position: Int, above: Descent?, spare: Room) -> Bool {
  cable = base.cables.get(position) else return false
  peaks = base.peaks.get(position) else return false
  branch = @branches.get(position) else return false
  load_room = cable.limit - peaks.load.value - branch.chargers
  drop_room = base.allowed_drop - (above?.chargers_drop else 0) - branch.worst_drop
  spare.watts <= load_room
    and (above is none or (above is some(upstream) and spare.watts <= upstream.room.watts))
    and (cable.path_resistance <= 0 or spare.watts * cable.path_resistance <= drop_room)
    and (above?.room == spare
      or (spare.limit.kind is :load and spare.limit.cable == position and spare.watts == load_room)
      or (spare.limit.kind is :voltage
        and spare.limit.cable == branch.worst_cable
        and cable.path_resistance > 0
        and (spare.watts + 1) * cable.path_resistance > drop_room))
}

proof fn descent_goes_on(
  grid: Grid,
  base: Baseline,
  position: Int,
  above: Descent?,
  descent: Descent,
) {
  spec parent = parent_of(base.cables, position)

  require grid.is_for(base), 0 <= position < base.cables.size
  require grid.is_descent(base, above, parent), grid.is_least(base, position, above, descent.room)
  require descent.chargers_drop
    == (above?.chargers_drop else 0)
      + grid.branches[position].chargers * base.cables[position].resistance

  claim grid.is_descent(base, descent, position)

  prove (above?.chargers_drop else 0) == drop(base.cables, grid.chargers, parent)
  tour.parent_comes_first(base.cables, position)

  prove every top in 0..base.cables.size {
    if is_beneath(base.cables, position, top) { grid.has_room(base, top, descent.room.watts) }
  }

  flow.shared_grows(base.cables, position, descent.room.limit.cable)
  flow.shared_within_branch(base.cables, position, grid.branches[position].worst_cable, position)
  prove grid.is_tight(base, descent.room, position)
}

// If the room isn't below zero, each limit that the cable bears on holds with that many watts, and
// with no chargers at all.
proof fn room_keeps_limit(
  grid: Grid,
  base: Baseline,
  descent: Descent,
  cable: Int,
  position: Int,
  kind: Kind,
) {
  require grid.is_for(base), grid.is_descent(base, descent, cable), 0 <= position < base.cables.size

  spec charger = Draw { cable, watts: descent.room.watts }
  claim if charger.watts >= 0 and bears_on(base, cable, position, kind) {
    not breaks(base, grid.chargers + [charger], position, kind)
      and not breaks(base, [], position, kind)
  }

  flow.nothing_drawn(base.cables)
  flow.one_more_draw(base.cables, grid.chargers, charger, position)
  prove not harms(base, grid.chargers, position, kind)
  fork = flow.fork(base.cables, cable, position)
  unfold grid.has_room(base, fork, charger.watts)
}

proof fn descent_is_exact(grid: Grid, base: Baseline, descent: Descent, cable: Int) {
  require grid.is_for(base), grid.is_descent(base, descent, cable)
  claim descent.is_right(base, grid.chargers, cable)

  (watts, limit) = (descent.room.spare_watts(), descent.room.limit)
  prove grid.is_tight(base, descent.room, cable)
  flow.one_more_draw(base.cables, grid.chargers, Draw { cable, watts: watts + 1 }, limit.cable)
  prove every position in 0..base.cables.size {
    every kind: Kind {
      not harms(base, grid.chargers + [Draw { cable, watts }], position, kind)
    }
  } by {
    flow.one_more_draw(base.cables, grid.chargers, Draw { cable, watts }, position)
    room_keeps_limit(grid, base, descent, cable, position, kind)
  }

  prove every position in 0..base.cables.size {
    every kind: Kind {
      if bears_on(base, cable, position, kind) and breaks(base, [], position, kind) {
        descent.room.watts < 0
      }
    }
  } by {
    room_keeps_limit(grid, base, descent, cable, position, kind)
  }
}

// A charger that isn't beneath a cable adds the same drop to all of its branch.
proof fn other_branch_stays(
  branch: Branch,
  base: Baseline,
  chargers: [Draw],
  charger: Draw,
  top: Int,
) {
  require is_tour(base.cables), 0 <= top < base.cables.size, is_branch(branch, base, chargers, top)
  require not is_beneath(base.cables, charger.cable, top)
  claim is_branch(branch, base, chargers + [charger], top)

  parent = parent_of(base.cables, top)
  flow.one_more_draw(base.cables, chargers, charger, top)
  prove every position in 0..base.cables.size {
    if is_beneath(base.cables, position, top) {
      drop(base.cables, chargers + [charger], position)
          - drop(base.cables, chargers + [charger], parent)
        == drop(base.cables, chargers, position) - drop(base.cables, chargers, parent)
    }
  } by {
    flow.one_more_draw(base.cables, chargers, charger, position)
    flow.shared_outside_branch(base.cables, charger.cable, position, top)
  }
}

// `child` is the cable before `top` on the way up from the charger, if there is one.
proof fn path_branch_grows(
  after: Branch,
  before: Branch,
  below: Branch?,
  base: Baseline,
  chargers: [Draw],
  charger: Draw,
  child: Int,
  top: Int,
) {
  spec cables = base.cables
  spec both = chargers + [charger]

  require is_tour(cables),
    0 <= top < cables.size,
    charger.watts >= 0,
    is_branch(before, base, chargers, top)
  require 0 <= charger.cable < cables.size, is_next_up(below, base, both, charger.cable, child, top)

  spec resistance = cables[top].resistance

  require after.chargers == before.chargers + charger.watts
  require if below is some(lower)
      and lower.worst_drop + after.chargers * resistance
        > before.worst_drop + charger.watts * resistance {
    after.worst_drop == lower.worst_drop + after.chargers * resistance
      and after.worst_cable == lower.worst_cable
  } else {
    after.worst_drop == before.worst_drop + charger.watts * resistance
      and after.worst_cable == before.worst_cable
  }

  claim is_branch(after, base, both, top)

  parent = parent_of(cables, top)
  if below is some(lower) { tour.parent_comes_first(cables, child) }

  flow.one_more_draw(cables, chargers, charger, top)
  rise = charger.watts * cables[top].path_resistance
  prove drop(cables, both, top) == drop(cables, both, parent) + after.chargers * resistance

  prove every position in 0..cables.size {
    if is_beneath(cables, position, top) {
      drop(cables, both, position) >= drop(cables, chargers, position) + rise
        and ((below is not none and is_beneath(cables, position, child))
          or drop(cables, both, position) == drop(cables, chargers, position) + rise)
    }
  } by {
    flow.one_more_draw(cables, chargers, charger, position)
    flow.shared_within_branch(cables, charger.cable, position, top)
    if is_beneath(cables, position, top) {
      flow.shared_beside_path(
        cables,
        charger.cable,
        position,
        if below is none { top } else { child },
        top,
      )
    }
  }
}

// On the way up from the cable `start`, `top` comes next, and `below` is the branch just left.
spec fn is_next_up(
  below: Branch?,
  base: Baseline,
  chargers: [Draw],
  start: Int,
  child: Int,
  top: Int,
) -> Bool {
  branch = below else return top == start
  0 <= child < base.cables.size
    and parent_of(base.cables, child) == top
    and is_beneath(base.cables, start, child)
    and is_branch(branch, base, chargers, child)
}

// Each cable in `path` is the parent of the one before, starting from the parent of `start`.
spec fn leads_up(path: [Size], cables: [Cable], start: Int) -> Bool {
  every step, position in path {
    position == parent_of(cables, if step == 0 { start } else { path[step - 1] })
  }
}
