// The room that's left in the network as chargers are connected.
//
// A charger raises the load of each cable above it. It also deepens the drop at every cable, by its
// watts times the resistance that their two paths share. So each cable on its path sets two bounds:
// its own limit, and the worst drop anywhere in its branch. That makes the cost of a site the
// length of its path, whatever the size of the network or of the year.
import ./network { Cable }
import ./peaks { Peaks }

pub type Kind = load | export | voltage

// For :voltage, this is the cable at whose far end the voltage is too low.
pub data Limit { cable: Size, kind: Kind }

// The most that one more charger could draw, and a limit that another watt would break.
pub data Spare { watts: Int, limit: Limit }

// The network with its households alone. `peaks` has an item for each cable.
pub data Baseline { cables: [Cable], peaks: [Peaks], allowed_drop: Int }

data Branch {
  chargers: Int,  // The watts of the chargers beneath this cable.

  // The worst drop in this branch, and where it is. It leaves out what chargers lose in the cables
  // above this one, which is the same for the whole branch.
  worst_drop: Int,
  worst_cable: Size,
}

pub type Grid {
  branches: List<Branch>,
  pub readonly broken: List<Limit>,  // The limits that the households break by themselves.
}

// What has been found on the way down from the substation to a cable's far end.
data Descent { spare: Spare, chargers_drop: Int }

pub fn Grid.new(base: Baseline) -> Grid {
  var branches = List.filled_by(base.cables.size, position => Branch {
    chargers: 0,
    worst_drop: base.peaks[position].drop.value,
    worst_cable: position,
  })

  for position, cable in reverse base.cables {
    if cable.parent is some(parent) { branches[parent].include(branches[position], 0) }
  }

  Grid { branches, broken: broken_limits(base) }
}

fn broken_limits(base: Baseline) -> List<Limit> {
  var broken = List<Limit>()
  for position, cable in base.cables {
    peaks = base.peaks[position]
    if peaks.load.value > cable.limit { broken.push(Limit { cable: position, kind: :load }) }
    if peaks.export.value > cable.limit { broken.push(Limit { cable: position, kind: :export }) }
    if peaks.drop.value > base.allowed_drop {
      broken.push(Limit { cable: position, kind: :voltage })
    }
  }

  broken
}

// Takes account of a child's worst drop. `own_drop` is what chargers lose in this branch's cable.
fn Branch.include(edit self, child: Branch, own_drop: Int) {
  if child.worst_drop + own_drop > @worst_drop {
    @worst_drop = child.worst_drop + own_drop
    @worst_cable = child.worst_cable
  }
}

// Returns the spare capacity at the far end of the cable at `position`.
pub fn Grid.spare_at(self, base: Baseline, position: Size) -> Spare {
  if @broken.first() is some(limit) { return Spare { watts: 0, limit } }

  var path = List<Size>(), next = base.cables[position].parent
  while next is some(ancestor) {
    path.push(ancestor)
    next = base.cables[ancestor].parent
  }

  var above: Descent? = none
  for ancestor in reverse path { above = @descend(base, ancestor, above) }
  @descend(base, position, above).spare
}

// Returns `spare_at` for every cable, in one pass.
pub fn Grid.spare_everywhere(self, base: Baseline) -> List<Spare> {
  if @broken.first() is some(limit) {
    return List.filled(base.cables.size, Spare { watts: 0, limit })
  }

  var descents = List<Descent>()
  for position, cable in base.cables {
    above = cable.parent.map(parent => descents[parent])
    descents.push(@descend(base, position, above))
  }

  descents.map(descent => descent.spare)
}

// Returns the watts of the chargers beneath the cable at `position`.
pub fn Grid.chargers_on(self, position: Size) -> Int { @branches[position].chargers }

fn Grid.descend(self, base: Baseline, position: Size, above: Descent?) -> Descent {
  cable = base.cables[position]
  branch = @branches[position]
  upstream_drop = above?.chargers_drop else 0

  var spare = Spare {
    watts: cable.limit - base.peaks[position].load.value - branch.chargers,
    limit: Limit { cable: position, kind: :load },
  }

  if above is some(upstream) and upstream.spare.watts <= spare.watts { spare = upstream.spare }

  // Every cable in the branch shares at least this cable's path. One that shares more is held to a
  // tighter bound further down.
  if cable.path_resistance > 0 {
    watts = (base.allowed_drop - (upstream_drop + branch.worst_drop)) / cable.path_resistance
    if watts < spare.watts {
      spare = Spare { watts, limit: Limit { cable: branch.worst_cable, kind: :voltage } }
    }
  }

  Descent { spare, chargers_drop: upstream_drop + branch.chargers * cable.resistance }
}

// Adds a charger at the far end of the cable at `position`. It has to fit in `spare_at`.
pub fn Grid.connect(edit self, base: Baseline, position: Size, watts: Int) {
  var next: Size? = position, below: Branch? = none
  while next is some(current) {
    cable = base.cables[current]
    edit branch = @branches[current]
    branch.chargers += watts
    branch.worst_drop += watts * cable.resistance
    if below is some(child) { branch.include(child, branch.chargers * cable.resistance) }
    below = branch
    next = cable.parent
  }
}
