// The lines that follow a report on standard error: the warnings, any broken limits and a summary.
import ./day { Day }
import ./demand { Demand }
import ./grid { Limit }
import ./network { Cable, Network }
import ./plan { Decision }
import ./tables { Proposals }
import ./tour { is_beneath }

const max_named = 10
const quarters_per_year = 35_040

// Returns every line, in the order in which they're printed.
pub fn after_report(
  network: Network,
  demand: Demand,
  proposals: Proposals,
  has_given_hours: Bool,
  day: Day,
  broken: [Limit],
  decisions: [Decision],
) -> List<Text> {
  var lines = slips(network, demand, proposals, has_given_hours)
  lines.append(broken_limits(network, demand, day, broken))
  if demand.quarters < quarters_per_year {
    lines.push("warning: the demand covers less than a year, so it may miss the peak")
  }

  lines.push(summary(demand, decisions))
  lines
}

// Points out input that's allowed, but gives a wrong plan if it was a slip.
fn slips(
  network: Network,
  demand: Demand,
  proposals: Proposals,
  has_given_hours: Bool,
) -> List<Text> {
  var lines = List<Text>()
  missing = ends_without_homes(network, demand.homes)
  if not missing.is_empty() {
    count = missing.size.with_noun("end cable")
    lines.push("warning: the demand has no column for {count}: {cable_list(network, missing)}")
  }

  if has_given_hours and demand.is_in_utc {
    lines.push("warning: the demand's times are all in UTC, so hours are taken as UTC too")
  }

  roots = without_parents(network)
  if roots.size > 1 {
    count = roots.size.with_noun("cable")
    lines.push("{count} start at the substation: {cable_list(network, roots)}")
  }

  ignored = proposals.ignored_columns.map(name => name[..])
  if not ignored.is_empty() {
    count = ignored.size.with_noun("column")
    lines.push("warning: ignoring {count} of the sites: {name_list(ignored)}")
  }

  lines
}

fn broken_limits(network: Network, demand: Demand, day: Day, broken: [Limit]) -> List<Text> {
  verdict = if day.plan_around { "" } else { "no site can be accepted: " }
  var lines = broken.map(limit => {
    place = "the {limit.kind.name} limit of \"{network.name_at(limit.cable)}\""
    "{verdict}households alone break {place} at {demand.time_text(day.peak_quarter(limit))}"
  })

  if not day.plan_around and not broken.is_empty() {
    lines.push("with --plan-around, a broken limit stops only the sites that would make it worse")
  }

  lines
}

// The span shows at a glance if the demand file was cut short.
fn summary(demand: Demand, decisions: [Decision]) -> Text {
  granted = decisions.count(decision => decision.is_granted())
  reduced = decisions.count(decision => decision.outcome() is :reduced)
  var counts = "{granted.with_commas()} of {decisions.size.with_noun("site")}"
  if reduced > 0 { counts.add(" ({reduced.with_commas()} reduced)") }
  span = "{demand.quarters.with_noun("quarter hour")} from {demand.time_text(0)}"
  "accepted {counts}, against {span}"
}

spec fn is_end(cables: [Cable], top: Int) -> Bool {
  every other in 0..cables.size { other == top or not is_beneath(cables, other, top) }
}

fn ends_without_homes(network: Network, homes: [u32]) -> List<Size> {
  // These are all the end cables that have no household, and no others, in the tour's order.
  claim every top: Size {
    result.has(top)
      == (top < network.cables.size
        and is_end(network.cables, top)
        and homes.all(home => home != top))
  }

  claim every at in 1..result.size { result[at - 1] < result[at] }

  var has_home = List.filled(network.cables.size, false)
  for column, home in homes {
    invariant every top, has in has_home { has == homes[..column].any(each => each == top) }

    has_home[home] = true
  }

  var ends = List<Size>()
  for position, cable in network.cables {
    invariant every top: Size {
      ends.has(top) == (top < position and is_end(network.cables, top) and not has_home[top])
    }

    prove position + 1 == cable.end or is_beneath(network.cables, position + 1, position)
    if cable.end == position + 1 and not has_home[position] { ends.push(position) }
  }

  ends
}

fn without_parents(network: Network) -> List<Size> {
  var roots = List<Size>()
  for position, cable in network.cables {
    if cable.parent is none { roots.push(position) }
  }

  roots
}

fn cable_list(network: Network, positions: [Size]) -> Text {
  name_list(positions.map(position => network.name_at(position)))
}

fn name_list(names: [Str]) -> Text {
  named = names.first_items(max_named).map(name => "\"{name}\"").join(", ")
  more = names.size - max_named
  if more > 0 { "{named} and {more.with_commas()} more" } else { named }
}
