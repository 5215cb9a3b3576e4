import random
import ./grid { Limit, Spare }
import ./model
import ./plan { Site }

test "the audit agrees with the plain model, on plans both safe and unsafe" (seed: u32) {
  var rng = random.new(seed)
  households = model.random_town(edit rng, 3)
  var town = households
  network = town.network()
  peaks = town.peaks(network)
  base = Baseline { cables: network.cables, peaks, allowed_drop: 500_000_000 * rng.below(30) }

  // Chargers may also be off, so they can't be counted on to take up an export.
  holds_when_off = town.broken(base.allowed_drop).is_empty()

  var decisions = List<Decision>()
  for _ in 0..6 {
    holds_when_on = town.broken(base.allowed_drop).is_empty()
    expect limits_hold(base, decisions) == (holds_when_off and holds_when_on)
    expect limits_hold(Baseline { ..base, plan_around: true }, decisions)
      == households.harmed(town, base.allowed_drop).is_empty()

    (cable, watts, is_accepted) =
      (rng.below(town.lines.size), 500 * rng.below(20), rng.below(4) > 0)
    decisions.push(Decision {
      site: Site { name: "", cable: model.position(network, cable), watts, priority: 0 },
      spare: Spare { watts: 0, limit: Limit { cable: 0, kind: :load } },
      is_accepted,
    })

    if is_accepted { town = town.with_charger(cable, watts) }
  }
}
