import random
import ./grid { Limit }
import ./hours { Division }
import ./model { Tariff, Town }
import ./plan { Site }
import ./timetable { Spare }

test "the audit agrees with the plain model, on plans both safe and unsafe" (seed: u32) {
  var rng = random.new(seed)
  households = model.random_town(edit rng, 3)
  expect_model_audits(households, List.filled(6, Tariff {}), edit rng)
}

test "it agrees when the chargers have hours" (seed: u32) {
  var rng = random.new(seed), tariffs = List<Tariff>()
  households = model.random_town(edit rng, 6).with_random_clock(edit rng)
  for _ in 0..6 { tariffs.push(households.random_hours(edit rng)) }
  expect_model_audits(households, tariffs, edit rng)
}

fn expect_model_audits(households: Town, tariffs: [Tariff], edit rng: random.Rng) {
  var town = households
  network = town.network()
  periods = town.periods(network, Division.new(tariffs.map(tariff => tariff.parsed())))
  day = Day { cables: network.cables, periods, allowed_drop: 500_000_000 * rng.below(30) }

  // Chargers may also be off, so they can't be counted on to take up an export.
  holds_when_off = town.broken(day.allowed_drop).is_empty()

  var decisions = List<Decision>()
  for tariff in tariffs {
    holds_when_on = town.broken(day.allowed_drop).is_empty()
    expect periods.all(period => limits_hold(day, period, decisions))
      == (holds_when_off and holds_when_on)
    expect periods.all(period => limits_hold(Day { ..day, plan_around: true }, period, decisions))
      == households.harmed(town, day.allowed_drop).is_empty()

    (cable, watts, is_granted) = (rng.below(town.lines.size), 500 * rng.below(20), rng.below(4) > 0)
    hours = tariff.parsed()

    // Some sites asked for more than they're granted.
    (position, asked) = (model.position(network, cable), watts + 4000 * rng.below(2))
    decisions.push(Decision {
      site: Site { name: "", cable: position, watts: asked, min_watts: watts, priority: 0, hours },
      spare: Spare { watts: 0, limit: Limit { cable: 0, kind: :load }, quarter: 0 },
      granted: if is_granted { watts } else { 0 },
    })

    if is_granted { town = town.with_charger(cable, watts, tariff) }
  }
}
