// A slow, plain model of the spec, and random towns to try it on. It knows nothing of the tour:
// cables are numbered as they're listed, and it finds what's beneath one by following parents.
import random
import ./network { Listing, Microohms, Network, Watts }

pub data Line { parent: Int?, limit: Watts, resistance: Microohms }

// `homes` has each household's cable, and `demand` has a row of their watts for each quarter hour.
pub data Town { lines: List<Line>, homes: List<Int>, demand: List<List<i32>> }

// Values come from a few round numbers, so that ties and exact fits are common.
pub fn random_town(edit rng: random.Rng, max_quarters: Int) -> Town {
  count = 1 + rng.below(8)
  var order = List.filled_by(count, index => index), lines = List<Line>()
  rng.shuffle(edit order)
  for index in 0..count {
    rank = order.find(index) else panic("every cable has a rank")
    is_root = rank == 0 or rng.below(6) == 0
    lines.push(Line {
      parent: if is_root { none } else { order[rank - 1 - rng.below(min(rank, 3))] },
      limit: 1000 * (4 + rng.below(40)),
      resistance: 50_000 * rng.below(6) + rng.below(2),
    })
  }

  var homes = List<Int>(), demand = List<List<i32>>()
  for _ in 0..1 + rng.below(8) { homes.push(rng.below(count)) }
  for _ in 0..1 + rng.below(max_quarters) {
    var row = List<i32>()
    for _ in homes { row.push(i32(500 * (rng.below(9) - 4))) }
    demand.push(row)
  }

  Town { lines, homes, demand }
}

pub fn Town.is_beneath(self, cable: Int, top: Int) -> Bool {
  cable == top or (@lines[cable].parent is some(parent) and @is_beneath(parent, top))
}

pub fn Town.load(self, cable: Int, quarter: Int) -> Int {
  var total = 0
  for household, home in @homes {
    if @is_beneath(home, cable) { total += @demand[quarter][household] }
  }

  total
}

// In watts times microohms.
pub fn Town.drop(self, cable: Int, quarter: Int) -> Int {
  upstream = if @lines[cable].parent is some(parent) { @drop(parent, quarter) } else { 0 }
  upstream + @load(cable, quarter) * @lines[cable].resistance
}

// The rest hands a town to the real code, where cable 3 is named c3.

pub fn Town.network(self) -> Network {
  Network.new(List.filled_by(@lines.size, index => Listing {
    name: "c{index}",
    parent: @lines[index].parent.map(parent => "c{parent}"),
    limit: @lines[index].limit,
    resistance: @lines[index].resistance,
  }))
}

pub fn position(network: Network, cable: Int) -> Size {
  network.position_of("c{cable}") else panic("every cable is in the network")
}
