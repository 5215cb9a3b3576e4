// The terms and lemmas for the claim that a load is exactly the sum of the demand beneath it.
part of sweep

// The demand in one of the block's rows, of the households at the positions in `from..to`.
spec fn demand_between(block: [i32], homes: [Size], lane: Int, from: Int, to: Int) -> Int {
  demand_of_first(homes.size, block, homes, lane, from, to)
}

// The same, counting just the first `count` households.
spec fn demand_of_first(
  count: Int,
  block: [i32],
  homes: [Size],
  lane: Int,
  from: Int,
  to: Int,
) -> Int {
  decreases max(count, 0)

  home = homes.get(count - 1) else return 0
  watts = if from <= home < to { block.get(lane * homes.size + count - 1) else 0 } else { 0 }
  demand_of_first(count - 1, block, homes, lane, from, to) + watts
}

spec fn are_prefix_sums(block: [i32], homes: [Size], sums: [Loads]) -> Bool {
  every lane in 0..lanes {
    every from in 0..sums.size {
      every to in from..sums.size {
        sums[to][lane] - sums[from][lane] == demand_between(block, homes, lane, from, to)
      }
    }
  }
}

// A run of steps in the prefix sums adds up to the demand in that range.
proof fn telescope(block: [i32], homes: [Size], sums: [Loads], lane: Int, from: Int, to: Int) {
  require 0 <= lane < lanes, 0 <= from <= to < sums.size
  require every at in 1..sums.size {
    sums[at][lane] == sums[at - 1][lane] + demand_between(block, homes, lane, at - 1, at)
  }

  decreases to
  claim sums[to][lane] - sums[from][lane] == demand_between(block, homes, lane, from, to)

  if from < to { telescope(block, homes, sums, lane, from, to - 1) }
}

// The greatest of `before` and the demand in a range, in each of the block's first `count` rows.
spec fn greatest_demand(
  before: Int,
  count: Int,
  block: [i32],
  homes: [Size],
  from: Int,
  to: Int,
) -> Int {
  decreases max(count, 0)

  if count <= 0 { return before }
  max(
    greatest_demand(before, count - 1, block, homes, from, to),
    demand_between(block, homes, count - 1, from, to),
  )
}

// The same, as it's worked out from the prefix sums.
spec fn greatest_difference(before: Int, sums: [Loads], from: Int, to: Int, count: Int) -> Int {
  decreases max(count, 0)

  if not (0 < count <= lanes and 0 <= from < sums.size and 0 <= to < sums.size) { return before }
  max(
    greatest_difference(before, sums, from, to, count - 1),
    sums[to][count - 1] - sums[from][count - 1],
  )
}

proof fn greatest_agree(
  before: Int,
  count: Int,
  block: [i32],
  homes: [Size],
  sums: [Loads],
  from: Int,
  to: Int,
) {
  require 0 <= count <= lanes
  decreases count
  claim if 0 <= from <= to < sums.size and are_prefix_sums(block, homes, sums) {
    greatest_difference(before, sums, from, to, count)
      == greatest_demand(before, count, block, homes, from, to)
  }

  if count > 0 {
    greatest_agree(before, count - 1, block, homes, sums, from, to)
  }
}
