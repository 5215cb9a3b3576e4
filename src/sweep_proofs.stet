// The terms for the claim that a load is exactly the sum of the demand beneath it.
part of sweep

// The demand in one of the block's rows, of the households at the positions in `from..to`.
spec fn demand_between(block: Block, homes: [Size], lane: Int, from: Int, to: Int) -> Int {
  demand_of_first(homes.size, block, homes, lane, from, to)
}

// The same, counting just the first `count` households.
spec fn demand_of_first(
  count: Int,
  block: Block,
  homes: [Size],
  lane: Int,
  from: Int,
  to: Int,
) -> Int {
  decreases max(count, 0)

  home = homes.get(count - 1) else return 0
  watts = if from <= home < to { block.watts(lane, count - 1) } else { 0 }
  demand_of_first(count - 1, block, homes, lane, from, to) + watts
}

// The greatest of `before` and the demand in a range, in each of the block's first `count` rows.
spec fn greatest_demand(
  before: Int,
  count: Int,
  block: Block,
  homes: [Size],
  from: Int,
  to: Int,
) -> Int {
  decreases max(count, 0)

  if count <= 0 { return before }
  max(
    greatest_demand(before, count - 1, block, homes, from, to),
    demand_between(block, homes, count - 1, from, to),
  )
}

// The same, as it's worked out from the prefix sums.
spec fn greatest_difference(before: Int, sums: [Loads], from: Int, to: Int, count: Int) -> Int {
  decreases max(count, 0)

  if not (0 < count <= lanes and 0 <= from < sums.size and 0 <= to < sums.size) { return before }
  max(
    greatest_difference(before, sums, from, to, count - 1),
    sums[to][count - 1] - sums[from][count - 1],
  )
}
