// The terms for the claim that a load is exactly the sum of the demand beneath it.
part of sweep

spec fn takes_in(before: [Peaks], block: Block, layout: Layout, after: [Peaks]) -> Bool {
  every position, cable in layout.cables {
    after[position].load.value == greatest_demand(
      before[position].load.value,
      lanes,
      block,
      layout.homes,
      position,
      cable.end,
    )
  }
}

// The demand in one of the block's rows, of the households at the positions in `from..to`.
spec fn demand_between(block: Block, homes: [u32], lane: Int, from: Int, to: Int) -> Int {
  demand_of_first(homes.size, block, homes, lane, from, to)
}

// The same, counting just the first `count` households.
spec fn demand_of_first(
  count: Int,
  block: Block,
  homes: [u32],
  lane: Int,
  from: Int,
  to: Int,
) -> Int {
  decreases max(count, 0)

  home = homes.get(count - 1) else return 0
  watts = if from <= home < to { block.watts(lane, count - 1) } else { 0 }
  demand_of_first(count - 1, block, homes, lane, from, to) + watts
}

// The greatest of `before` and the demand in a range, in each of the block's first `count` rows.
spec fn greatest_demand(
  before: Int,
  count: Int,
  block: Block,
  homes: [u32],
  from: Int,
  to: Int,
) -> Int {
  decreases max(count, 0)

  if count <= 0 { return before }
  max(
    greatest_demand(before, count - 1, block, homes, from, to),
    demand_between(block, homes, count - 1, from, to),
  )
}
