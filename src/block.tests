import random

const edges: List<i32> = [32_767, 32_768, -32_768, -32_769, 65_536, 2_000_000_000, -2_000_000_000]

fn random_row(edit rng: random.Rng, columns: Size) -> List<i32> {
  var row = List<i32>()
  for _ in 0..columns { row.push(i32(rng.below(65_536) - 32_768)) }
  if rng.below(8) == 0 { row[rng.below(columns)] = edges[rng.below(edges.size)] }
  row
}

test "rows come back as columns, however long their readings or the last block's" (seed: u32) {
  var rng = random.new(seed)
  columns = 1 + rng.below(70)
  var block = Block.new(columns)
  for _ in 0..2 {
    var rows = List<List<i32>>()
    for quarter in 0..1 + rng.below(lanes) {
      rows.push(random_row(edit rng, columns))
      block.add(i32(quarter), rows[quarter])
    }

    block.pad()
    block.transpose()
    for column in 0..columns {
      place = place_of(column, columns)
      for lane, watts in block.as_columns().loads(place) {
        expect watts == rows[min(lane, rows.size - 1)][column]
      }
    }

    block.clear()
  }
}
