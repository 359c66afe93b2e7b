type Weight = u64 where it <= 4
type Weights = List<Weight> where it.size <= 8

fn moved(weights: [u64]) -> List<u64> {
  stays = in_place(weights.map(weight => Nat.from_u64(weight)))
  var blamed = List<u64>()
  for at, weight in weights {
    if not stays[at] { blamed.push(weight) }
  }

  blamed
}

expect moved([]) == []
expect moved([5, 3, 3, 3, 1]) == []
expect moved([1, 9, 8, 7]) == [1]
expect moved([8, 7, 6, 9]) == [9]
expect moved([9, 2, 7, 7, 8, 1]) == [2, 8]

test "as few items as possible are blamed for a wrong order" (weights: Weights) {
  var most_kept = 0
  for choice in 0..(1 << weights.size) {
    var kept = List<u64>()
    for at, weight in weights {
      if ((choice >> at) & 1) == 1 { kept.push(weight) }
    }

    if kept.reversed().is_sorted() { most_kept = max(most_kept, kept.size) }
  }

  expect moved(weights.map(weight => u64(weight))).size == weights.size - most_kept
}
