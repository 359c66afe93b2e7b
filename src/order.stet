// The rule that a list goes from its heaviest item to its lightest.
import big { Nat }

pub spec fn is_heaviest_first(weights: [Nat]) -> Bool {
  every i in 0..weights.size {
    every j in 0..i { weights[j].value() >= weights[i].value() }
  }
}

// Says of each item whether it can stay where it is. As few as possible have to move, so one item
// in the wrong place doesn't get its neighbors blamed.
pub fn in_place(weights: [Nat]) -> List<Bool> {
  claim result.size == weights.size

  // Nothing is blamed in a list that's in order, even if it has ties.
  claim if is_heaviest_first(weights) {
    every stays in result { stays }
  }

  // No item stays ahead of a heavier one that also stays.
  claim every i in 0..weights.size {
    every j in 0..i {
      if result[j] and result[i] { weights[j].value() >= weights[i].value() }
    }
  }

  lengths = longest_runs(weights)
  var stays = List.filled(weights.size, false), wanted = lengths.max() else 0, floor = Nat.zero()
  for at in reverse 0..weights.size {
    invariant every i in at..weights.size {
      if stays[i] { weights[i].value() <= floor.value() }
    }

    invariant if is_heaviest_first(weights) {
      wanted == at
        and (every i in at..weights.size { stays[i] })
        and (every i in 0..at { weights[i].value() >= floor.value() })
    }

    if lengths[at] == wanted and weights[at].compare(floor) >= 0 {
      (stays[at], wanted, floor) = (true, wanted - 1, weights[at])
    }
  }

  stays
}

// Returns, for each item, the most items that can be kept in order with that one as the last.
fn longest_runs(weights: [Nat]) -> List<Int> {
  claim result.size == weights.size
  claim if is_heaviest_first(weights) {
    every at, length in result { length == at + 1 }
  }

  var lengths = List<Int>()
  for at, weight in weights {
    invariant if is_heaviest_first(weights) {
      every i, length in lengths { length == i + 1 }
    }

    var longest = 0
    for before in reverse 0..at {
      invariant if is_heaviest_first(weights) {
        longest == if before == at { 0 } else { at }
      }

      if lengths[before] > longest and weights[before].compare(weight) >= 0 {
        longest = lengths[before]
      }
    }

    lengths.push(longest + 1)
  }

  lengths
}
