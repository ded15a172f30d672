import random

test "odd bytes go to each in turn" {
  var remainders = [0; 3]
  for parts in [[2, 1, 1], [1, 2, 1], [1, 1, 2], [2, 1, 1]] {
    expect split(4, [7, 7, 7], edit remainders) == parts
  }
}

test "a part that's exact isn't rounded, whatever was lost before" {
  var remainders = [5 * units_per_byte, 0, 0]
  expect split(2, [2, 1, 1], edit remainders) == [1, 1, 0]
}

test "a part is its exact proportion, rounded up or down" (total: u32, weights: List<u16>) {
  var remainders = List.filled(weights.size, 0)
  sum = weights.sum(weight => Int(weight) + 1)
  bids = weights.map(weight => Bid { weight: Int(weight) + 1, cap: total })
  for i, part in divide(total, bids, edit remainders) {
    scaled = Int(total) * bids[i].weight
    expect scaled / sum <= part <= scaled.ceil_div(sum)
  }
}

test "what one bid can't take may fill another, in either order" {
  var remainders = [0; 3]
  caps = each([10, 40, 999], [40, 10, 999], [999, 40, 10])
  expect divide(100, caps[..].map(cap => Bid { weight: 1, cap }), edit remainders)
    == caps[..].map(cap => min(cap, 50))
}

// The weights go round a short cycle, in which some are 0, as when teams come and go.
test "rounding never adds up to more than half a byte for each weight" (seed: u64) {
  var rng = random.new(seed)
  count = 2 + rng.below(11)
  cycle = List.filled_by(1 + rng.below(4), _ => {
    (rng.below(30), List.filled_by(count, _ => rng.below(4)))
  })

  var remainders = List.filled(count, 0), drifts = List.filled(count, 0.0)
  for round in 0..300 {
    (total, weights) = cycle[round % cycle.size]
    for i, part in split(total, weights, edit remainders) {
      if weights[i] > 0 { drifts[i] += F64(total * weights[i]) / F64(weights.sum()) }
      drifts[i] -= F64(part)
      expect drifts[i].abs() <= F64(count) / 2.0
    }
  }
}
