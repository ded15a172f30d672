// Divides bytes in proportion to weights. A part is rounded to whole bytes, and what that gains or
// loses is kept as a remainder, so that later divisions make it up.

// Remainders are counted in units of which this many make a byte.
const units_per_byte = 1 << 32

// What rounding has cost someone so far, which is negative if they've gained by it.
pub type Remainder = Int

// Whether this is far enough from overflowing. A real one is under half a byte for each weight.
pub fn is_valid_remainder(remainder: Remainder) -> Bool { -(1 << 62) <= remainder <= 1 << 62 }

// Divides `total` in proportion to the weights. Each part is rounded down, and the odd bytes go to
// those who have lost the most to rounding, or to the first of them on a tie.
pub fn split(total: Size, weights: [Int], edit remainders: [Remainder]) -> List<Int> {
  require remainders.size == weights.size, every weight in weights { weight >= 0 }
  claim result.size == weights.size
  claim result.sum() == if weights.sum() > 0 { total } else { 0 }
  claim every i in 0..weights.size { is_rounded_part(result[i], total, weights[i], weights.sum()) }

  var parts = List.filled(weights.size, 0), inexact = List<Int>()
  all_weight = sum_of(weights)
  if all_weight == 0 { return parts }

  for i, weight in weights {
    invariant every j in inexact { 0 <= j < i and total * weights[j] % all_weight != 0 }

    if weight == 0 { continue }
    parts[i] = Int(i128(total) * weight / all_weight)
    fraction = i128(total) * weight % all_weight
    if fraction == 0 { continue }
    remainders[i] += Int(fraction * units_per_byte / all_weight)
    inexact.push(i)
  }

  inexact.sort_by(i => -remainders[i])
  odd_bytes = total - parts.sum()
  spec rounded_down = parts
  for at, i in inexact[..odd_bytes] {
    invariant parts.size == weights.size and parts.sum() == rounded_down.sum() + at
    invariant every j in 0..parts.size { parts[j] == rounded_down[j] + inexact[..at].count_of(j) }

    parts[i] += 1
    remainders[i] -= units_per_byte
  }

  parts
}

// Whether `part` is `total * weight / all_weight`, rounded up or down.
pub spec fn is_rounded_part(part: Int, total: Int, weight: Int, all_weight: Int) -> Bool {
  if weight == 0 { return part == 0 }
  part >= 0 and (part - 1) * all_weight < total * weight < (part + 1) * all_weight
}

// Adds up numbers whose sum may be too large for an Int.
pub fn sum_of(numbers: [Int]) -> i128 {
  claim result == numbers.sum()

  var sum: i128 = 0
  for number in numbers { sum += number }
  sum
}

// A wish for up to `cap` bytes. One whose weight is 0 gets nothing.
pub data Bid { weight: Int, cap: Int } where weight >= 0 and cap >= 0

// Divides `total` in proportion to the bids' weights. What a bid can't take goes to the others.
pub fn divide(total: Size, bids: [Bid], edit remainders: [Remainder]) -> List<Int> {
  claim result.size == bids.size and result.sum() <= total
  claim every i in 0..bids.size { 0 <= result[i] <= bids[i].cap }
  claim result.sum() == total
    or every i in 0..bids.size { result[i] == bids[i].cap or bids[i].weight == 0 }
  claim every i in 0..bids.size {
    if result[i] < bids[i].cap and bids[i].weight > 0 {
      every j in 0..bids.size {
        keeps_up(result[i], bids[i].weight, result[j], bids[j].weight)
      }
    }
  }

  (filled, weights) = fill(total, bids)
  left = total - filled.sum()
  parts = split(left, weights, edit remainders)

  // An open bid is within a byte of its part of what's left, and a filled one has at most its part.
  prove every i in 0..bids.size {
    if weights[i] > 0 {
      every j in 0..bids.size {
        keeps_up(parts[i], weights[i], filled[j] + parts[j], bids[j].weight)
      }
    }
  }

  add_up(filled, parts)
}

// Whether `part` is at least as large for its weight as the other is, give or take under a byte
// each.
pub spec fn keeps_up(part: Int, weight: Int, other_part: Int, other_weight: Int) -> Bool {
  (part + 1) * other_weight > (other_part - 1) * weight
}

// Gives each bid its cap if its part would reach that. Returns what each was given, and the weights
// of those that are still open, with 0 for the others.
fn fill(total: Size, bids: [Bid]) -> (List<Int>, List<Int>) {
  claim is_partly_filled(total, bids, result.0, result.1)
  claim every i in 0..bids.size {
    result.1[i] == 0 or (total - result.0.sum()) * result.1[i] < bids[i].cap * result.1.sum()
  }

  var given = List.filled(bids.size, 0), left = total
  var weights = bids.map(bid => bid.weight), open_weight = sum_of(weights)

  // Filling one bid makes the others' parts larger, so go round until no more are filled.
  loop {
    weight_before = open_weight
    for i, bid in bids {
      invariant is_partly_filled(total, bids, given, weights)
      invariant left == total - given.sum() and open_weight == weights.sum()
      invariant if open_weight == weight_before {
        every j in 0..i {
          weights[j] == 0 or left * weights[j] < bids[j].cap * open_weight
        }
      }

      if weights[i] == 0 or i128(left) * weights[i] / open_weight < bid.cap { continue }

      // A bid that drops out takes no more than its part, so those before it are still due their
      // caps.
      prove every j in 0..bids.size {
        if j == i or weights[j] != bids[j].weight {
          bids[j].cap * (open_weight - weights[i]) <= (left - bid.cap) * bids[j].weight
        }
      }

      given[i] = bid.cap
      left -= bid.cap
      open_weight -= weights[i]
      weights[i] = 0
    }

    if open_weight == weight_before { return (given, weights) }
  }
}

spec fn is_partly_filled(total: Int, bids: [Bid], given: [Int], weights: [Int]) -> Bool {
  given.size == bids.size
    and weights.size == bids.size
    and given.sum() <= total
    and every i in 0..bids.size {
      (weights[i] == bids[i].weight and given[i] == 0)
        or (weights[i] == 0
          and bids[i].weight > 0
          and given[i] == bids[i].cap
          and bids[i].cap * weights.sum() <= (total - given.sum()) * bids[i].weight)
    }
}

// Adds two lists, item by item.
pub fn add_up(first: [Int], second: [Int]) -> List<Int> {
  require first.size == second.size
  claim result.size == first.size and result.sum() == first.sum() + second.sum()
  claim every i in 0..first.size { result[i] == first[i] + second[i] }

  List.filled_by(first.size, i => first[i] + second[i])
}
