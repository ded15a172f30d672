fn at(taken_at: Time, id: Id, series: Int = 0, size: Int = 1) -> Candidate {
  Candidate { id, series: (0, series), taken_at, size }
}

// Returns the candidates' ids in the order that they're thinned.
fn thinning_order(candidates: [Candidate], shortage: Shortage = :bytes) -> List<Id> {
  var thinner = Thinner.new([1]), order = List<Id>()
  for candidate in candidates { thinner.add(candidate) }
  while thinner.choose(shortage) is some(next) {
    order.push(next.id)
    thinner.remove(next)
  }

  expect thinner.bytes == 0 and thinner.count == 0 and thinner.series.is_empty()
  order
}

test "a regular series loses every other reading, oldest first, and its ends last" {
  expect thinning_order(List.filled_by(9, i => at(i * 60, i))) == [1, 3, 5, 7, 2, 6, 4, 0, 8]
}

test "a burst is thinned before a sparse stretch, in whatever order it was registered" {
  expect thinning_order([at(102, 0), at(0, 1), at(101, 2), at(200, 3), at(50, 4), at(100, 5)])
    == [2, 5, 4, 0, 1, 3]
}

test "times may tie, or be as far apart as can be" {
  (low, high) = (Int.min_value(), Int.max_value())
  expect thinning_order([at(low, 0), at(0, 1), at(0, 2), at(high, 3)]) == [2, 1, 0, 3]
}

test "the series that takes the most of what's short is thinned first" {
  candidates = [at(0, 0, series: 1, size: 100), at(0, 1, series: 2), at(1, 2, series: 2)]
  expect thinning_order(candidates, :bytes)[0] == 0
  expect thinning_order(candidates, :items)[0] == 1
}

test "a long stream leaves no gap over twice the even spacing" {
  (total, room) = (5000, each(3, 10, 64, 257))
  var thinner = Thinner.new([1]), kept = List<Time>()
  for time in 0..total {
    thinner.add(at(time, time))
    kept.push(time)
    for dropped in thinner.shed(0, kept.size - room) { kept.retain(id => id != dropped.id) }
  }

  expect kept.size == room and kept.first() == 0 and kept.last() == total - 1
  for i in 1..room { expect kept[i] - kept[i - 1] <= 2 * total / (room - 1) }
}
