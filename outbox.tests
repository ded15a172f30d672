import ./tests/helpers {
  confirm_all, day, essential, fates, hour, offer, reading, replacing, report, shared_by, two_teams,
  urgent,
}

const one_team = [Team { allowance: 100, carry_limit: 0 }]

test "settings that are out of range are refused" {
  capacity = Capacity { bytes: 10, items: 10 }
  bad = each(0, -1, max_bytes + 1)
  expect Outbox.new(Capacity { ..capacity, bytes: bad }, one_team) fails :bad_capacity
  expect Outbox.new(Capacity { ..capacity, items: bad }, one_team) fails :bad_capacity
  expect Outbox.new(capacity, []) fails :bad_teams
  expect Outbox.new(capacity, [Team { allowance: bad, carry_limit: 0 }]) fails :bad_teams
  for carry_limit in [-1, max_bytes + 1] {
    expect Outbox.new(capacity, [Team { allowance: 1, carry_limit }]) fails :bad_teams
  }
}

test "items are numbered from 1, and a refused one takes no number" {
  var box = two_teams(100)
  expect box.add(report(10), 0) == 1
  expect box.add(report(10, team: each(-1, 2)), 0) fails :unknown_team
  expect box.add(report(each(0, -1, 101, Int.max_value())), 0) fails :bad_size
  expect box.add(report(10), 0) == 2
}

test "the outbox fills to exactly its bytes" {
  var box = two_teams(100)
  _ = box.add(report(60), 0)
  expect box.add(report(41), 0) fails :full
  _ = box.add(report(40), 0)
  expect box.totals().waiting_bytes == 100
}

test "the outbox fills to exactly its items" {
  var box = two_teams(100, max_items: 2)
  for _ in 0..2 { _ = box.add(report(1), 0) }
  expect box.add(report(1), 0) fails :full
  expect box.totals().waiting == 2
}

test "an item is delivered once all of it is confirmed, in any order" {
  var box = two_teams(100)
  id = box.add(report(30), 0)
  expect box.confirm(id, 20, 10) == :partial
  expect box.confirm(id, 0, 9) == :partial
  expect box.confirm(id, 10, 15) == :partial
  expect box.unconfirmed_bytes(id) == 1 and fates(edit box).is_empty()
  expect box.totals().waiting_bytes == 30

  expect box.confirm(id, 9, 1) == :complete
  expect box.confirm(id, 0, 30) == :already_gone
  expect fates(edit box) == [(id, :delivered)]
  expect fates(edit box).is_empty() and box.unconfirmed_bytes(id) is none
  expect box.totals().delivered == 1 and box.totals().waiting_bytes == 0
}

test "a garbled confirmation is refused" {
  var box = two_teams(100)
  id = box.add(report(30), 0)
  huge = Int.max_value()
  (offset, size) = each((-1, 5), (0, 0), (5, -1), (0, 31), (30, 1), (huge, huge), (1, huge))
  expect box.confirm(id, offset, size) fails :bad_range
  expect box.confirm(each(0, id + 1), 0, 1) fails :unknown_item
  expect box.unconfirmed_bytes(id) == 30
}

test "departures can't pile up without limit" {
  var box = two_teams(100, max_items: 2)
  for _ in 0..2 { _ = box.confirm(box.add(report(1), 0), 0, 1) }
  expect box.add(report(1), 0) fails :collect_first
  expect box.collect().size == 2
  expect box.add(report(1), 0) == 3
}

test "an item waits until its deadline, and expires after it" {
  var box = two_teams(100)
  expect box.add(report(10, due: 4), 5) fails :too_late
  never_due = box.add(report(10, due: Int.max_value()), 5)
  later = box.add(report(10, due: 6), 5)
  sooner = box.add(report(10, due: 5), 5)
  _ = box.confirm(later, 0, 9)

  box.expire(5)
  expect fates(edit box).is_empty()
  box.expire(Int.max_value())
  expect fates(edit box) == [(sooner, :expired), (later, :expired)]
  expect box.confirm(later, 9, 1) == :already_gone
  expect box.unconfirmed_bytes(never_due) == 10 and box.totals().expired == 2
}

test "overdue items make room for a new one" {
  var box = two_teams(100)
  overdue = box.add(report(100, due: 5), 0)
  expect box.add(report(100), 5) fails :full
  _ = box.add(report(100), 6)
  expect fates(edit box) == [(overdue, :expired)]
}

test "an add that's refused as full expires items for good, and other refusals don't" {
  var box = two_teams(200, carry_limit: 1000)
  _ = box.add(essential(report(10, due: 10)), 0)
  _ = box.add(report(150, due: 100), 0)
  expect box.add(report(100, due: 100, team: 2), 11) fails :unknown_team
  expect box.unconfirmed_bytes(1) == 10 and fates(edit box).is_empty()

  expect box.add(report(100, due: 100), 11) fails :full
  expect fates(edit box) == [(1, :expired)]
  expect offer(edit box, 200, now: 0) == [(2, 0, 150)]
}

test "a delivered item doesn't expire later" {
  var box = two_teams(100)
  id = box.add(report(10, due: 5), 0)
  _ = box.confirm(id, 0, 10)
  box.expire(6)
  expect fates(edit box) == [(id, :delivered)]
}

test "a newer report takes the room of the one that it replaces" {
  var box = two_teams(100, max_items: 1)
  first = box.add(report(80), 0)
  _ = box.confirm(first, 0, 40)
  second = box.add(replacing(first, report(100)), 0)
  expect fates(edit box) == [(first, :replaced)]
  expect box.unconfirmed_bytes(second) == 100 and box.totals().replaced == 1
}

test "a replacement that's refused leaves the old report waiting" {
  var box = two_teams(100)
  first = box.add(report(10), 0)
  _ = box.add(report(80), 0)
  expect box.add(replacing(first, report(21)), 0) fails :full
  expect box.add(replacing(first, report(10, team: 1)), 0) fails :replaces_other_team
  expect box.add(replacing(each(0, 3), report(10)), 0) fails :unknown_item
  expect box.unconfirmed_bytes(first) == 10 and fates(edit box).is_empty()
}

test "replacing an item that has left just adds the new one" {
  var box = two_teams(100)
  delivered = box.add(report(10), 0)
  overdue = box.add(report(10, due: 5), 0)
  _ = box.confirm(delivered, 0, 10)
  _ = box.add(replacing(each(delivered, overdue), report(10)), 6)
  expect fates(edit box) == [(delivered, :delivered), (overdue, :expired)]
  expect box.totals().waiting == 1
}

test "a batch resumes with the gaps in a partly delivered item" {
  var box = two_teams(100)
  id = box.add(report(100), 0)
  expect offer(edit box, 40) == [(id, 0, 40)]
  expect offer(edit box, 40) == [(id, 0, 40)]
  _ = box.confirm(id, 0, 10)
  _ = box.confirm(id, 20, 20)
  expect offer(edit box, 40) == [(id, 10, 10), (id, 40, 30)]
  expect offer(edit box, 0).is_empty()
  expect offer(edit box, max_bytes) == [(id, 10, 10), (id, 40, 60)]
  expect box.plan(each(-1, max_bytes + 1), 0) fails :bad_budget
}

test "items go by urgency, then deadline, then arrival, and an overdue one never goes" {
  var box = two_teams(100)
  for due in [9, 7, 7, 4] { _ = box.add(report(10, due), 0) }
  alarm = box.add(urgent(report(10, due: 99)), 0)
  expect offer(edit box, 100, now: 5) == [(alarm, 0, 10), (2, 0, 10), (3, 0, 10), (1, 0, 10)]
}

test "essential items go before the other routine ones, by deadline, but after the urgent ones" {
  var box = shared_by([1])
  _ = box.add(report(100, due: 50), 0)
  _ = box.add(essential(report(60, due: Int.max_value())), 0)
  _ = box.add(essential(report(30, due: 90)), 0)
  _ = box.add(urgent(report(10, due: 70)), 0)
  expect offer(edit box, 120) == [(4, 0, 10), (3, 0, 30), (2, 0, 60), (1, 0, 20)]
}

test "an essential item leads the batch, but gets its team no more bytes" {
  var box = shared_by([1, 1])
  _ = box.add(report(100, due: 10), 0)
  _ = box.add(essential(report(500, due: 99, team: 1)), 0)
  _ = box.add(report(100, due: 5, team: 1), 0)
  expect offer(edit box, 100) == [(2, 0, 50), (1, 0, 50)]
}

test "essential items go first among the urgent ones too" {
  var box = shared_by([1])
  _ = box.add(urgent(report(40, due: 10)), 0)
  _ = box.add(essential(urgent(report(40, due: 20))), 0)
  _ = box.add(essential(report(40, due: 5)), 0)
  expect offer(edit box, 60) == [(2, 0, 40), (1, 0, 20)]
}

test "what replaces an essential item keeps its place among the essential ones, after a restart" {
  var box = shared_by([1])
  _ = box.add(report(50, due: 10), 0)
  _ = box.add(essential(report(50, due: 20)), 0)
  _ = box.add(essential(report(50, due: 30)), 0)
  _ = box.add(replacing(2, report(50, due: 40)), 0)
  box = Outbox.restore(box.save())
  expect offer(edit box, 150) == [(4, 0, 50), (3, 0, 50), (1, 0, 50)]
}

test "hourly essential readings with no deadline each arrive in the next window, in a backlog" {
  var box = shared_by([1], bytes: 1_000_000, max_items: 1000), arrived = 0
  for now in 1..=14 * day {
    routine = reading(4000, now, due: now + 2 * day)
    hourly = Item { ..essential(routine), deadline: Int.max_value() }
    _ = box.add(if now % hour == 0 { hourly } else { routine }, now)
    if now % 90 != 0 { continue }

    confirm_all(edit box, box.plan(60_000, now))
    arrived += box.collect().count(gone => gone.item.is_essential and gone.fate == :delivered)
    expect arrived == now / hour
  }

  expect arrived == 336
}

test "a renewed report keeps its place in line until it has had a turn" {
  var box = two_teams(100)
  first = box.add(report(10, due: 10), 0)
  other = box.add(report(10, due: 20), 0)
  second = box.add(replacing(first, report(10, due: 30)), 0)
  expect offer(edit box, 5, now: 15) == [(second, 0, 5)]

  _ = box.confirm(second, 0, 5)
  _ = box.add(replacing(second, report(10, due: 40)), 15)
  expect offer(edit box, 5, now: 15) == [(other, 0, 5)]
}

test "a replacement takes the old item's place whatever its size, but not its urgency" {
  var box = two_teams(1_000_000, carry_limit: 1000)
  _ = box.add(urgent(report(10, due: 10)), 0)
  _ = box.add(report(10, due: 5), 0)
  _ = box.add(replacing(1, report(500, due: 20)), 0)
  _ = box.add(replacing(1, report(10, due: 15)), 0)
  expect fates(edit box) == [(1, :replaced)]

  expect box.plan(515, 0).map(piece => (piece.id, piece.offset, piece.size, piece.is_urgent))
    == [(2, 0, 10, false), (3, 0, 500, false), (4, 0, 5, false)]
}

test "a replacement can be thinned at once, and the old item is still replaced" {
  var box = two_teams(200, carry_limit: 1000)
  _ = box.add(report(50, due: 100), 0)
  _ = box.add(report(100, due: 100, team: 1), 0)
  _ = box.add(reading(40, 5, due: 100), 0)
  expect box.add(replacing(1, reading(100, 1, due: 100)), 0) == 4
  expect fates(edit box) == [(1, :replaced), (4, :thinned)]
  expect box.totals().waiting_bytes == 140
}

test "readings are thinned evenly, and no further than it takes" {
  var box = two_teams(90)
  for minute in 1..=9 { _ = box.add(reading(10, minute), 0) }
  expect fates(edit box).is_empty()
  _ = box.add(report(31), 0)
  expect fates(edit box) == [(2, :thinned), (4, :thinned), (6, :thinned), (8, :thinned)]
  expect box.totals().thinned == 4 and box.totals().waiting_bytes == 81
}

test "readings are thinned when there are too many items" {
  var box = two_teams(1000, max_items: 3)
  for minute in 1..=4 { _ = box.add(reading(1, minute), 0) }
  expect fates(edit box) == [(2, :thinned)]
}

test "a reading that can't be thinned isn't counted as a neighbor" {
  var box = two_teams(1_000_000, max_items: 5, carry_limit: 1000)
  for taken_at in [0, 10, 11, 30, 36, 45] {
    routine = reading(10, taken_at, due: 100)
    _ = box.add(if taken_at == 11 { essential(routine) } else { routine }, 0)
  }

  expect fates(edit box) == [(5, :thinned)]
}

test "only a routine reading that hasn't started is thinned" {
  var box = two_teams(100)
  _ = box.add(essential(reading(10, 1)), 0)
  _ = box.add(urgent(reading(10, 2)), 0)
  _ = box.confirm(box.add(reading(10, 3), 0), 0, 1)
  _ = box.add(report(10), 0)
  routine = box.add(reading(10, 4), 0)

  expect box.add(urgent(essential(report(61))), 0) fails :full
  expect fates(edit box).is_empty()
  _ = box.add(report(60), 0)
  expect fates(edit box) == [(routine, :thinned)]
}

test "what replaces an essential item is essential too" {
  var box = two_teams(100)
  first = box.add(essential(reading(60, 1)), 0)
  _ = box.add(replacing(first, reading(60, 2)), 0)
  expect box.add(report(60), 0) fails :full
}

test "one team's flood of readings doesn't push out another's few" {
  var box = two_teams(200)
  for minute in 0..5 { _ = box.add(reading(10, minute, team: 1), 0) }
  for minute in 0..50 { _ = box.add(reading(10, minute, team: 0), 0) }
  _ = box.add(reading(190, 50, team: 0), 0)
  expect box.collect().all(departure => departure.item.team == 0)
}

// Adds readings of one series, taken at 0, 10, 20 and so on.
fn add_series(edit box: Outbox, team: Int, count: Int, size: Int = 10) {
  for i in 0..count { _ = box.add(reading(size, 10 * i, team), 0) }
}

test "the team with the most thinnable bytes is thinned, however small its series are" {
  var box = shared_by([1, 1], bytes: 100)
  add_series(edit box, team: 0, count: 4)
  for series in reverse 0..7 { _ = box.add(reading(10, 0, team: 1, series: series), 0) }
  expect fates(edit box) == [(5, :thinned)]
}

test "a team's thinnable bytes are weighed against its allowance" {
  var box = shared_by([3, 1], bytes: 100)
  add_series(edit box, team: 0, count: 7)
  add_series(edit box, team: 1, count: 4)
  expect fates(edit box) == [(9, :thinned)]
}

test "when only items are short, thinnable readings are counted, and a tie goes to the last team" {
  var box = shared_by([2, 1], max_items: 6)
  _ = box.add(report(500), 0)
  add_series(edit box, team: 0, count: 4, size: 50)
  add_series(edit box, team: 1, count: 2, size: 1)
  expect fates(edit box) == [(6, :thinned)]
}

test "the team is chosen again for each reading" {
  var box = shared_by([1, 1], bytes: 100)
  add_series(edit box, team: 0, count: 6)
  add_series(edit box, team: 1, count: 4)
  _ = box.add(report(40, team: 1), 0)
  expect fates(edit box) == [(2, :thinned), (4, :thinned), (8, :thinned), (5, :thinned)]
}

test "teams are compared exactly, however little they differ by" {
  // (n + 1) / n is more than (n + 2) / (n + 1), by as little as one part in 2^110.
  n = each(1, 1 << 27, max_bytes / 2 - 1)
  var box = shared_by([n, n + 1], bytes: 2 * n + 2)
  _ = box.add(reading(n + 1, 0, team: 0), 0)
  _ = box.add(reading(n + 2, 0, team: 1), 0)
  expect fates(edit box) == [(1, :thinned)]
}

test "one team's fifty series don't push out the readings of a team that's within its share" {
  var box = shared_by([1, 1], bytes: 1_000_000, max_items: 10_000), thinned = [0, 0]
  for now in 10..=5 * day by 10 {
    deadline = now + 2 * day
    _ = box.add(reading(4000, now, due: deadline), now)
    for series in 0..50 {
      _ = box.add(reading(1000, now, 1, series, due: deadline), now)
    }

    if now % 90 == 0 { confirm_all(edit box, box.plan(120_000, now)) }
    for gone in box.collect() {
      if gone.fate == :thinned { thinned[gone.item.team] += 1 }
    }
  }

  expect thinned[0] == 0 and thinned[1] > 0
}

test "a huge reading that's thinned at once doesn't take its series with it" {
  var box = two_teams(100)
  for minute in 0..5 { _ = box.add(reading(10, minute), 0) }
  _ = box.add(reading(10, 0, team: 1), 0)
  huge = box.add(reading(95, 5), 0)
  expect fates(edit box) == [(huge, :thinned)]
}
