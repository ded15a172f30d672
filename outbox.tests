// Tests an item's way through the outbox: added, confirmed or expired, and collected. Each other
// subject has a file in tests/.

import ./tests/helpers { essential, fates, offer, report, two_teams }

const one_team = [Team { allowance: 100, carry_limit: 0 }]

test "settings that are out of range are refused" {
  capacity = Capacity { bytes: 10, items: 10 }
  bad = each(0, -1, max_bytes + 1)
  expect Outbox.new(Capacity { ..capacity, bytes: bad }, one_team) fails :bad_capacity
  expect Outbox.new(Capacity { ..capacity, items: bad }, one_team) fails :bad_capacity
  expect Outbox.new(capacity, []) fails :bad_teams
  expect Outbox.new(capacity, [Team { allowance: bad, carry_limit: 0 }]) fails :bad_teams
  for carry_limit in [-1, max_bytes + 1] {
    expect Outbox.new(capacity, [Team { allowance: 1, carry_limit }]) fails :bad_teams
  }
}

test "items are numbered from 1, and a refused one takes no number" {
  var box = two_teams(100)
  expect box.add(report(10), 0) == 1
  expect box.add(report(10, team: each(-1, 2)), 0) fails :unknown_team
  expect box.add(report(each(0, -1, 101, Int.max_value())), 0) fails :bad_size
  expect box.add(report(10), 0) == 2
}

test "the outbox fills to exactly its bytes" {
  var box = two_teams(100)
  _ = box.add(report(60), 0)
  expect box.add(report(41), 0) fails :full
  _ = box.add(report(40), 0)
  expect box.totals().waiting_bytes == 100
}

test "the outbox fills to exactly its items" {
  var box = two_teams(100, max_items: 2)
  for _ in 0..2 { _ = box.add(report(1), 0) }
  expect box.add(report(1), 0) fails :full
  expect box.totals().waiting == 2
}

test "an item is delivered once all of it is confirmed, in any order" {
  var box = two_teams(100)
  id = box.add(report(30), 0)
  expect box.confirm(id, 20, 10) == :partial
  expect box.confirm(id, 0, 9) == :partial
  expect box.confirm(id, 10, 15) == :partial
  expect box.unconfirmed_bytes(id) == 1 and fates(edit box).is_empty()
  expect box.totals().waiting_bytes == 30

  expect box.confirm(id, 9, 1) == :complete
  expect box.confirm(id, 0, 30) == :already_gone
  expect fates(edit box) == [(id, :delivered)]
  expect fates(edit box).is_empty() and box.unconfirmed_bytes(id) is none
  expect box.totals().delivered == 1 and box.totals().waiting_bytes == 0
}

test "a garbled confirmation is refused" {
  var box = two_teams(100)
  id = box.add(report(30), 0)
  huge = Int.max_value()
  (offset, size) = each((-1, 5), (0, 0), (5, -1), (0, 31), (30, 1), (huge, huge), (1, huge))
  expect box.confirm(id, offset, size) fails :bad_range
  expect box.confirm(each(0, id + 1), 0, 1) fails :unknown_item
  expect box.unconfirmed_bytes(id) == 30
}

test "departures can't pile up without limit" {
  var box = two_teams(100, max_items: 2)
  for _ in 0..2 { _ = box.confirm(box.add(report(1), 0), 0, 1) }
  expect box.add(report(1), 0) fails :collect_first
  expect box.collect().size == 2
  expect box.add(report(1), 0) == 3
}

test "an item waits until its deadline, and expires after it" {
  var box = two_teams(100)
  expect box.add(report(10, due: 4), 5) fails :too_late
  never_due = box.add(report(10, due: Int.max_value()), 5)
  later = box.add(report(10, due: 6), 5)
  sooner = box.add(report(10, due: 5), 5)
  _ = box.confirm(later, 0, 9)

  box.expire(5)
  expect fates(edit box).is_empty()
  box.expire(Int.max_value())
  expect fates(edit box) == [(sooner, :expired), (later, :expired)]
  expect box.confirm(later, 9, 1) == :already_gone
  expect box.unconfirmed_bytes(never_due) == 10 and box.totals().expired == 2
}

test "overdue items make room for a new one" {
  var box = two_teams(100)
  overdue = box.add(report(100, due: 5), 0)
  expect box.add(report(100), 5) fails :full
  _ = box.add(report(100), 6)
  expect fates(edit box) == [(overdue, :expired)]
}

test "an add that's refused as full expires items for good, and other refusals don't" {
  var box = two_teams(200, carry_limit: 1000)
  _ = box.add(essential(report(10, due: 10)), 0)
  _ = box.add(report(150, due: 100), 0)
  expect box.add(report(100, due: 100, team: 2), 11) fails :unknown_team
  expect box.unconfirmed_bytes(1) == 10 and fates(edit box).is_empty()

  expect box.add(report(100, due: 100), 11) fails :full
  expect fates(edit box) == [(1, :expired)]
  expect offer(edit box, 200, now: 0) == [(2, 0, 150)]
}

test "a delivered item doesn't expire later" {
  var box = two_teams(100)
  id = box.add(report(10, due: 5), 0)
  _ = box.confirm(id, 0, 10)
  box.expire(6)
  expect fates(edit box) == [(id, :delivered)]
}
