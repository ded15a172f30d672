// Tests which bytes a batch has, and in what order.

import ../core/items { Item }
import ../outbox { max_bytes }
import ./helpers {
  confirm_all, day, essential, hour, offer, reading, report, shared_by, two_teams, urgent,
}

test "a batch resumes with the gaps in a partly delivered item" {
  var box = two_teams(100)
  id = box.add(report(100), 0)
  expect offer(edit box, 40) == [(id, 0, 40)]
  expect offer(edit box, 40) == [(id, 0, 40)]
  _ = box.confirm(id, 0, 10)
  _ = box.confirm(id, 20, 20)
  expect offer(edit box, 40) == [(id, 10, 10), (id, 40, 30)]
  expect offer(edit box, 0).is_empty()
  expect offer(edit box, max_bytes) == [(id, 10, 10), (id, 40, 60)]
  expect box.plan(each(-1, max_bytes + 1), 0) fails :bad_budget
}

test "items go by urgency, then deadline, then arrival, and an overdue one never goes" {
  var box = two_teams(100)
  for due in [9, 7, 7, 4] { _ = box.add(report(10, due), 0) }
  alarm = box.add(urgent(report(10, due: 99)), 0)
  expect offer(edit box, 100, now: 5) == [(alarm, 0, 10), (2, 0, 10), (3, 0, 10), (1, 0, 10)]
}

test "essential items go before the other routine ones, by deadline, but after the urgent ones" {
  var box = shared_by([1])
  _ = box.add(report(100, due: 50), 0)
  _ = box.add(essential(report(60, due: Int.max_value())), 0)
  _ = box.add(essential(report(30, due: 90)), 0)
  _ = box.add(urgent(report(10, due: 70)), 0)
  expect offer(edit box, 120) == [(4, 0, 10), (3, 0, 30), (2, 0, 60), (1, 0, 20)]
}

test "an essential item leads the batch, but gets its team no more bytes" {
  var box = shared_by([1, 1])
  _ = box.add(report(100, due: 10), 0)
  _ = box.add(essential(report(500, due: 99, team: 1)), 0)
  _ = box.add(report(100, due: 5, team: 1), 0)
  expect offer(edit box, 100) == [(2, 0, 50), (1, 0, 50)]
}

test "essential items go first among the urgent ones too" {
  var box = shared_by([1])
  _ = box.add(urgent(report(40, due: 10)), 0)
  _ = box.add(essential(urgent(report(40, due: 20))), 0)
  _ = box.add(essential(report(40, due: 5)), 0)
  expect offer(edit box, 60) == [(2, 0, 40), (1, 0, 20)]
}

test "hourly essential readings with no deadline each arrive in the next window, in a backlog" {
  var box = shared_by([1], bytes: 1_000_000, max_items: 1000), arrived = 0
  for now in 1..=14 * day {
    routine = reading(4000, now, due: now + 2 * day)
    hourly = Item { ..essential(routine), deadline: Int.max_value() }
    _ = box.add(if now % hour == 0 { hourly } else { routine }, now)
    if now % 90 != 0 { continue }

    confirm_all(edit box, box.plan(60_000, now))
    arrived += box.collect().count(gone => gone.item.is_essential and gone.fate == :delivered)
    expect arrived == now / hour
  }

  expect arrived == 336
}
