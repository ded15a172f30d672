// Tests items that replace others. Those with the patient mark are in patient.tests.

import ../outbox { Outbox }
import ./helpers {
  essential, fates, offer, reading, replacing, report, shared_by, two_teams, urgent,
}

test "a newer report takes the room of the one that it replaces" {
  var box = two_teams(100, max_items: 1)
  first = box.add(report(80), 0)
  _ = box.confirm(first, 0, 40)
  second = box.add(replacing(first, report(100)), 0)
  expect fates(edit box) == [(first, :replaced)]
  expect box.unconfirmed_bytes(second) == 100 and box.totals().replaced == 1
}

test "a replacement that's refused leaves the old report waiting" {
  var box = two_teams(100)
  first = box.add(report(10), 0)
  _ = box.add(report(80), 0)
  expect box.add(replacing(first, report(21)), 0) fails :full
  expect box.add(replacing(first, report(10, team: 1)), 0) fails :replaces_other_team
  expect box.add(replacing(each(0, 3), report(10)), 0) fails :unknown_item
  expect box.unconfirmed_bytes(first) == 10 and fates(edit box).is_empty()
}

test "replacing an item that has left just adds the new one" {
  var box = two_teams(100)
  delivered = box.add(report(10), 0)
  overdue = box.add(report(10, due: 5), 0)
  _ = box.confirm(delivered, 0, 10)
  _ = box.add(replacing(each(delivered, overdue), report(10)), 6)
  expect fates(edit box) == [(delivered, :delivered), (overdue, :expired)]
  expect box.totals().waiting == 1
}

test "a renewed report keeps its place in line until it has had a turn" {
  var box = two_teams(100)
  first = box.add(report(10, due: 10), 0)
  other = box.add(report(10, due: 20), 0)
  second = box.add(replacing(first, report(10, due: 30)), 0)
  expect offer(edit box, 5, now: 15) == [(second, 0, 5)]

  _ = box.confirm(second, 0, 5)
  _ = box.add(replacing(second, report(10, due: 40)), 15)
  expect offer(edit box, 5, now: 15) == [(other, 0, 5)]
}

test "a replacement takes the old item's place whatever its size, but not its urgency" {
  var box = two_teams(1_000_000, carry_limit: 1000)
  _ = box.add(urgent(report(10, due: 10)), 0)
  _ = box.add(report(10, due: 5), 0)
  _ = box.add(replacing(1, report(500, due: 20)), 0)
  _ = box.add(replacing(1, report(10, due: 15)), 0)
  expect fates(edit box) == [(1, :replaced)]

  expect box.plan(515, 0).map(piece => (piece.id, piece.offset, piece.size, piece.is_urgent))
    == [(2, 0, 10, false), (3, 0, 500, false), (4, 0, 5, false)]
}

test "a replacement can be thinned at once, and the old item is still replaced" {
  var box = two_teams(200, carry_limit: 1000)
  _ = box.add(report(50, due: 100), 0)
  _ = box.add(report(100, due: 100, team: 1), 0)
  _ = box.add(reading(40, 5, due: 100), 0)
  expect box.add(replacing(1, reading(100, 1, due: 100)), 0) == 4
  expect fates(edit box) == [(1, :replaced), (4, :thinned)]
  expect box.totals().waiting_bytes == 140
}

test "what replaces an essential item is essential too" {
  var box = two_teams(100)
  first = box.add(essential(reading(60, 1)), 0)
  _ = box.add(replacing(first, reading(60, 2)), 0)
  expect box.add(report(60), 0) fails :full
}

test "what replaces an essential item keeps its place among the essential ones, after a restart" {
  var box = shared_by([1])
  _ = box.add(report(50, due: 10), 0)
  _ = box.add(essential(report(50, due: 20)), 0)
  _ = box.add(essential(report(50, due: 30)), 0)
  _ = box.add(replacing(2, report(50, due: 40)), 0)
  box = Outbox.restore(box.save())
  expect offer(edit box, 150) == [(4, 0, 50), (3, 0, 50), (1, 0, 50)]
}
