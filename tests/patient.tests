// Tests patient items, which let the item that they name finish.

import ../core/batch { Setback }
import ../core/forecast { Window }
import ../core/items { Id, Item, Time }
import ../outbox { Outbox }
import ./helpers {
  confirm_all, essential, fates, offer, places, reading, replacing, report, two_teams,
}

fn patient(size: Int, due: Time, names: Id?) -> Item {
  Item { ..report(size, due), replaces: names, is_patient: true }
}

const first = report(100, due: 10)

// An outbox in which item 1 has its first 60 bytes confirmed.
fn begun(item: Item = first, bytes: Int = 1_000_000, max_items: Int = 1000) -> Outbox {
  var box = two_teams(bytes, max_items, carry_limit: 0)
  _ = box.confirm(box.add(item, 0), 0, 60)
  box
}

fn waiting(box: Outbox) -> List<Id> {
  List
    .filled_by(box.totals().accepted, i => i + 1)
    .filter(id => box.unconfirmed_bytes(id) is not none)
}

test "a report that's under way is left to finish, across a restart" {
  var box = begun()
  _ = box.add(patient(100, due: 20, names: 1), 0)
  box = Outbox.restore(box.save())
  expect waiting(box) == [1, 2]
  expect fates(edit box).is_empty()
  expect offer(edit box, 50) == [(1, 60, 40), (2, 0, 10)]

  _ = box.confirm(1, 60, 40)
  _ = box.confirm(2, 0, 10)
  expect fates(edit box) == [(1, :delivered)]
}

test "without the mark, a report that's under way is replaced" {
  var box = begun()
  _ = box.add(replacing(1, report(100, due: 20)), 0)
  box = Outbox.restore(box.save())
  expect fates(edit box) == [(1, :replaced)]
  expect offer(edit box, 50) == [(2, 0, 50)]
}

test "a report that's only been planned is replaced, and gives the patient one its place" {
  var box = two_teams(1_000_000, max_items: 1000, carry_limit: 0)
  for due in [10, 15] { _ = box.add(report(100, due), 0) }
  _ = box.plan(60, 0)
  _ = box.add(patient(100, due: 20, names: 1), 0)
  expect fates(edit box) == [(1, :replaced)]
  expect offer(edit box, 50) == [(3, 0, 50)]
}

test "a patient item has its own place, and both it and the old one can be replaced later" {
  var box = begun()
  _ = box.add(patient(100, due: 20, names: 1), 0)
  _ = box.add(report(5, due: 15), 0)
  _ = box.add(patient(100, due: 30, names: 2), 0)
  expect fates(edit box) == [(2, :replaced)]
  expect offer(edit box, 50) == [(1, 60, 40), (3, 0, 5), (4, 0, 5)]

  _ = box.add(replacing(1, report(100, due: 40)), 0)
  expect fates(edit box) == [(1, :replaced)]
  expect waiting(box) == [3, 4, 5]
}

test "what leaves an essential item to finish is essential too" {
  var box = begun(essential(first))
  _ = box.add(report(30, due: 5), 0)
  _ = box.add(patient(20, due: 20, names: 1), 0)
  expect offer(edit box, 70) == [(1, 60, 40), (3, 0, 20), (2, 0, 10)]
}

test "an item that's left to finish can be set back, and expire" {
  var box = begun()
  _ = box.add(patient(30, due: 20, names: 1), 0)
  batch = box.plan_ahead(20, 0, [Window { time: 10, bytes: 10 }, Window { time: 20, bytes: 10 }])
  expect places(batch.pieces) == [(2, 0, 20)]
  expect batch.set_back == [Setback { id: 1, team: 0, short_by: 10 }]

  box.expire(11)
  expect fates(edit box) == [(1, :expired)]
}

test "a patient item can't name another team's" {
  var box = begun()
  expect box.add(Item { ..patient(100, due: 20, names: 1), team: 1 }, 0) fails :replaces_other_team
  expect box.save() == begun().save()
}

// Times are in minutes.
test "hourly reports that are larger than a window only arrive if they're patient" {
  (is_patient, expected) = each((true, 457), (false, 0))
  var box = two_teams(1_000_000, max_items: 1000, carry_limit: 0), latest: Id? = none, delivered = 0
  for now in 30..=43_200 by 30 {
    if now % 60 == 0 {
      latest = box.add(Item { ..report(21_000, now + 720), replaces: latest, is_patient }, now)
    }

    if now % 90 != 0 { continue }
    confirm_all(edit box, box.plan(20_000, now))
    delivered += box.collect().count(gone => gone.fate == :delivered)
  }

  expect delivered == expected
}

test "one confirmed byte is enough, wherever it is" {
  var box = two_teams(1_000_000, max_items: 1000, carry_limit: 0)
  _ = box.confirm(box.add(first, 0), each(0, 50, 99), 1)
  _ = box.add(patient(100, due: 20, names: 1), 0)
  expect box.unconfirmed_bytes(1) == 99
}

test "the mark doesn't protect the item that carries it, and isn't kept" {
  var box = begun(patient(100, due: 10, names: none))
  _ = box.add(replacing(1, report(100, due: 20)), 0)
  expect box.collect().map(gone => (gone.item, gone.fate)) == [(first, :replaced)]
}

test "the mark doesn't keep an overdue item" {
  var box = begun()
  _ = box.add(patient(100, due: 20, names: 1), 11)
  expect fates(edit box) == [(1, :expired)]
}

test "the old item is left to finish if the two just fit" {
  var box = begun(bytes: 200, max_items: 2)
  _ = box.add(patient(100, due: 20, names: 1), 0)
  expect waiting(box) == [1, 2]

  // It then keeps its room, like any other.
  expect box.add(patient(101, due: 30, names: 2), 0) fails :full
}

test "if the two can't fit, the old item is replaced and the new one is accepted" {
  (bytes, max_items) = each((199, 2), (200, 1))
  var box = begun(Item { ..first, is_essential: each(false, true) }, bytes, max_items)
  expect box.add(patient(100, due: 20, names: 1), 0) == 2
  expect fates(edit box) == [(1, :replaced)]
}

test "a patient item that can't fit either way is refused, and replaces nothing" {
  var box = begun(bytes: 200)
  _ = box.add(report(100, due: 20), 0)
  before = box.save()
  expect box.add(patient(101, due: 20, names: 1), 0) fails :full
  expect box.save() == before
}

test "expiry and thinning make room for both" {
  var box = begun(reading(100, 0, due: 10), bytes: 200)
  _ = box.add(report(50, due: 5), 0)
  _ = box.add(reading(50, 0, due: 20), 0)
  _ = box.add(patient(100, due: 20, names: 1), 6)
  expect fates(edit box) == [(2, :expired), (3, :thinned)]
  expect box.unconfirmed_bytes(1) == 40
}

test "a patient reading can be thinned at once, and the old item still finishes" {
  var box = begun(bytes: 200)
  _ = box.add(reading(10, 0, team: 1, due: 20), 0)
  _ = box.add(Item { ..reading(100, 0, due: 20), replaces: 1, is_patient: true }, 0)
  expect fates(edit box) == [(3, :thinned)]
  expect box.confirm(1, 60, 40) == :complete
}
