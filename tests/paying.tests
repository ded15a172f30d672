// Tests what teams pay for a batch, even if an item leaves before its bytes are confirmed.

import ../core/forecast { Window }
import ../core/items { Item, Reading }
import ../outbox { Outbox }
import ./helpers { backlog, carries, fates, offer, reading, replacing, report, send, two_teams }

test "a team pays once for what arrives, and every team pays for what's lost" {
  var box = two_teams(1000)
  id = box.add(report(500), 0)
  other = box.add(report(500, team: 1), 0)
  _ = offer(edit box, 100)
  _ = box.confirm(other, 0, 50)
  for _ in 0..2 { _ = box.confirm(id, 0, 20) }
  expect carries(box) == [70 / 2 - 20, 0]
}

test "an idle team pays for what's lost too, rounded up" {
  var box = two_teams(1_000_000, carry_limit: 1000)
  id = box.add(report(10_000, due: 100), 0)
  expect send(edit box, 1000) == [1000, 0]
  expect carries(box) == [0, 500]

  expect offer(edit box, 1000) == [(id, 1000, 1000)]
  _ = box.confirm(id, 1000, 899)
  expect carries(box) == [0, 949]
}

test "a batch that's lost doesn't use up what a team had carried" {
  var box = two_teams(1000)
  _ = box.add(report(500, team: 0), 0)
  for _ in 0..2 { _ = send(edit box, 100) }
  _ = box.add(report(500, team: 1), 0)
  for _ in 0..10 { _ = send(edit box, 99, percent: 0) }
  expect send(edit box, 100) == [25, 75]
}

test "a team that replaces its report during each batch gets only its share" {
  (carry_limit, is_patient) = (each(40_000, 1_000_000), each(false, true))
  (lists_windows, restarts) = (each(false, true), each(false, true))
  var box = two_teams(1_000_000_000, max_items: 1000, carry_limit: carry_limit), got = [0, 0]
  _ = box.add(backlog(team: 1), 0)
  var latest = box.add(report(20_000, due: 3600), 0)
  for now in 0..100 {
    pieces = if lists_windows {
      box.plan_ahead(20_000, now, [Window { time: 3600, bytes: 1000 }]).pieces
    } else {
      box.plan(20_000, now)
    }

    latest = box.add(Item { ..report(20_000, due: 3600), replaces: latest, is_patient }, now)
    if restarts { box = Outbox.restore(box.save()) }
    for piece in pieces {
      _ = box.confirm(piece.id, piece.offset, piece.size)
      got[piece.team] += piece.size
    }

    _ = box.collect()
  }

  expect got == [1_000_000, 1_000_000]
  expect box.carry(0) == 0 and box.carry(1) == 0
}

// An outbox whose latest batch has 500 bytes of item 1, none of which is confirmed.
fn half_sent(item: Item = report(1000, due: 10), bytes: Int = 1_000_000_000) -> Outbox {
  var box = two_teams(bytes, max_items: 1000, carry_limit: 2000)
  for each_item in [item, backlog(team: 1)] { _ = box.add(each_item, 0) }
  expect offer(edit box, 1000) == [(1, 0, 500), (2, 0, 500)]
  _ = box.confirm(2, 0, 500)
  box
}

test "a replaced item's bytes in the latest batch are paid for once, even after it's collected" {
  var box = half_sent()
  _ = box.add(replacing(1, report(1000, due: 10)), 0)
  expect fates(edit box) == [(1, :replaced)]
  expect box.carry(0) == 250

  for (offset, size, carry) in [(0, 300, 100), (0, 300, 100), (500, 500, 100), (200, 300, 0)] {
    expect box.confirm(1, offset, size) == :already_gone
    expect box.carry(0) == carry
  }

  expect fates(edit box).is_empty()
  expect offer(edit box, 1000) == [(3, 0, 500), (2, 500, 500)]
}

test "bytes that were paid for before an item expired aren't paid for again" {
  var box = half_sent()
  _ = box.confirm(1, 0, 300)
  box.expire(11)
  expect box.confirm(1, 0, 300) == :already_gone and box.carry(0) == 100
  expect box.confirm(1, 0, 500) == :already_gone and box.carry(0) == 0
  expect fates(edit box) == [(1, :expired)]
}

test "once there's another batch, even an empty one, it's too late to pay for an item that left" {
  var box = half_sent()
  _ = box.plan(0, 11)
  expect box.carry(0) == 250
  expect box.confirm(1, 0, 500) == :already_gone and box.carry(0) == 250
}

test "a thinned reading is paid for too, by a range of any length" {
  var box = half_sent(reading(1000, 0, due: 10), bytes: backlog(team: 1).size + 1000)
  _ = box.add(report(1, due: 10), 0)
  expect fates(edit box) == [(1, :thinned)]

  huge = Int.max_value()
  expect box.confirm(1, huge, huge) == :already_gone and box.carry(0) == 250
  expect box.confirm(1, 200, huge) == :already_gone and box.carry(0) == 100
}

type Small = Int where 0 <= it <= 9

// A call that can come between a batch and its confirmations.
type Call = add(Draw) | expire(Small) | collect | restart

data Draw { size: Small, due: Small, is_second_teams: Bool, is_reading: Bool, replaces: Small? }

fn make(edit box: Outbox, call: Call) {
  match call {
    :add(draw) => {
      item = Item {
        team: if draw.is_second_teams { 1 } else { 0 },
        size: draw.size + 1,
        deadline: draw.due,
        reading: if draw.is_reading { Reading { series: 0, taken_at: draw.due } } else { none },
        replaces: draw.replaces.map(back => box.totals().accepted - back),
      }

      _ = box.add(item, 0) catch _ { 0 }
    }
    :expire(now) => box.expire(now)
    :collect => _ = box.collect()
    :restart => box = Outbox.restore(box.save())
  }
}

test "what a team pays for a batch doesn't depend on the calls before its confirmations" (
  draws: List<Draw>,
  budget: Small,
  calls: List<Call>,
) {
  var prompt = two_teams(20, max_items: 1000, carry_limit: 2000)
  for draw in draws { make(edit prompt, :add(draw)) }

  // A batch that's mostly unused leaves both teams some credit to pay from.
  _ = prompt.plan(100, 0)
  pieces = prompt.plan(2 * budget, 0)
  var late = copy prompt
  for call in calls { make(edit late, call) }
  for piece in pieces + pieces {
    _ = prompt.confirm(piece.id, piece.offset, piece.size)
    _ = late.confirm(piece.id, piece.offset, piece.size)
    for team in 0..2 { expect late.carry(team) == prompt.carry(team) }
  }
}
