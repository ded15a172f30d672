// Tests how teams share windows that close early, so that only a batch's first bytes arrive.

import ../core/forecast { Window }
import ../core/items { Item }
import ../core/shares { Team }
import ../outbox { Capacity, Outbox, max_bytes }
import ./helpers {
  backlog, carries, confirm_first, essential, overloaded, places, report, shared_by, teams_of,
}

// Plans 200 batches of 400 bytes, of which only the first bytes arrive. Returns how many each team
// got through in the last 100.
fn send_cut_short(edit box: Outbox, arriving: Int) -> List<Int> {
  var got: List<Int> = [0, 0]
  for window in 0..200 {
    if window == 100 { got = [0, 0] }
    confirm_first(edit box, box.plan(400, 0), arriving, edit got)
  }

  got
}

test "windows that always close halfway don't starve the team whose pieces come last" {
  var box = overloaded(teams_of([300, 100], carry_limit: 4000))
  expect send_cut_short(edit box, 200) == [100 * 150, 100 * 50]
}

test "the carry limit that README.md gives makes up for windows that close early" {
  arriving = each(100, 200, 320)
  carry_limit = 400 * (400 - arriving) / arriving
  var box = overloaded(teams_of([3, 1], carry_limit))

  // An essential item puts its team's pieces first, whatever the deadlines are.
  _ = box.add(essential(report(1 << 40, team: each(0, 1))), 0)

  // The carries take hundreds of batches to settle.
  for _ in 0..4 { _ = send_cut_short(edit box, arriving) }
  expect send_cut_short(edit box, arriving) == [75 * arriving, 25 * arriving]
}

test "the carry limit that README.md gives makes up for early closing, whoever is set back" {
  arriving = each(100, 200, 320)
  carry_limit = 400 * (400 - arriving) / arriving
  var box = shared_by([3, 1], carry_limit, bytes: max_bytes, max_items: 2), got = [0, 0]

  // One team's item is due by the last window, so it's set back, and its pieces are the ones cut.
  late_team = each(0, 1)
  for team in 0..2 {
    _ = box.add(report(1 << 40, if team == late_team { 1 } else { 2 }, team), 0)
  }

  for round in 0..1000 {
    batch = box.plan_ahead(400, 0, [Window { time: 1, bytes: arriving }])
    expect batch.pieces.last()?.team == late_team

    if round == 900 { got = [0, 0] }
    confirm_first(edit box, batch.pieces, arriving, edit got)
  }

  expect got == [75 * arriving, 25 * arriving]
}

// An outbox in which the first two teams are busy, and the second's pieces come last unless its
// backlog is essential.
fn two_busy(allowances: [Int], carry_limit: Int = 1000, is_essential: Bool = false) -> Outbox {
  var box = shared_by(allowances, carry_limit, bytes: 1_000_000_000, max_items: 1000)
  _ = box.add(backlog(0), 0)
  _ = box.add(Item { ..backlog(1), is_essential }, 0)
  box
}

fn percent_off(got: Int, due: Int) -> Int { ((got - due).abs() * 100).ceil_div(due) }

test "an idle team doesn't change how the busy ones share windows that close early" {
  (allowances, is_essential, arriving, due) = each(
    ([1, 1, 2], false, 500, [2_500_000, 2_500_000]),
    ([1, 1, 8], false, 500, [2_500_000, 2_500_000]),
    ([1, 1, 2], true, 500, [2_500_000, 2_500_000]),
    ([1, 2, 3], false, 500, [1_666_667, 3_333_333]),
    ([1, 1, 2], false, 900, [4_500_000, 4_500_000]),
  )

  var box = two_busy(allowances, is_essential: is_essential), got = [0, 0, 0]
  for now in 0..10_000 {
    confirm_first(edit box, box.plan(1000, now), arriving, edit got)
  }

  for team in 0..2 { expect percent_off(got[team], due[team]) <= 1 }
}

test "nor does a team that has little to send" {
  var box = two_busy([1, 1, 2], carry_limit: 2000), got = [0, 0, 0]
  for now in 0..10_000 {
    _ = box.add(Item { team: 2, size: 20, deadline: now + 10 }, now)
    _ = box.collect()
    confirm_first(edit box, box.plan(1000, now), 500, edit got)
  }

  expect got[2] == 200_000
  for team in 0..2 { expect percent_off(got[team], 2_400_000) <= 1 }
}

test "an idle team carries its share, and those that used it in whole batches carry nothing" {
  var box = two_busy([1, 1, 2]), got = [0, 0, 0]
  for batches in 1..=3 {
    confirm_first(edit box, box.plan(1000, 0), 1000, edit got)
    expect got == [500 * batches, 500 * batches, 0]
  }

  expect carries(box) == [0, 0, 1000]

  _ = box.add(backlog(2), 0)
  got = [0, 0, 0]
  confirm_first(edit box, box.plan(1000, 0), 1000, edit got)
  expect got == [125, 125, 750]
}

test "while a team is idle, a busy one that's cut off earns as much as the one that's ahead" {
  var box = two_busy([1, 1, 2]), got = [0, 0, 0]
  confirm_first(edit box, box.plan(1000, 0), 500, edit got)
  expect got == [500, 0, 0] and carries(box) == [0, 500, 250]

  // A batch that's wholly lost earns nobody anything.
  box = Outbox.restore(box.save())
  confirm_first(edit box, box.plan(1000, 0), 0, edit got)
  expect carries(box) == [0, 500, 250]

  // What a team has carried is used up before its spare bytes.
  confirm_first(edit box, box.plan(1000, 0), 1000, edit got)
  expect got == [750, 750, 0] and carries(box) == [0, 0, 750]
}

test "a team only leaves its share unused if it has less than that waiting" {
  (size, given, carried) =
    each((100, [300, 300, 100], [0, 100, 50]), (99, [301, 300, 99], [0, 251, 50]))

  var box = shared_by([3, 3, 1], carry_limit: 1000, bytes: 1_000_000), got = [0, 0, 0]
  for team in 0..2 {
    _ = box.add(essential(report(10_000, due: 100, team: team)), 0)
  }

  _ = box.add(report(size, due: 100, team: 2), 0)
  pieces = box.plan(700, 0)
  expect places(pieces) == [(1, 0, given[0]), (2, 0, given[1]), (3, 0, given[2])]

  confirm_first(edit box, pieces, 350, edit got)
  expect carries(box) == carried
}

test "a team that gets one byte by rounding doesn't set the pace for a whole batch" {
  var box = two_busy([1, 999, 1]), got = [0, 0, 0]
  confirm_first(edit box, box.plan(1000, 0), 500, edit got)
  expect got == [1, 499, 0] and carries(box) == [0, 0, 0]
}

test "while a team is idle, a team whose own bytes are all lost takes more, up to its limit" {
  var box = two_busy([1, 1, 2], carry_limit: 100), sent = [0, 0]
  for _ in 0..20 {
    for piece in box.plan(1000, 0) {
      if piece.team == 1 { _ = box.confirm(piece.id, piece.offset, piece.size) }
      sent[piece.team] = piece.size
    }
  }

  expect sent == [550, 450]
}

type Allowance = Int where 1 <= it <= 20
type Load = Int where 0 <= it <= 20

// A team that has a backlog, or else adds `load` bytes before each batch.
type Sender = busy(Allowance) | quiet(Allowance, Load)

type Senders = List<Sender> where it.size <= 4
type Arriving = Int where 250 <= it <= 1000
type Arrivals = List<Arriving> where 1 <= it.size <= 4

// The windows close at each of `arrivals` in turn. A team may end up behind by what it carries, and
// rounding may cost it 2 bytes of a batch of 1,000.
test "with the limits that README.md gives, busy teams get their allowances whoever is quiet" (
  first: Allowance,
  last: Allowance,
  between: Senders,
  arrivals: Arrivals,
) {
  batches = 400
  least = Int(arrivals.min() else panic("there's at least one"))
  carry_limit = (1000 * (1000 - least)).ceil_div(least)
  senders = [Sender.busy(first)] + between + [Sender.busy(last)]
  teams = senders.map(sender => match sender {
    :busy(allowance) | :quiet(allowance, _) => Team { allowance, carry_limit }
  })

  var box = Outbox.new(Capacity { bytes: 1_000_000_000, items: 1000 }, teams)
  busy = List.filled_by(teams.size, team => team).filter(team => senders[team] is :busy(_))
  for team in busy { _ = box.add(backlog(team), 0) }

  var got = List.filled(teams.size, 0)
  for now in 0..batches {
    for team, sender in senders {
      if sender is :quiet(_, size) and size > 0 {
        _ = box.add(Item { team, size, deadline: now + 10 }, now)
      }
    }

    confirm_first(edit box, box.plan(1000, now), arrivals[now % arrivals.size], edit got)
    _ = box.collect()
    if now % 100 == 50 { box = Outbox.restore(box.save()) }
  }

  (all_got, allowances) = (busy.sum(team => got[team]), busy.sum(team => teams[team].allowance))
  for team in busy {
    expect all_got * teams[team].allowance / allowances - got[team] <= carry_limit + 2 * batches
  }
}
