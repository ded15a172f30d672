// Tests how batches are divided among the teams. Windows that close early are in
// early_closing.tests.

import ../core/items { Item }
import ../core/shares { Team }
import ../outbox { Capacity, Outbox, max_bytes }
import ./helpers { carries, overloaded, report, send, shared_by, teams_of, two_teams, urgent }

test "urgent items come out of their team's share, and can go past it" {
  var box = two_teams(1000)
  for team in 0..2 { _ = box.add(report(200, team: team), 0) }
  _ = box.add(urgent(report(30)), 0)
  expect send(edit box, 100) == [50, 50]

  _ = box.add(urgent(report(180)), 0)
  expect send(edit box, 100) == [100, 0]
  expect send(edit box, 100) == [80, 20]
  expect carries(box) == [0, 80]
}

test "urgent items that don't all fit share the batch" {
  var box = two_teams(1000)
  for team in 0..2 { _ = box.add(urgent(report(200, team: team)), 0) }
  expect send(edit box, 100) == [50, 50]
}

test "urgent items that don't all fit share the batch by allowance, and so do spare bytes" {
  var box = shared_by([60, 20, 20], bytes: 10_000, max_items: 10)
  for team in 0..2 { _ = box.add(urgent(report(1000, team: team)), 0) }
  _ = box.add(report(1000, team: 2), 0)
  expect send(edit box, 100) == [75, 25, 0]

  _ = box.add(urgent(report(1000, team: 2)), 0)
  expect send(edit box, 100) == [60, 20, 20]
}

test "urgent items that don't all fit share the batch by what their teams have carried too" {
  var box = two_teams(1000)
  _ = box.add(report(200, team: 0), 0)
  for _ in 0..2 { _ = send(edit box, 100) }
  expect carries(box) == [0, 100]

  for team in 0..2 { _ = box.add(urgent(report(200, team: team)), 0) }
  expect send(edit box, 100) == [25, 75]
}

test "a quiet team carries its share forward, up to its limit" {
  var box = two_teams(10_000)
  _ = box.add(report(5000, team: 0), 0)
  for carried in [50, 100, 120, 120] {
    expect send(edit box, 100) == [100, 0]
    expect box.carry(1) == carried
  }

  _ = box.add(report(5000, team: 1), 0)
  expect send(edit box, 100) == [23, 77]
  expect box.carry(2) is none
}

test "a link that loses a tenth of each batch doesn't starve the team that can carry least" {
  var teams = List.filled(10, Team { allowance: 1000, carry_limit: 100_000 })
  teams[0].carry_limit = 0
  var box = overloaded(teams)
  for _ in 0..1000 { _ = send(edit box, 10_000, percent: 90) }
  expect send(edit box, 10_000, percent: 90) == List.filled(10, 900)
}

test "batches that are lost altogether don't change the teams' parts of the next" {
  var box = overloaded(teams_of([300, 100], carry_limit: 4000))
  for _ in 0..100 { _ = send(edit box, 400, percent: 0) }
  expect send(edit box, 400) == [300, 100]
}

test "carry limits in proportion to the allowances make up for lasting urgent traffic" {
  scale = each(0, 100, 4000)
  var box =
    overloaded([3, 1, 1][..].map(allowance => Team { allowance, carry_limit: scale * allowance }))
  for _ in 0..500 {
    _ = box.add(urgent(report(200, team: 2)), 0)
    expect send(edit box, 400) == [150, 50, 200]
    _ = box.collect()
  }
}

// A team, and whether it has more to send than the link will ever carry.
data Sender { allowance: Allowance, carry_limit: u16, is_busy: Bool = true }

type Allowance = Int where 1 <= it <= max_bytes

// Sends a batch for each budget, with a restart now and then. The percents of them that arrive go
// round `arrivals`. Returns the most whole bytes by which a busy team was ever ahead of or behind
// its part of all that arrived.
fn worst_drift(
  senders: [Sender],
  budgets: [Int],
  is_urgent: Bool,
  arrivals: [Int] = [100],
) -> i128 {
  teams = senders.map(each => Team { allowance: each.allowance, carry_limit: each.carry_limit })
  var box = Outbox.new(Capacity { bytes: max_bytes, items: 100 }, teams), allowances: i128 = 0
  for team, sender in senders {
    if not sender.is_busy { continue }
    _ = box.add(Item { ..report(1 << 40, team: team), is_urgent }, 0)
    allowances += sender.allowance
  }

  var got = List.filled(senders.size, 0), total = 0, worst: i128 = 0
  for window, budget in budgets {
    if window % 10 == 9 { box = Outbox.restore(box.save()) }
    percent = arrivals[window % arrivals.size]
    total += budget * percent / 100
    for team, sent in send(edit box, budget, percent) {
      got[team] += sent
      if not senders[team].is_busy { continue }
      drift = (i128(got[team]) * allowances - i128(total) * senders[team].allowance) / allowances
      worst = max(worst, max(drift, -drift))
    }
  }

  worst
}

test "twelve equal teams are never a whole byte from their shares, however small the batches" {
  senders = [Sender { allowance: 100, carry_limit: each(0, 1000) }; 12]
  expect worst_drift(senders, List.filled(1000, each(340, 50, 1)), is_urgent: false) == 0
}

test "an idle team's share is spread evenly over twelve busy ones" {
  idle = Sender { allowance: 1 << 40, carry_limit: 0, is_busy: false }
  senders = List.filled(12, Sender { allowance: 1, carry_limit: 0 }) + [idle]
  expect worst_drift(senders, List.filled(1000, each(340, 50)), each(false, true)) == 0
}

type Senders = List<Sender> where 1 <= it.size <= 16
type Budgets = List<u16> where it.size <= 8

// The budgets are repeated, so that a bias in the rounding would add up.
test "over many windows, busy teams get their allowances" (
  senders: Senders,
  budgets: Budgets,
  is_urgent: Bool,
) {
  windows = List.filled(40, budgets).flat_map(round => round.map(budget => Int(budget)))
  expect worst_drift(senders, windows, is_urgent) < senders.size
}

type Percent = Int where 0 <= it <= 100
type Arrivals = List<Percent> where 1 <= it.size <= 8

// In each batch a team's part is rounded, and so is the percent of it that arrives. A byte may also
// be carried on from that. So the tolerance is 3 bytes a batch, of 50,000.
test "however much the link loses, busy teams get their allowances of what arrives" (
  senders: Senders,
  arrivals: Arrivals,
  is_urgent: Bool,
) {
  windows = List.filled(60, 50_000)
  percents = arrivals.map(percent => Int(percent))
  expect worst_drift(senders, windows, is_urgent, percents) <= 3 * windows.size
}

test "rounding earns small teams nothing at a large one's cost, beside an idle team" {
  small = Sender { allowance: 1, carry_limit: 3 }
  idle = Sender { allowance: 4, carry_limit: 0, is_busy: false }
  senders = [small, Sender { allowance: 998, carry_limit: 0 }, small, idle, small]
  expect worst_drift(senders, List.filled(60, 50_000), false, [43]) <= 60
}
