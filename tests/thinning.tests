// Tests which readings are thinned when space is short.

import random
import ../core/items { Id, Item, Reading }
import ../core/shares { Team }
import ../outbox { Capacity, Outbox, max_bytes }
import ./helpers {
  confirm_all, day, essential, fates, reading, report, shared_by, two_teams, urgent,
}

test "readings are thinned evenly, and no further than it takes" {
  var box = two_teams(90)
  for minute in 1..=9 { _ = box.add(reading(10, minute), 0) }
  expect fates(edit box).is_empty()
  _ = box.add(report(31), 0)
  expect fates(edit box) == [(2, :thinned), (4, :thinned), (6, :thinned), (8, :thinned)]
  expect box.totals().thinned == 4 and box.totals().waiting_bytes == 81
}

test "readings are thinned when there are too many items" {
  var box = two_teams(1000, max_items: 3)
  for minute in 1..=4 { _ = box.add(reading(1, minute), 0) }
  expect fates(edit box) == [(2, :thinned)]
}

test "a reading that can't be thinned isn't counted as a neighbor" {
  var box = two_teams(1_000_000, max_items: 5, carry_limit: 1000)
  for taken_at in [0, 10, 11, 30, 36, 45] {
    routine = reading(10, taken_at, due: 100)
    _ = box.add(if taken_at == 11 { essential(routine) } else { routine }, 0)
  }

  expect fates(edit box) == [(5, :thinned)]
}

test "only a routine reading that hasn't started is thinned" {
  var box = two_teams(100)
  _ = box.add(essential(reading(10, 1)), 0)
  _ = box.add(urgent(reading(10, 2)), 0)
  _ = box.confirm(box.add(reading(10, 3), 0), 0, 1)
  _ = box.add(report(10), 0)
  routine = box.add(reading(10, 4), 0)

  expect box.add(urgent(essential(report(61))), 0) fails :full
  expect fates(edit box).is_empty()
  _ = box.add(report(60), 0)
  expect fates(edit box) == [(routine, :thinned)]
}

test "one team's flood of readings doesn't push out another's few" {
  var box = two_teams(200)
  for minute in 0..5 { _ = box.add(reading(10, minute, team: 1), 0) }
  for minute in 0..50 { _ = box.add(reading(10, minute, team: 0), 0) }
  _ = box.add(reading(190, 50, team: 0), 0)
  expect box.collect().all(departure => departure.item.team == 0)
}

// Adds readings of one series, taken at 0, 10, 20 and so on.
fn add_series(edit box: Outbox, team: Int, count: Int, size: Int = 10) {
  for i in 0..count { _ = box.add(reading(size, 10 * i, team), 0) }
}

test "the team with the most thinnable bytes is thinned, however small its series are" {
  var box = shared_by([1, 1], bytes: 100)
  add_series(edit box, team: 0, count: 4)
  for series in reverse 0..7 { _ = box.add(reading(10, 0, team: 1, series: series), 0) }
  expect fates(edit box) == [(5, :thinned)]
}

test "a team's thinnable bytes are weighed against its allowance" {
  var box = shared_by([3, 1], bytes: 100)
  add_series(edit box, team: 0, count: 7)
  add_series(edit box, team: 1, count: 4)
  expect fates(edit box) == [(9, :thinned)]
}

test "when only items are short, thinnable readings are counted, and a tie goes to the last team" {
  var box = shared_by([2, 1], max_items: 6)
  _ = box.add(report(500), 0)
  add_series(edit box, team: 0, count: 4, size: 50)
  add_series(edit box, team: 1, count: 2, size: 1)
  expect fates(edit box) == [(6, :thinned)]
}

test "the team is chosen again for each reading" {
  var box = shared_by([1, 1], bytes: 100)
  add_series(edit box, team: 0, count: 6)
  add_series(edit box, team: 1, count: 4)
  _ = box.add(report(40, team: 1), 0)
  expect fates(edit box) == [(2, :thinned), (4, :thinned), (8, :thinned), (5, :thinned)]
}

test "teams are compared exactly, however little they differ by" {
  // (n + 1) / n is more than (n + 2) / (n + 1), by as little as one part in 2^110.
  n = each(1, 1 << 27, max_bytes / 2 - 1)
  var box = shared_by([n, n + 1], bytes: 2 * n + 2)
  _ = box.add(reading(n + 1, 0, team: 0), 0)
  _ = box.add(reading(n + 2, 0, team: 1), 0)
  expect fates(edit box) == [(1, :thinned)]
}

test "one team's fifty series don't push out the readings of a team that's within its share" {
  var box = shared_by([1, 1], bytes: 1_000_000, max_items: 10_000), thinned = [0, 0]
  for now in 10..=5 * day by 10 {
    deadline = now + 2 * day
    _ = box.add(reading(4000, now, due: deadline), now)
    for series in 0..50 {
      _ = box.add(reading(1000, now, 1, series, due: deadline), now)
    }

    if now % 90 == 0 { confirm_all(edit box, box.plan(120_000, now)) }
    for gone in box.collect() {
      if gone.fate == :thinned { thinned[gone.item.team] += 1 }
    }
  }

  expect thinned[0] == 0 and thinned[1] > 0
}

test "a huge reading that's thinned at once doesn't take its series with it" {
  var box = two_teams(100)
  for minute in 0..5 { _ = box.add(reading(10, minute), 0) }
  _ = box.add(reading(10, 0, team: 1), 0)
  huge = box.add(reading(95, 5), 0)
  expect fates(edit box) == [(huge, :thinned)]
}

// A waiting item.
data Held { team: Int, size: Int, is_thinnable: Bool }

fn is_within_part(team: Int, teams: [Team], capacity: Capacity, held: [Held]) -> Bool {
  own = held.filter(each => each.is_thinnable and each.team == team)
  fixed = held.filter(each => not each.is_thinnable)
  (part, whole) = (i128(teams[team].allowance), teams.sum(each => i128(each.allowance)))
  own.sum(each => each.size) * whole <= (capacity.bytes - fixed.sum(each => each.size)) * part
    and own.size * whole <= (capacity.items - fixed.size) * part
}

// The later a team is, the more series it has.
fn random_item(edit rng: random.Rng, team_count: Int, capacity: Capacity, now: Int) -> Item {
  team = rng.below(team_count)
  sample = Reading { series: rng.below(1 + 10 * team), taken_at: now }
  Item {
    team,
    size: 1 + rng.below(capacity.bytes.ceil_div(1 << rng.below(8))),
    deadline: now + rng.below(100),
    is_urgent: rng.below(20) == 0,
    is_essential: rng.below(20) == 0,
    reading: if rng.below(20) > 0 { sample } else { none },
  }
}

type Amount = Int where 1 <= it <= max_bytes
type Allowances = List<Amount> where 2 <= it.size <= 6
type Slots = Int where 1 <= it <= 40

// This goes by what a daemon can see, and knows nothing of how a reading is chosen.
test "no team loses a reading while it's within its allowance's part of the room" (
  seed: u64,
  allowances: Allowances,
  bytes: Amount,
  slots: Slots,
) {
  teams = allowances.map(allowance => Team { allowance, carry_limit: 0 })
  capacity = Capacity { bytes, items: slots }
  var rng = random.new(seed), box = Outbox.new(capacity, teams), held = Map<Id, Held>()
  for now in 0..150 {
    if rng.below(30) == 0 { box = Outbox.restore(box.save()) }

    item = random_item(edit rng, teams.size, capacity, now)
    is_thinnable = item.reading is not none and not item.is_urgent and not item.is_essential
    id = box.add(item, now) catch :full { 0 }
    if id > 0 {
      held[id] = Held { team: item.team, size: item.size, is_thinnable }
    }

    departures = box.collect()
    for gone in departures.filter(each => each.fate == :expired) { held.swap_remove(gone.id) }
    for gone in departures.filter(each => each.fate == :thinned) {
      expect not is_within_part(gone.item.team, teams, capacity, held.values())
    }

    for gone in departures { held.swap_remove(gone.id) }

    // An item that's started can't be thinned.
    if rng.below(20) == 0 and edit held.get(id) is some(latest) and latest.size > 1 {
      _ = box.confirm(id, 0, 1)
      latest.is_thinnable = false
    }
  }
}
