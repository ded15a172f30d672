// Tests planning with the coming windows.

import ../core/forecast { Window }
import ../core/items { Id, Item, Time }
import ../outbox { Outbox, max_bytes }
import ./helpers { essential, places, replacing, report, shared_by, two_teams, urgent }

// An outbox that holds these items, and whose teams carry nothing.
fn holding(items: [Item], allowances: [Int] = [1]) -> Outbox {
  var box = shared_by(allowances, bytes: max_bytes, max_items: 1000)
  for item in items { _ = box.add(item, 0) }
  box
}

fn windows_of(pairs: [(Time, Int)]) -> List<Window> {
  pairs.map(((time, bytes)) => Window { time, bytes })
}

// Each piece's id, offset and size, and each setback's id, team and shortfall.
data Offer { pieces: List<(Id, Int, Int)>, set_back: List<(Id, Int, Int)> = [] }

fn offer_ahead(edit box: Outbox, budget: Int, windows: [(Time, Int)], now: Time = 0) -> Offer {
  batch = box.plan_ahead(budget, now, windows_of(windows))
  Offer {
    pieces: places(batch.pieces),
    set_back: batch.set_back.map(setback => (setback.id, setback.team, setback.short_by)),
  }
}

test "an item that can't finish gives way to one that can, and each call judges anew" {
  var box = holding([report(80, due: 20), report(60, due: 30)])
  windows = [(10, 20), (20, 20), (30, 20)]
  expect offer_ahead(edit box, 20, windows)
    == Offer { pieces: [(2, 0, 20)], set_back: [(1, 0, 20)] }
  expect offer_ahead(edit box, 20, []) == Offer { pieces: [(1, 0, 20)] }

  _ = box.confirm(1, 0, 20)
  expect offer_ahead(edit box, 20, windows)
    == Offer { pieces: [(1, 20, 20)], set_back: [(2, 0, 40)] }
}

test "items that are set back get what's left, keep waiting, and are listed by id" {
  var box =
    holding([report(200, due: 7), report(30, due: 6), report(500, due: 5), report(40, due: 11)])
  expect offer_ahead(edit box, 100, [(10, 0)])
    == Offer { pieces: [(2, 0, 30), (4, 0, 40), (3, 0, 30)], set_back: [(1, 0, 130), (3, 0, 400)] }

  expect box.totals().waiting == 4
}

test "a team expects the fraction of later windows that it has of this batch" {
  var box = holding([report(44, due: 20), report(43, due: 20)], allowances: [1, 2])
  windows = [(10, 50), (20, 50)]
  expect offer_ahead(edit box, 30, windows) == Offer { pieces: [(1, 0, 30)] }

  _ = box.add(report(1000, due: 21, team: 1), 0)
  expect offer_ahead(edit box, 30, windows)
    == Offer { pieces: [(2, 0, 10), (3, 0, 20)], set_back: [(1, 0, 1)] }
}

test "urgent bytes aren't set back, and don't count toward a team's reach" {
  alarm = urgent(report(40, due: 1, team: 1))
  items = [alarm, report(101, due: 10), report(100, due: 10), report(21, due: 9, team: 1)]
  var box = holding(items, allowances: [1, 1])
  expect offer_ahead(edit box, 100, [(10, 60)])
    == Offer { pieces: [(1, 0, 40), (3, 0, 50), (4, 0, 10)], set_back: [(2, 0, 1), (4, 1, 11)] }

  expect offer_ahead(edit box, 30, [(10, 60)]) == Offer { pieces: [(1, 0, 30)] }
}

test "an essential item that's set back still goes before the others, and adds to their need" {
  var box =
    holding([essential(report(100, due: 5)), essential(report(20, due: 10)), report(80, due: 10)])
  expect offer_ahead(edit box, 50, [(10, 50)])
    == Offer { pieces: [(2, 0, 20), (1, 0, 30)], set_back: [(1, 0, 50), (3, 0, 30)] }
}

const hopeless = Item { team: 0, size: 1000, deadline: 10, is_essential: true }
const past_hopeless = [(10, 10), (50, 100), (100, 100)]

test "an essential item that's set back only counts for what can be sent by its deadline" {
  for size in [10, 200] {
    var box = holding([hopeless, report(size, due: 100)])
    expect offer_ahead(edit box, 10, past_hopeless)
      == Offer { pieces: [(1, 0, 10)], set_back: [(1, 0, 980)] }
  }

  var box = holding([hopeless, report(201, due: 100)])
  expect offer_ahead(edit box, 10, past_hopeless)
    == Offer { pieces: [(1, 0, 10)], set_back: [(1, 0, 980), (2, 0, 1)] }
}

test "essential items that aren't set back count in its place, if they have more bytes" {
  var box = holding([hopeless, report(171, due: 100), essential(report(50, due: 100))])
  expect offer_ahead(edit box, 10, past_hopeless)
    == Offer { pieces: [(3, 0, 10)], set_back: [(1, 0, 980), (2, 0, 1)] }
}

test "essential items that are set back count up to their latest deadline, whatever their order" {
  for size in [101, 100] {
    var box = two_teams(1_000_000, carry_limit: 1000)
    _ = box.add(essential(report(10, due: 5)), 0)
    _ = box.add(hopeless, 0)
    _ = box.add(replacing(1, report(1000, due: 50)), 0)
    _ = box.add(report(size, due: 100), 0)

    var expected = Offer { pieces: [(3, 0, 10)], set_back: [(2, 0, 980), (3, 0, 880)] }
    if size == 101 { expected.set_back.push((4, 0, 1)) }
    expect offer_ahead(edit box, 10, past_hopeless) == expected
  }
}

test "a replacement is judged in the old item's place, by its own deadline, after a restart" {
  renewed = replacing(1, report(70, due: 20))
  var box = Outbox.restore(holding([report(50, due: 5), report(50, due: 10), renewed]).save())
  expect offer_ahead(edit box, 30, [(0, 10), (10, 20), (20, 30)])
    == Offer { pieces: [(3, 0, 30)], set_back: [(2, 0, 60)] }
}

test "an item with gaps is judged as a whole, and is listed once" {
  var box = holding([report(50, due: 5), report(30, due: 6)])
  for id in 1..=2 { _ = box.confirm(id, 10, 10) }
  expect offer_ahead(edit box, 35, [(6, 0)])
    == Offer { pieces: [(2, 0, 10), (2, 20, 10), (1, 0, 10), (1, 20, 5)], set_back: [(1, 0, 5)] }
}

// This would run out of time if an item's gaps were added up again for each of them.
test "an item with a great many gaps is judged quickly" {
  gaps = 500_000
  var box = holding([report(2 * gaps, due: 5)])
  for gap in 0..gaps { _ = box.confirm(1, 2 * gap + 1, 1) }
  expect offer_ahead(edit box, 1, [(5, 0)])
    == Offer { pieces: [(1, 0, 1)], set_back: [(1, 0, gaps - 1)] }
}

test "a bad list of windows is refused, after the budget, and changes nothing" {
  var box = holding([report(10, due: 3)])
  before = box.save()
  for windows in [
    windows_of([(4, 10)]),
    windows_of([(7, 10), (6, 10)]),
    windows_of([(6, -1)]),
    windows_of([(6, max_bytes), (7, 1)]),
    windows_of([(6, 1), (6, Int.max_value())]),
  ] {
    expect box.plan_ahead(10, 5, windows) fails :bad_windows
    expect box.plan_ahead(-1, 5, windows) fails :bad_budget
    expect box.unconfirmed_bytes(1) == 10 and box.save() == before
  }

  expect offer_ahead(edit box, 10, [(5, 0), (5, max_bytes)], now: 5) == Offer { pieces: [] }
  expect box.collect().map(gone => (gone.id, gone.fate)) == [(1, :expired)]
}

// Runs 30 days in which a file is added every 4 hours, and a quarter of one can go every 90
// minutes. Returns how many were delivered, and how many bytes were sent of those that expired.
fn run_overloaded_month(is_timetable_known: Bool) -> (Int, Int) {
  var box = holding([]), sent = Map<Id, Int>()
  for now in 1..=43_200 {
    if now % 240 == 0 { _ = box.add(report(80_000, due: now + 720), now) }
    if now % 90 != 0 { continue }

    windows = List.filled_by(8, i => Window { time: now + 90 * (i + 1), bytes: 20_000 })
    pieces = if is_timetable_known {
      box.plan_ahead(20_000, now, windows).pieces
    } else {
      box.plan(20_000, now)
    }

    for piece in pieces {
      _ = box.confirm(piece.id, piece.offset, piece.size)
      sent.get_or_insert(piece.id, 0) += piece.size
    }
  }

  expired = box.collect().filter(gone => gone.fate == :expired)
  (box.totals().delivered, expired.sum(gone => sent.get(gone.id) else 0))
}

test "on an overloaded link, the timetable gets 119 files through in place of 4" {
  expect run_overloaded_month(is_timetable_known: true) == (119, 0)
  expect run_overloaded_month(is_timetable_known: false).0 == 4
}

type Bytes = Int where 0 <= it <= 30
type Due = Int where 0 <= it <= 9

data Draw { size: Bytes, due: Due, is_essential: Bool, is_second_teams: Bool }

type Draws = List<Draw> where it.size <= 12
type Timetable = List<Bytes> where it.size <= 10

fn item_of(draw: Draw, team: Int) -> Item {
  Item { ..report(draw.size + 1, draw.due, team), is_essential: draw.is_essential }
}

test "a lone team's item arrives in time unless it's warned of, if the timetable is true" (
  draws: Draws,
  timetable: Timetable,
) {
  var box = holding(draws.map(draw => item_of(draw, 0))), warned = List<Id>()

  // The first batch has a byte, so that there's a judgment. The list ends after every deadline.
  listed = List.filled_by(timetable.size, time => (time, Int(timetable[time])))
  windows = [(0, 1)] + listed + [(10, 0)]
  for at, (now, budget) in windows {
    batch = offer_ahead(edit box, budget, windows[at + 1..], now)
    if at == 0 { warned = batch.set_back.map(((id, _, _)) => id) }
    for (id, offset, size) in batch.pieces { _ = box.confirm(id, offset, size) }
  }

  expect box.totals().waiting == 0
  for gone in box.collect() { expect gone.fate == :delivered or warned.has(gone.id) }
}

test "bytes that can't be sent by their item's deadline get no other item warned of" (
  draws: Draws,
  timetable: Timetable,
  budget: Bytes,
) {
  items = draws.map(draw => item_of(draw, 0))
  windows = List.filled_by(timetable.size, time => (time, Int(timetable[time])))
  var box = holding(items)
  warnings = offer_ahead(edit box, budget, windows).set_back

  // An item that's set back already has more bytes than can be sent, so these add nothing.
  for (id, _, _) in warnings {
    var larger = copy items
    larger[id - 1].size += 1000
    box = holding(larger)
    expect offer_ahead(edit box, budget, windows).set_back.filter(other => other.0 != id)
      == warnings.filter(other => other.0 != id)
  }
}

test "windows cost no team a byte, and no item that `plan` would send whole is left out" (
  draws: Draws,
  timetable: Timetable,
  budget: u8,
  now: Due,
) {
  items = draws.map(draw => item_of(draw, if draw.is_second_teams { 1 } else { 0 }))
  var box = holding(items, allowances: [2, 1]), plain = copy box
  windows = List.filled_by(timetable.size, i => Window { time: now + i, bytes: timetable[i] })
  (pieces, usual) = (box.plan_ahead(budget, now, windows).pieces, plain.plan(budget, now))
  if pieces == usual { expect box.save() == plain.save() }
  for team in 0..2 {
    expect pieces.filter(piece => piece.team == team).sum(piece => piece.size)
      == usual.filter(piece => piece.team == team).sum(piece => piece.size)
  }

  for piece in usual {
    if piece.size == items[piece.id - 1].size { expect pieces.has(piece) }
  }

  // The two only differ in which bytes are in flight, and the next batch forgets those.
  expect box.plan(budget, now) == plain.plan(budget, now)
  expect box.save() == plain.save()
}
