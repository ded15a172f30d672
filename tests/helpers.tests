// The helpers that more than one file of tests uses.

import ../core/batch { Piece }
import ../core/items { Fate, Id, Item, Reading, Time }
import ../core/shares { Team }
import ../outbox { Capacity, Outbox, max_bytes }

pub fn report(size: Int, due: Time = 1000, team: Int = 0) -> Item {
  Item { team, size, deadline: due }
}

pub fn reading(
  size: Int,
  taken_at: Time,
  team: Int = 0,
  series: Int = 0,
  due: Time = 1000,
) -> Item {
  Item { ..report(size, due, team), reading: Reading { series, taken_at } }
}

// An item that keeps its team busy for a whole test.
pub fn backlog(team: Int) -> Item { report(100_000_000, Int.max_value(), team) }

pub fn essential(item: Item) -> Item { Item { ..item, is_essential: true } }

pub fn urgent(item: Item) -> Item { Item { ..item, is_urgent: true } }

pub fn replacing(id: Id?, item: Item) -> Item { Item { ..item, replaces: id } }

// These are for tests whose times are in minutes.
pub const hour = 60
pub const day = 24 * hour

pub fn teams_of(allowances: [Int], carry_limit: Int) -> List<Team> {
  allowances.map(allowance => Team { allowance, carry_limit })
}

// An empty outbox with a team for each allowance.
pub fn shared_by(
  allowances: [Int],
  carry_limit: Int = 0,
  bytes: Int = 1000,
  max_items: Int = 100,
) -> Outbox {
  Outbox.new(Capacity { bytes, items: max_items }, teams_of(allowances, carry_limit))
}

// An empty outbox with two equal teams.
pub fn two_teams(bytes: Int, max_items: Int = 100, carry_limit: Int = 120) -> Outbox {
  shared_by([1, 1], carry_limit, bytes, max_items)
}

// An outbox in which each team has more to send than the link will ever carry. The first team's
// deadline is the earliest.
pub fn overloaded(teams: [Team]) -> Outbox {
  var box = Outbox.new(Capacity { bytes: max_bytes, items: 100 }, teams)
  for team in 0..teams.size { _ = box.add(report(1 << 40, due: team, team: team), 0) }
  box
}

// Each piece's id, offset and size.
pub fn places(pieces: [Piece]) -> List<(Id, Int, Int)> {
  pieces.map(piece => (piece.id, piece.offset, piece.size))
}

// Plans a batch, and returns its places.
pub fn offer(edit box: Outbox, budget: Int, now: Time = 0) -> List<(Id, Int, Int)> {
  places(box.plan(budget, now))
}

pub fn confirm_all(edit box: Outbox, pieces: [Piece]) {
  for piece in pieces { _ = box.confirm(piece.id, piece.offset, piece.size) }
}

// Confirms a batch's first bytes, and adds those to what their teams have got.
pub fn confirm_first(edit box: Outbox, pieces: [Piece], arriving: Int, edit got: [Int]) {
  var left = arriving
  for piece in pieces {
    size = min(piece.size, left)
    if size > 0 { _ = box.confirm(piece.id, piece.offset, size) }
    got[piece.team] += size
    left -= size
  }
}

// Plans a batch and confirms this much of each piece. Returns how many bytes each team got through.
pub fn send(edit box: Outbox, budget: Int, percent: Int = 100) -> List<Int> {
  var sent = List.filled(carries(box).size, 0)
  for piece in box.plan(budget, 0) {
    size = piece.size * percent / 100
    if size > 0 { _ = box.confirm(piece.id, piece.offset, size) }
    sent[piece.team] += size
  }

  sent
}

// Collects the departures, and returns each one's id and fate.
pub fn fates(edit box: Outbox) -> List<(Id, Fate)> {
  box.collect().map(departure => (departure.id, departure.fate))
}

// What each team would carry into the next batch.
pub fn carries(box: Outbox) -> List<Int> {
  var all = List<Int>()
  while box.carry(all.size) is some(carry) { all.push(carry) }
  all
}
