// A bounded outbox for a ship's satellite link. The daemon that calls it keeps the radio, the clock
// and the payload files, and the outbox decides what to keep and what to send.

import ./core/items { Id, Item }
import ./core/ledger { Ledger }

// The most that a size, a budget or a limit can be.
export const max_bytes = 1 << 56

// How much may be waiting at once.
pub data Capacity {
  // The sum of the items' sizes. An item counts in full until it leaves, as its file does.
  bytes: Int,
  items: Int,
}

// A science team's terms.
pub data Team {
  // Each budget is divided among the teams in proportion to their allowances.
  allowance: Int,
  // The most unused bytes that the team can carry from one batch to the next.
  carry_limit: Int,
}

// Why a call was refused. Numbers come in as plain integers and are refused with one of these,
// since a value outside a narrower type would abort the daemon.
pub type Problem =
  // The capacity's bytes or items aren't from 1 to max_bytes.
  | bad_capacity
  // There are no teams, or an allowance isn't from 1 to max_bytes, or a carry limit from 0.
  | bad_teams
  | unknown_team
  // The item is empty, or larger than the whole outbox.
  | bad_size
  // There's no room for the item.
  | full

// What has become of the items that were accepted.
pub data Totals { accepted: Int, waiting: Int, waiting_bytes: Int }

pub type Outbox { capacity: Capacity, teams: List<Team>, ledger: Ledger }
  // **Bounded.**
  claim @ledger.waiting_bytes <= @capacity.bytes and @ledger.waiting.size <= @capacity.items

export fn Outbox.new(capacity: Capacity, teams: [Team]) -> Outbox fails Problem {
  claim if succeeds { result.capacity == capacity }

  if not capacity.is_valid() { fail :bad_capacity }
  if teams.is_empty() or not teams.all(team => team.is_valid()) { fail :bad_teams }
  Outbox { capacity, teams, ledger: Ledger.new() }
}

fn Capacity.is_valid(self) -> Bool { 1 <= @bytes <= max_bytes and 1 <= @items <= max_bytes }

fn Team.is_valid(self) -> Bool {
  1 <= @allowance <= max_bytes and 0 <= @carry_limit <= max_bytes
}

// Registers an item, and returns its id.
export fn Outbox.add(edit self, item: Item) -> Id fails Problem {
  if not 0 <= item.team < @teams.size { fail :unknown_team }
  if not 1 <= item.size <= @capacity.bytes { fail :bad_size }
  if not @has_room_for(item) { fail :full }
  @ledger.accept(item)
}

fn Outbox.has_room_for(self, item: Item) -> Bool {
  item.size <= @capacity.bytes - @ledger.waiting_bytes and @ledger.waiting.size < @capacity.items
}

export fn Outbox.totals(self) -> Totals {
  Totals {
    accepted: @ledger.accepted,
    waiting: @ledger.waiting.size,
    waiting_bytes: @ledger.waiting_bytes,
  }
}
