// A bounded outbox for a ship's satellite link. The daemon that calls it keeps the radio, the clock
// and the payload files, and the outbox decides what to keep and what to send.

part outbox_snapshot

import bytes { Bytes }
import crc
import ./core/batch { Batch, Grants, Piece }
import ./core/forecast { Window }
import ./core/in_flight { InFlight }
import ./core/items { Departure, Fate, Id, Item, Time }
import ./core/ledger { Ledger }
import ./core/shares { Account, SavedAccount, Team, Usage }
import ./core/spans { Span }

// The most that a size, a budget or a limit can be.
export const max_bytes = items.max_bytes

// How much may be waiting at once.
pub data Capacity {
  // The sum of the items' sizes. An item counts in full until it leaves, as its file does.
  bytes: Int,
  items: Int,
}

// Why a call was refused. Numbers come in as plain integers and are refused with one of these,
// since a value outside a narrower type would abort the daemon.
pub type Problem =
  // The capacity's bytes or items aren't from 1 to max_bytes.
  | bad_capacity
  // There are no teams, or an allowance isn't from 1 to max_bytes, or a carry limit from 0.
  | bad_teams
  | unknown_team
  // The item is empty, or larger than the whole outbox.
  | bad_size
  // The item's deadline has already passed.
  | too_late
  // The item that it would replace belongs to another team.
  | replaces_other_team
  // There's no room for the item, however many readings were thinned.
  | full
  // As many departures as the outbox has room for items haven't been collected.
  | collect_first
  // No item was ever given this id.
  | unknown_item
  // The bytes are none, or aren't all inside the item.
  | bad_range
  // The budget isn't from 0 to max_bytes.
  | bad_budget
  // The bytes aren't a whole snapshot, as `save` wrote it.
  | bad_snapshot
  // A window is before the present time or the one ahead of it, or its bytes are negative, or all
  // the bytes add up to more than max_bytes.
  | bad_windows

// What a confirmation meant for its item.
pub type Progress =
  // Some of its bytes are still unconfirmed.
  | partial
  // That was the last of it, so it's delivered.
  | complete
  // It had already left the outbox, and its fate stays what it was.
  | already_gone

// What has become of the items that were accepted.
pub data Totals {
  accepted: Int,
  waiting: Int,
  waiting_bytes: Int,
  delivered: Int,
  replaced: Int,
  expired: Int,
  thinned: Int,
}

pub type Outbox {
  capacity: Capacity,
  accounts: List<Account>,
  usage: Usage,
  in_flight: InFlight,
  ledger: Ledger,
}
  // **Bounded.**
  claim @ledger.waiting_bytes <= @capacity.bytes and @ledger.waiting.size <= @capacity.items
  claim @ledger.waiting.size + @ledger.departed.size <= 2 * @capacity.items
  claim @ledger.has_deadline_index() and @ledger.has_thinner_index()
  claim @ledger.allowances() == @accounts.map(account => account.team.allowance)
  claim shares.have_allowances(@accounts) and @ledger.has_teams_below(@accounts.size)
  // Each `every pub method` claim is proved for each method that it covers, although the C header
  // lists it as not proved. See "What's proved" in README.md.
  claim every pub method { @capacity == old @capacity }
  claim every pub method {
    @accounts.map(account => account.team) == (old @accounts).map(account => account.team)
  }
  claim every pub method except [plan, plan_ahead, confirm] {
    @accounts == old @accounts and @usage == old @usage and identical(@in_flight, old @in_flight)
  }
  // **Accounted for**, and **never sent again.**
  claim every pub method except [collect] { @ledger.follows(old @ledger) }
  claim every pub method except [collect] { @ledger.collected() == (old @ledger).collected() }
  claim every pub method except [confirm] { @ledger.confirms_nothing_since(old @ledger) }
  // **Leaves for a reason.** These five claim what their reasons are.
  claim every pub method except [add, plan, plan_ahead, confirm, expire] {
    identical(@ledger.waiting, old @ledger.waiting)
  }

export fn Outbox.new(capacity: Capacity, teams: [Team]) -> Outbox fails Problem {
  claim succeeds == (capacity.is_valid() and not teams.is_empty() and teams.all(is_valid_team))
  claim if succeeds { result.capacity == capacity and result.ledger.accepted == 0 }
  claim if succeeds { result.accounts == teams.map(team => Account { team }) }

  if not capacity.is_valid() { fail :bad_capacity }
  if teams.is_empty() or not teams.all(is_valid_team) { fail :bad_teams }
  Outbox {
    capacity,
    accounts: teams.map(team => Account { team }),
    usage: Usage {},
    in_flight: InFlight.new([]),
    ledger: Ledger.new(teams.map(team => team.allowance)),
  }
}

fn Capacity.is_valid(self) -> Bool { 1 <= @bytes <= max_bytes and 1 <= @items <= max_bytes }

fn is_valid_team(team: Team) -> Bool {
  1 <= team.allowance <= max_bytes and 0 <= team.carry_limit <= max_bytes
}

// Registers an item, and returns its id. If space is short, routine readings are thinned, and the
// new item may be one of them. Overdue items expire first, even if the item is then refused as
// `full`. A patient item leaves the one that it names to finish, if any of that is confirmed and
// thinning can make room for both.
export fn Outbox.add(edit self, item: Item, now: Time) -> Id fails Problem {
  // **Accounted for.** The item gets a new id, and is recorded as it was given, less its mark.
  claim @ledger.accepted == old @ledger.accepted + if succeeds { 1 } else { 0 }
  claim if succeeds {
    result == @ledger.accepted
      and (@ledger.item_of(result) == Item { ..item, is_patient: false }
        or @ledger.item_of(result) == Item { ..item, is_patient: false, is_essential: true })
  }

  // **Refused for a reason.** A valid item that has room is always accepted.
  claim if (old self).may_add(item, now) {
    succeeds or (fails :full and not (old self).has_room(item))
  } else {
    fails
  }

  // A refusal changes nothing, except that overdue items expire before the outbox is found full.
  claim if fails :full {
    @ledger.has_expired_since(old @ledger, now)
  } else if fails {
    identical(self, old self)
  }

  // **Leaves for a reason.**
  claim every id: Int {
    if @ledger.fate_since(old @ledger, id) is some(fate) and @ledger.item_of(id) is some(gone) {
      match fate {
        :delivered => false
        :expired => gone.deadline < now
        :replaced => succeeds and item.replaces == id and gone.team == item.team
        :thinned => succeeds
          and ledger.is_routine_reading(gone)
          and not (old self).has_room(item)
          and not @has_room(gone)
      }
    }
  }

  // **Thinned fairly.** A team that's within its allowance's part of the room loses no reading.
  claim if succeeds {
    @ledger.has_thinned_fairly(old @ledger, @capacity.bytes, @capacity.items)
  }

  // No overdue or outdated item is left waiting, except one that a patient item leaves to finish.
  claim if succeeds {
    every id, entry in @ledger.waiting {
      entry.item.deadline >= now
        and (item.replaces != id or (item.is_patient and entry.is_started()))
    }
  }

  // **Left to finish.** If the outbox can hold both, the old item keeps all that it had. Otherwise
  // it's replaced.
  claim every id, entry in (old @ledger).waiting {
    if succeeds and item.replaces == id and entry.item.deadline >= now {
      if item.is_patient and entry.is_started() and (old self).can_make_room(item, now) {
        @ledger.waiting.get(id) == entry and not @ledger.departed.has(id)
      } else {
        @ledger.fate_since(old @ledger, id) == Fate.replaced
      }
    }
  }

  // **Essential items stay** until they're overdue, or until another essential one is in their
  // place.
  claim if succeeds and item.is_essential { @ledger.holds_essential(result) }
  claim every id, entry in (old @ledger).waiting {
    if entry.item.is_essential and entry.item.deadline >= now {
      @ledger.holds_essential(if succeeds and item.replaces == id { @ledger.accepted } else { id })
    }
  }

  if not 0 <= item.team < @accounts.size { fail :unknown_team }
  if not 1 <= item.size <= @capacity.bytes { fail :bad_size }
  if item.deadline < now { fail :too_late }
  if item.replaces is some(earlier) and not @has_issued(earlier) { fail :unknown_item }
  if @ledger.named_by(item) is some(outdated) and outdated.item.team != item.team {
    fail :replaces_other_team
  }

  if @ledger.departed.size >= @capacity.items { fail :collect_first }

  @ledger.expire(now)
  if not @ledger.can_fit(item, @capacity.bytes, @capacity.items) { fail :full }

  lets_finish = @ledger.lets_finish(item, @capacity.bytes, @capacity.items)
  prove every named, entry in (old @ledger).waiting {
    if item.replaces == named and entry.item.deadline >= now {
      @ledger.waiting.get(named) == entry
        and lets_finish
          == (item.is_patient and entry.is_started() and (old self).can_make_room(item, now))
    }
  } by {
    ledger.unthinnable_items_stay(@ledger, now)
  }

  id = @ledger.accept(item, lets_finish)

  // An item that had room leaves nothing to thin.
  prove if (old self).has_room(item) {
    @ledger.waiting_bytes <= @capacity.bytes and @ledger.waiting.size <= @capacity.items
  }

  prove @ledger.thins_nothing_since(old @ledger)
  @ledger.thin_to(@capacity.bytes, @capacity.items)
  id
}

// Whether nothing but a lack of room could keep the item out.
spec fn Outbox.may_add(self, item: Item, now: Time) -> Bool {
  0 <= item.team < @accounts.size
    and 1 <= item.size <= @capacity.bytes
    and item.deadline >= now
    and @ledger.departed.size < @capacity.items
    and if item.replaces is some(id) {
      1 <= id <= @ledger.accepted
        and (not @ledger.waiting.has(id) or @ledger.waiting[id].item.team == item.team)
    } else {
      true
    }
}

// Whether the item would fit beside all that's waiting.
spec fn Outbox.has_room(self, item: Item) -> Bool {
  @ledger.waiting_bytes + item.size <= @capacity.bytes and @ledger.waiting.size < @capacity.items
}

// Whether the item would fit beside all that's waiting and is neither overdue nor thinnable.
spec fn Outbox.can_make_room(self, item: Item, now: Time) -> Bool {
  @ledger.staying(now, :bytes) + item.size <= @capacity.bytes
    and @ledger.staying(now, :items) < @capacity.items
}

fn Outbox.has_issued(self, id: Id) -> Bool { 1 <= id <= @ledger.accepted }

// Returns the next batch: the pieces to send, in order. Overdue items expire first, and each team
// gets its share of `budget`. Whatever isn't confirmed is offered again by a later call.
export fn Outbox.plan(edit self, budget: Int, now: Time) -> List<Piece> fails Problem {
  claim succeeds == (0 <= budget <= max_bytes)

  // **Within budget. Never sent again. No byte twice. Urgent first. Essential first. No budget is
  // wasted. Shared by allowance. Paid for once. Windows cost nobody a byte. Nobody gains by a loss.
  // Leaves for a reason.**
  claim if succeeds { @has_planned(old self, result, budget, now, []) }
  claim if fails { identical(self, old self) }

  @plan_ahead(budget, now, []).pieces
}

// Plans the next batch as `plan` does, given the windows that will come after it, in order of time.
// Routine items that can't finish by their deadlines are set back behind those that can, and are
// listed in order of id. Each team gets the same number of bytes as `plan` would give it.
export fn Outbox.plan_ahead(edit self, budget: Int, now: Time, windows: [Window]) -> Batch
    fails Problem {
  claim if not 0 <= budget <= max_bytes {
    fails :bad_budget
  } else if is_timetable(windows, now) {
    succeeds
  } else {
    fails :bad_windows
  }

  // **Within budget. Never sent again. No byte twice. Urgent first. Essential first. No budget is
  // wasted. Shared by allowance. Paid for once. Windows cost nobody a byte. Nobody gains by a loss.
  // Leaves for a reason.**
  claim if succeeds { @has_planned(old self, result.pieces, budget, now, windows) }
  claim if fails { identical(self, old self) }

  // **Set back goes last.**
  claim if succeeds {
    batch.puts_setbacks_last(result.pieces, result.set_back, @ledger)
  }

  claim if succeeds {
    batch.skips_nothing_in_time(result.pieces, result.set_back, @ledger)
  }

  // **Warned once,** and never of an item that's exempt.
  claim if succeeds { batch.are_in_id_order(result.set_back) }
  claim if succeeds {
    every setback in result.set_back {
      setback.is_allowed(@ledger, windows) and batch.sends_routine(result.pieces, setback.team)
    }
  }

  if not 0 <= budget <= max_bytes { fail :bad_budget }
  if not are_valid_windows(windows, now) { fail :bad_windows }
  @ledger.expire(now)
  shares.renew(edit @accounts, @usage, budget)
  (chosen, _) = batch.choose(@ledger, edit @accounts, budget, windows)
  @usage = Usage { budget, unconfirmed: chosen.pieces.sum(piece => piece.size) }
  @in_flight = InFlight.new(chosen.pieces)
  chosen
}

// The rules that `plan` and `plan_ahead` both keep. The C header only shows the comment above each
// claim, so those two list the rules' names.
spec fn Outbox.has_planned(
  self,
  earlier: Outbox,
  pieces: [Piece],
  budget: Size,
  now: Time,
  windows: [Window],
) -> Bool {
  size = pieces.sum(piece => piece.size)

  // **Within budget.**
  size <= budget
    // **Never sent again.**
    and (every piece in pieces {
      piece.is_owed(@ledger)
        and every byte in piece.offset..piece.offset + piece.size { @ledger.owes(piece.id, byte) }
    })
    // **No byte twice.**
    and batch.repeats_nothing(pieces)
    // **Urgent first.**
    and batch.puts_urgent_first(pieces, @ledger)
    // **Essential first.**
    and batch.puts_essential_first(pieces, @ledger)
    and batch.skips_nothing_essential(pieces, @ledger)
    // **No budget is wasted.**
    and batch.wastes_nothing(pieces, @ledger, budget)
    // **Shared by allowance.**
    and shares.is_renewed(@accounts, earlier.accounts, earlier.usage, budget)
    and batch.shares_fairly(pieces, @ledger, @accounts)
    // **Paid for once.** This batch is now the one in flight.
    and @in_flight.holds_just(pieces)
    and @usage == Usage { budget, unconfirmed: size }
    // **Windows cost nobody a byte,** as proved.stet shows from this.
    and earlier.grants(budget, now, windows).are_spent_on(pieces)
    // **Nobody gains by a loss.** If a full batch is never confirmed, each carry stays as it was.
    and (size < budget or every team in 0..@accounts.size {
      if earlier.carry(team) returns before and @carry(team) returns after { after == before }
    })
    // **Leaves for a reason.**
    and @ledger.has_expired_since(earlier.ledger, now)
}

// What the next batch would grant the teams. It's for the proof that windows cost nobody a byte.
pub spec fn Outbox.grants(self, budget: Size, now: Time, windows: [Window]) -> Grants {
  opaque
  var expired = copy @ledger, accounts = copy @accounts
  expired.expire(now)
  shares.renew(edit accounts, @usage, budget)
  (_, grants) = batch.choose(expired, edit accounts, budget, windows)
  grants
}

// Whether the two differ in nothing but which bytes are in flight.
pub spec fn Outbox.differs_only_in_flight(self, other: Outbox) -> Bool {
  identical(self, Outbox { ..other, in_flight: @in_flight })
}

spec fn is_timetable(windows: [Window], now: Time) -> Bool {
  (every window in windows { window.time >= now and window.bytes >= 0 })
    and (every i in 1..windows.size { windows[i - 1].time <= windows[i].time })
    and windows.sum(window => window.bytes) <= max_bytes
}

fn are_valid_windows(windows: [Window], now: Time) -> Bool {
  claim result == is_timetable(windows, now)

  var earliest = now, total = 0
  for window in windows {
    if window.time < earliest or not 0 <= window.bytes <= max_bytes - total { return false }
    earliest = window.time
    total += window.bytes
  }

  true
}

// Records that the shore has `size` bytes of an item, from `offset` on. Confirmations may come in
// any order, overlap or repeat, and needn't match the pieces of a batch. The team pays for bytes of
// the latest batch even if the item has left since.
export fn Outbox.confirm(edit self, id: Id, offset: Int, size: Int) -> Progress fails Problem {
  // **Never sent again.** These bytes are no longer owed, and all the others still are.
  claim if succeeds {
    every other: Int {
      every byte: Int {
        @ledger.owes(other, byte)
          == ((old @ledger).owes(other, byte)
            and not (other == id and offset <= byte < offset + size))
      }
    }
  }

  claim if (old @ledger).waiting.get(id) is some(entry) {
    succeeds == (0 <= offset < offset + size <= entry.item.size)
  } else {
    succeeds == (1 <= id <= @ledger.accepted and offset >= 0 and size >= 1)
  }

  claim if fails { identical(self, old self) }

  // An item leaves as soon as none of it is owed.
  claim if succeeds {
    match result {
      :partial => @ledger.bytes_owed(id) > 0
      :complete => (old @ledger).waiting.has(id)
      :already_gone => not (old @ledger).waiting.has(id) and identical(@ledger, old @ledger)
    }
  }

  // **Paid for once.** Only the item's team pays, and only for the bytes that are new. If the item
  // has left, those are the ones that were still in flight.
  claim if succeeds {
    if (old @ledger).waiting.get(id) is some(entry) {
      @has_charged(old self, entry.item.team, (old @ledger).bytes_owed(id) - @ledger.bytes_owed(id))
    } else if (old @in_flight).team_of(id) is some(team) {
      @has_charged(old self, team, (old @in_flight).bytes_of(id) - @in_flight.bytes_of(id))
    } else {
      identical(self, old self)
    }
  }

  claim if succeeds {
    every other: Int {
      @in_flight.team_of(other) == (old @in_flight).team_of(other) and every byte: Int {
        @in_flight.has(other, byte)
          == ((old @in_flight).has(other, byte)
            and not (other == id and offset <= byte < offset + size))
      }
    }
  }

  // **Leaves for a reason.**
  claim if succeeds {
    every other: Int {
      @ledger.fate_since(old @ledger, other)
        == if other == id and result == :complete { Fate.delivered } else { none }
    }
  }

  if not @has_issued(id) { fail :unknown_item }
  if offset < 0 or size < 1 { fail :bad_range }
  item = @ledger.waiting.get(id)?.item
  if item is some(waiting) and offset > waiting.size - size { fail :bad_range }

  // The ledger knows which bytes of a waiting item are new. Of one that has left, all that's known
  // is what was in flight.
  landed = @in_flight.confirm(id, offset, size)
  (team, new_bytes) = if item is some(waiting) {
    (waiting.team, @ledger.confirm(id, Span { start: offset, end: offset + size }))
  } else {
    (@in_flight.team_of(id) else return :already_gone, landed)
  }

  // A team pays for what arrives, so it can make up for a window that's cut short before its turn.
  @accounts[team].charge(new_bytes, edit @usage)
  if item is none { :already_gone } else if @ledger.waiting.has(id) { :partial } else { :complete }
}

// Whether this team and no other has paid for these bytes since then, and they don't count as lost.
spec fn Outbox.has_charged(self, earlier: Outbox, payer: Int, new_bytes: Int) -> Bool {
  @usage.budget == earlier.usage.budget
    and @usage.unconfirmed == max(earlier.usage.unconfirmed - new_bytes, 0)
    and every team, account in earlier.accounts {
      if team == payer {
        @accounts[team].has_paid(account, new_bytes)
      } else {
        @accounts[team] == account
      }
    }
}

// Expires each item whose deadline is before `now`.
export fn Outbox.expire(edit self, now: Time) {
  // **Leaves for a reason.**
  claim @ledger.has_expired_since(old @ledger, now)

  @ledger.expire(now)
}

// Returns the items that have left since the last call, oldest first, so that their files can be
// deleted. Each is returned once.
export fn Outbox.collect(edit self) -> List<Departure> {
  claim result == (old @ledger).departed.values() and @ledger.departed.is_empty()
  claim identical(@ledger.waiting, old @ledger.waiting) and @ledger.accepted == old @ledger.accepted
  claim @ledger.counts == old @ledger.counts

  // The daemon can look each one's team up in its own list.
  claim every departure in result { 0 <= departure.item.team < @accounts.size }

  @ledger.collect()
}

// Returns how many of an item's bytes the shore has yet to confirm, or none if it isn't waiting.
export fn Outbox.unconfirmed_bytes(self, id: Id) -> Int? {
  claim result == if @ledger.waiting.has(id) { @ledger.bytes_owed(id) } else { none }

  entry = try @ledger.waiting.get(id)
  entry.unconfirmed.byte_count()
}

// Returns the unused bytes that a team would carry into the next batch if nothing more were
// confirmed, or none for an unknown team.
export fn Outbox.carry(self, team: Int) -> Int? {
  claim if @accounts.get(team) is some(account) { result == account.carry(@usage) }

  @accounts.get(team).map(account => account.carry(@usage))
}

export fn Outbox.totals(self) -> Totals {
  claim result.accepted == @ledger.accepted and result.waiting == @ledger.waiting.size
  claim result.waiting_bytes == @ledger.waiting_bytes
  claim result.delivered == @ledger.counts.delivered and result.replaced == @ledger.counts.replaced
  claim result.expired == @ledger.counts.expired and result.thinned == @ledger.counts.thinned
  claim result.accepted
    == result.waiting + result.delivered + result.replaced + result.expired + result.thinned
  claim result.delivered >= 0
    and result.replaced >= 0
    and result.expired >= 0
    and result.thinned >= 0

  Totals {
    accepted: @ledger.accepted,
    waiting: @ledger.waiting.size,
    waiting_bytes: @ledger.waiting_bytes,
    delivered: @ledger.counts.delivered,
    replaced: @ledger.counts.replaced,
    expired: @ledger.counts.expired,
    thinned: @ledger.counts.thinned,
  }
}
