// The record of every item that was accepted. Only this module can change it, so its claims hold
// whatever the rest of the library does.

import sorted { SortedSet }
import ./items { Departure, Fate, Id, Item, Time }
import ./spans { Span, Spans }

// Where an item stands in line: earliest deadline first, and then first come, first served.
pub type Place = (Time, Id)

// A waiting item.
pub data Entry { item: Item, unconfirmed: Spans, place: Place }

// Whether the shore has confirmed any of it.
pub fn Entry.is_started(self) -> Bool { @unconfirmed.byte_count() < @item.size }

// How many items have met each fate.
pub data Counts { delivered: Int = 0, replaced: Int = 0, expired: Int = 0 }

pub type Ledger {
  pub readonly waiting: Map<Id, Entry> = Map(),
  pub readonly waiting_bytes: Int = 0,
  // The items that have left, until the daemon collects them.
  pub readonly departed: Map<Id, Departure> = Map(),
  // How many items were ever accepted, which is also the latest id.
  pub readonly accepted: Size = 0,
  pub readonly counts: Counts = Counts {},
  // An index of the waiting items, with the next to expire first.
  deadlines: SortedSet<(Time, Id)> = SortedSet.new(),
}
  // **Accounted for.**
  claim @accepted == @waiting.size + @counts.delivered + @counts.replaced + @counts.expired
  claim @waiting_bytes == @waiting.values().sum(entry => entry.item.size)
  claim every id, entry in @waiting { 1 <= id <= @accepted and entry.item.size >= 1 }
  claim every id, departure in @departed {
    departure.id == id and 1 <= id <= @accepted and not @waiting.has(id)
  }
  claim every pub method except [collect] { @follows(old self) }

// Whether this byte of this item still has to be sent.
pub spec fn Ledger.owes(self, id: Id, byte: Int) -> Bool {
  @waiting.get(id) is some(entry) and entry.unconfirmed.has(byte)
}

// The item with this id, if it's waiting or its departure is yet to be collected.
pub spec fn Ledger.item_of(self, id: Id) -> Item? {
  if @waiting.get(id) is some(entry) { entry.item } else { @departed.get(id)?.item }
}

// What's true of any later state of a ledger, until its departures are collected.
pub spec fn Ledger.follows(self, earlier: Ledger) -> Bool {
  @accepted >= earlier.accepted
    // No item is lost or altered, and none that has left comes back or changes its fate.
    and (every id: Int {
      if id <= earlier.accepted { @item_of(id) == earlier.item_of(id) }
    })
    and (every id, departure in earlier.departed { @departed.get(id) == departure })
    // A byte that's no longer owed is never owed again.
    and every id: Int {
      every byte: Int {
        if id <= earlier.accepted and @owes(id, byte) { earlier.owes(id, byte) }
      }
    }
}

// Whether nothing was added, and the items that left are among the departures.
pub spec fn Ledger.has_shrunk_from(self, earlier: Ledger) -> Bool {
  @accepted == earlier.accepted
    and @waiting_bytes <= earlier.waiting_bytes
    and @waiting.size <= earlier.waiting.size
    and @waiting.size + @departed.size == earlier.waiting.size + earlier.departed.size
}

pub fn Ledger.new() -> Ledger { Ledger {} }

// The waiting item that this one would replace.
pub fn Ledger.replaced_by(self, item: Item) -> read Entry? { @waiting.get(try item.replaces) }

// Adds an item, and retires the one that it replaces, if that's still waiting.
pub fn Ledger.accept(edit self, item: Item) -> Id {
  require 1 <= item.size <= 1 << 56
  claim result == @accepted == old @accepted + 1
  claim @item_of(result) == item
  claim every byte: Int { @owes(result, byte) == (0 <= byte < item.size) }

  entry = new_entry(@accepted + 1, item, @replaced_by(item))
  if item.replaces is some(outdated) and @waiting.has(outdated) { @retire(outdated, :replaced) }

  @accepted += 1
  @waiting[@accepted] = entry
  @waiting_bytes += item.size
  _ = @deadlines.add((item.deadline, @accepted))
  @accepted
}

fn new_entry(id: Id, item: Item, outdated: read Entry?) -> Entry {
  var entry = Entry { item, unconfirmed: Spans.whole(item.size), place: (item.deadline, id) }

  // A report that's renewed often would never reach the front if each version began at the back.
  // Once it has had its turn it does go back, or one too large to finish would block its team.
  if outdated is some(earlier) and not earlier.is_started() and earlier.place < entry.place {
    entry.place = earlier.place
  }

  entry
}

// Records that the shore has these bytes of a waiting item, and returns how many of them are new.
pub fn Ledger.confirm(edit self, id: Id, span: Span) -> Int {
  require @waiting.has(id)
  claim every other: Int {
    every byte: Int {
      @owes(other, byte) == ((old self).owes(other, byte) and not (other == id and span.has(byte)))
    }
  }

  before = @waiting[id].unconfirmed
  after = before.without(span)
  new_bytes = before.byte_count() - after.byte_count()
  if after.is_empty() { @retire(id, :delivered) } else { @waiting[id].unconfirmed = after }
  new_bytes
}

// Retires each item whose deadline is before `now`.
pub fn Ledger.expire(edit self, now: Time) {
  claim @has_shrunk_from(old self)

  while @deadlines.first() is some((deadline, id)) and deadline < now { @retire(id, :expired) }
}

// The one way for an item to leave.
fn Ledger.retire(edit self, id: Id, fate: Fate) {
  entry = @waiting.swap_remove(id) else panic("only a waiting item can leave")
  @waiting_bytes -= entry.item.size
  _ = @deadlines.remove((entry.item.deadline, id))
  @departed[id] = Departure { id, item: entry.item, fate }
  match fate {
    :delivered => @counts.delivered += 1
    :replaced => @counts.replaced += 1
    :expired => @counts.expired += 1
  }
}

// Returns the departures since the last call, oldest first, and forgets them.
pub fn Ledger.collect(edit self) -> List<Departure> {
  claim result == (old @departed).values() and @departed.is_empty()
  claim identical(@waiting, old @waiting) and @accepted == old @accepted and @counts == old @counts

  departures = @departed.values()
  @departed.clear()
  departures
}
