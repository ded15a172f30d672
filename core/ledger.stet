// The record of every item that was accepted. Only this module can change it, so its claims hold
// whatever the rest of the library does.

part ledger_patient, ledger_room

import bytes { Bytes }
import sorted { SortedMap }
import ./items { Departure, Fate, Id, Item, Time }
import ./spans { Span, Spans }
import ./thinning { Candidate, Shortage, Thinner }

// Where an item stands among those that are as urgent and as essential as it is: earliest deadline
// first, and then first come, first served.
pub type Place = (Time, Id)

// A waiting item.
pub data Entry { item: Item, unconfirmed: Spans, place: Place }

// Whether the shore has confirmed any of it.
pub fn Entry.is_started(self) -> Bool { not @unconfirmed.is_whole(@item.size) }

// Returns what the thinner needs to know of an item, or none if it mustn't be thinned. One that's
// started is spared, since the link has already been spent on it.
pub fn Entry.candidate(self, id: Id) -> Candidate? {
  reading = try @item.reading
  if @item.is_essential or @item.is_urgent or @is_started() { return none }
  Candidate {
    id,
    series: (@item.team, reading.series),
    taken_at: reading.taken_at,
    size: @item.size,
  }
}

// How many items have met each fate.
pub data Counts { delivered: Int = 0, replaced: Int = 0, expired: Int = 0, thinned: Int = 0 }

pub type Ledger {
  pub readonly waiting: Map<Id, Entry> = Map(),
  pub readonly waiting_bytes: Int = 0,
  // The items that have left, until the daemon collects them.
  pub readonly departed: Map<Id, Departure> = Map(),
  // How many items were ever accepted, which is also the latest id.
  pub readonly accepted: Size = 0,
  pub readonly counts: Counts = Counts {},
  // An index of the waiting items, with the next to expire first.
  deadlines: SortedMap<(Time, Id), ()> = SortedMap.new(),
  // An index of the waiting items that may be thinned.
  thinner: Thinner = Thinner.new([]),
}
  // **Accounted for.**
  claim @accepted
    == @waiting.size + @counts.delivered + @counts.replaced + @counts.expired + @counts.thinned
  claim @counts.delivered >= 0
    and @counts.replaced >= 0
    and @counts.expired >= 0
    and @counts.thinned >= 0
  claim @waiting_bytes == @waiting.values().sum(entry => entry.item.size)
  claim every id, entry in @waiting { 1 <= id <= @accepted and entry.item.size >= 1 }
  claim every id, departure in @departed {
    departure.id == id and 1 <= id <= @accepted and not @waiting.has(id)
  }
  // **Never thinned.**
  claim every _, departure in @departed {
    if departure.fate == :thinned { is_routine_reading(departure.item) }
  }
  claim every pub method except [collect] { @follows(old self) }
  claim every pub method except [collect] { @collected() == (old self).collected() }
  claim every pub method except [confirm] { @confirms_nothing_since(old self) }
  claim every pub method {
    if (old self).has_deadline_index() { @has_deadline_index() }
  }
  claim every pub method except [collect, thin_to] { @thins_nothing_since(old self) }
  claim every pub method except [build_indexes] { @allowances() == (old self).allowances() }
  claim every pub method except [build_indexes] {
    if (old self).has_thinner_index() { @has_thinner_index() }
  }

// The indexes aren't saved, so call `build_indexes` on a Ledger that was read.
pub Ledger is Bytes {
  skip deadlines
  skip thinner
}

// Whether `deadlines` lists exactly the waiting items. It doesn't in a Ledger that was just read.
pub spec fn Ledger.has_deadline_index(self) -> Bool {
  @deadlines.is_valid()
    and (every id, entry in @waiting { @deadlines.has((entry.item.deadline, id)) })
    and every listed in @deadlines.entries() {
      @waiting.get(listed.key.1) is some(entry) and entry.item.deadline == listed.key.0
    }
}

// Whether the two differ in nothing but their indexes. Their departures are in the same order.
pub spec fn Ledger.has_same_record(self, other: Ledger) -> Bool {
  identical(self, Ledger { ..other, deadlines: @deadlines, thinner: @thinner })
}

pub spec fn Ledger.has_teams_below(self, team_count: Int) -> Bool {
  (every _, entry in @waiting { 0 <= entry.item.team < team_count })
    and every _, departure in @departed { 0 <= departure.item.team < team_count }
}

pub spec fn is_routine_reading(item: Item) -> Bool {
  item.reading is not none and not item.is_essential and not item.is_urgent
}

// Whether this byte of this item still has to be sent.
pub spec fn Ledger.owes(self, id: Id, byte: Int) -> Bool {
  @waiting.get(id) is some(entry) and entry.unconfirmed.has(byte)
}

// How many of this item's bytes still have to be sent.
pub spec fn Ledger.bytes_owed(self, id: Id) -> Int {
  if @waiting.get(id) is some(entry) { spans.bytes_in(entry.unconfirmed.runs) } else { 0 }
}

// The item with this id, if it's waiting or its departure is yet to be collected.
pub spec fn Ledger.item_of(self, id: Id) -> Item? {
  if @waiting.get(id) is some(entry) { entry.item } else { @departed.get(id)?.item }
}

// The counts, less the departures that are yet to be collected. While this stays the same, each new
// departure is counted under its own fate.
pub spec fn Ledger.collected(self) -> (Int, Int, Int, Int) {
  (
    @counts.delivered - @uncollected(:delivered),
    @counts.replaced - @uncollected(:replaced),
    @counts.expired - @uncollected(:expired),
    @counts.thinned - @uncollected(:thinned),
  )
}

spec fn Ledger.uncollected(self, fate: Fate) -> Int {
  @departed.values().count(departure => departure.fate == fate)
}

// What's true of any later state of a ledger, until its departures are collected.
pub spec fn Ledger.follows(self, earlier: Ledger) -> Bool {
  @accepted >= earlier.accepted
    // No item is lost or altered, and none that has left comes back or changes its fate.
    and (every id: Int {
      if id <= earlier.accepted { @item_of(id) == earlier.item_of(id) }
    })
    and (every id, departure in earlier.departed { @departed.get(id) == departure })
    // A byte that's no longer owed is never owed again.
    and every id: Int {
      every byte: Int {
        if id <= earlier.accepted and @owes(id, byte) { earlier.owes(id, byte) }
      }
    }
}

// Whether no item has been marked as delivered since then, and no byte as confirmed.
pub spec fn Ledger.confirms_nothing_since(self, earlier: Ledger) -> Bool {
  @counts.delivered == earlier.counts.delivered
    and (every id, departure in @departed {
      departure.fate != :delivered or earlier.departed.has(id)
    })
    and every id, entry in @waiting {
      if id <= earlier.accepted {
        earlier.waiting.get(id) == entry
      } else {
        every byte: Int { entry.unconfirmed.has(byte) == (0 <= byte < entry.item.size) }
      }
    }
}

// The fate of this item, if it has left since then.
pub spec fn Ledger.fate_since(self, earlier: Ledger, id: Id) -> Fate? {
  if earlier.departed.has(id) { none } else { @departed.get(id)?.fate }
}

// Whether this item is waiting, and is essential.
pub spec fn Ledger.holds_essential(self, id: Id) -> Bool {
  @waiting.get(id) is some(entry) and entry.item.is_essential
}

// Whether this item is waiting, and its deadline is before `now`.
pub spec fn Ledger.is_overdue(self, id: Id, now: Time) -> Bool {
  @waiting.get(id) is some(entry) and entry.item.deadline < now
}

// Whether each item that was overdue then has expired, and no other item has left.
pub spec fn Ledger.has_expired_since(self, earlier: Ledger, now: Time) -> Bool {
  every id: Int {
    @fate_since(earlier, id) == if earlier.is_overdue(id, now) { Fate.expired } else { none }
  }
}

// Whether nothing was added, and the items that left are among the departures.
pub spec fn Ledger.has_shrunk_from(self, earlier: Ledger) -> Bool {
  @accepted == earlier.accepted
    and @waiting_bytes <= earlier.waiting_bytes
    and @waiting.size <= earlier.waiting.size
    and @waiting.size + @departed.size == earlier.waiting.size + earlier.departed.size
}

// Takes each team's allowance, in order, as `build_indexes` does.
pub fn Ledger.new(allowances: [Int]) -> Ledger {
  claim result.has_deadline_index() and result.has_thinner_index()
  claim result.allowances() == allowances

  Ledger { thinner: Thinner.new(allowances) }
}

pub fn Ledger.build_indexes(edit self, allowances: [Int]) {
  claim @has_same_record(old self)
  claim @has_deadline_index() and @allowances() == allowances
  claim @has_thinner_index()

  var deadlines = SortedMap<(Time, Id), ()>.new(), thinner = Thinner.new(allowances)
  for id, entry in @waiting {
    invariant deadlines.is_valid()
    invariant every done, other in @waiting {
      _rest.has(done) or deadlines.has((other.item.deadline, done))
    }

    invariant every listed in deadlines.entries() {
      @waiting.get(listed.key.1) is some(other) and other.item.deadline == listed.key.0
    }

    invariant thinner.allowances() == allowances
    invariant every shortage: Shortage {
      @thinnable_in_all(shortage)
          == thinner.total(shortage)
            + _rest.entry_list().sum(other => other.value.thinnable(shortage))
        and every team: Int {
          @thinnable(team, shortage)
            == thinner.taken(team, shortage)
              + _rest.entry_list().sum(other => other.value.thinnable_for(team, shortage))
        }
    }

    _ = deadlines.put((entry.item.deadline, id), ())
    if entry.candidate(id) is some(candidate) { thinner.add(candidate) }
  }

  @deadlines = deadlines
  @thinner = thinner
}

// The waiting item that this one names in `replaces`, which it will replace or leave to finish.
pub fn Ledger.named_by(self, item: Item) -> read Entry? { @waiting.get(try item.replaces) }

// Whether the item would fit if it took the place of any that it replaces, and every reading that
// can be thinned was.
pub fn Ledger.can_fit(self, item: Item, capacity_bytes: Int, capacity_items: Int) -> Bool {
  var bytes = @waiting_bytes - @thinner.bytes + item.size
  var count = @waiting.size - @thinner.count + 1
  if item.replaces is some(id)
      and @waiting.get(id) is some(outdated)
      and outdated.candidate(id) is none {
    bytes -= outdated.item.size
    count -= 1
  }

  bytes <= capacity_bytes and count <= capacity_items
}

// Whether the item that this one names should be left to finish. If only one of the two can fit,
// it's the newer.
pub fn Ledger.lets_finish(self, item: Item, capacity_bytes: Int, capacity_items: Int) -> Bool {
  item.is_patient
    and @named_by(item) is some(outdated)
    and outdated.is_started()
    and @can_fit(Item { ..item, replaces: none }, capacity_bytes, capacity_items)
}

// Adds an item, and retires the one that it names, if that's still waiting and isn't to finish.
pub fn Ledger.accept(edit self, item: Item, lets_finish: Bool) -> Id {
  require 1 <= item.size <= items.max_bytes
  claim result == @accepted == old @accepted + 1
  claim @waiting.has(result)
  claim @waiting_bytes <= old @waiting_bytes + item.size and @waiting.size <= old @waiting.size + 1
  claim @item_of(result)
    == if (old self).named_by(item) is some(outdated) and outdated.item.is_essential {
      Item { ..item, is_patient: false, is_essential: true }
    } else {
      Item { ..item, is_patient: false }
    }

  claim every byte: Int { @owes(result, byte) == (0 <= byte < item.size) }
  claim every id: Int {
    @fate_since(old self, id)
      == if item.replaces == id and (old @waiting).has(id) and not lets_finish {
        Fate.replaced
      } else {
        none
      }
  }

  entry = new_entry(@accepted + 1, item, @named_by(item))
  if item.replaces is some(outdated) and @waiting.has(outdated) and not lets_finish {
    @retire(outdated, :replaced)
  }

  prove if (old self).has_deadline_index() { @has_deadline_index() }
  prove not @waiting.has(@accepted + 1) and entry.item.deadline == item.deadline
  spec before = self
  @accepted += 1
  if entry.candidate(@accepted) is some(candidate) { @thinner.add(candidate) }
  @waiting[@accepted] = entry
  @waiting_bytes += item.size
  _ = @deadlines.put((item.deadline, @accepted), ())
  proof index_keeps_step(self, before, @accepted, @waiting[@accepted])
  @accepted
}

fn new_entry(id: Id, item: Item, outdated: read Entry?) -> Entry {
  var entry = Entry { item, unconfirmed: Spans.whole(item.size), place: (item.deadline, id) }

  // The mark only speaks for the add.
  entry.item.is_patient = false

  // Otherwise essential data could be lost by replacing it and then thinning the replacement.
  if outdated is some(earlier) and earlier.item.is_essential { entry.item.is_essential = true }

  // A report that's renewed often would never reach the front if each version began at the back.
  // Once it has had its turn it does go back, or one too large to finish would block its team.
  if outdated is some(earlier) and not earlier.is_started() and earlier.place < entry.place {
    entry.place = earlier.place
  }

  entry
}

// Records that the shore has these bytes of a waiting item, and returns how many of them are new.
pub fn Ledger.confirm(edit self, id: Id, span: Span) -> Int {
  require @waiting.has(id), span.end <= @waiting[id].item.size
  claim every other: Int {
    every byte: Int {
      @owes(other, byte) == ((old self).owes(other, byte) and not (other == id and span.has(byte)))
    }
  }

  claim every other: Int {
    @fate_since(old self, other)
      == if other == id and not @waiting.has(id) { Fate.delivered } else { none }
  }

  claim result == (old self).bytes_owed(id) - @bytes_owed(id)
  claim @waiting.has(id) == (@bytes_owed(id) > 0)

  // From now on it's started, so it can't be thinned.
  if @waiting[id].candidate(id) is some(candidate) { @thinner.remove(candidate) }

  new_bytes = @waiting[id].unconfirmed.remove(span)
  prove not @waiting[id].unconfirmed.has(span.start)
  prove @waiting[id].is_started()
  proof index_keeps_step(old self, self, id, (old @waiting)[id])
  if @waiting[id].unconfirmed.is_empty() { @retire(id, :delivered) }
  new_bytes
}

// Retires each item whose deadline is before `now`.
pub fn Ledger.expire(edit self, now: Time) {
  proved require @has_deadline_index()
  claim @has_shrunk_from(old self)
  claim @has_expired_since(old self, now)
  claim every shortage: Shortage { @staying(now, shortage) == (old self).staying(now, shortage) }

  while @deadlines.first()?.key is some((deadline, id)) and deadline < now {
    invariant @has_deadline_index()
    invariant every shortage: Shortage {
      @staying(now, shortage) == (old self).staying(now, shortage)
    }

    invariant @follows(old self) and @has_shrunk_from(old self)
    invariant @confirms_nothing_since(old self) and @thins_nothing_since(old self)
    invariant every other: Int {
      @fate_since(old self, other) is none
        or (@fate_since(old self, other) == Fate.expired and (old self).is_overdue(other, now))
    }

    prove (old self).is_overdue(id, now)
    @retire(id, :expired)
  }
}

// Drops readings until what's waiting is within these limits, which `can_fit` has to have allowed.
pub fn Ledger.thin_to(edit self, capacity_bytes: Int, capacity_items: Int) {
  proved require @has_thinner_index()
  claim @waiting_bytes <= capacity_bytes and @waiting.size <= capacity_items
  claim @has_shrunk_from(old self)
  claim if old (@waiting_bytes <= capacity_bytes and @waiting.size <= capacity_items) {
    identical(self, old self)
  }

  claim every id: Int {
    @fate_since(old self, id) is none or @fate_since(old self, id) == Fate.thinned
  }

  claim every id, entry in old @waiting {
    @waiting.has(id)
      or @waiting_bytes + entry.item.size > capacity_bytes
      or @waiting.size == capacity_items
  }

  claim every id, entry in old @waiting {
    if entry.is_started() { @waiting.has(id) }
  }

  claim @has_thinned_fairly(old self, capacity_bytes, capacity_items)

  if @waiting_bytes <= capacity_bytes and @waiting.size <= capacity_items { return }

  dropped = @thinner.shed(@waiting_bytes - capacity_bytes, @waiting.size - capacity_items)
  spec thinner = @thinner
  for at, candidate in dropped {
    invariant @waiting_bytes == old @waiting_bytes - dropped[..at].sum(other => other.size)
    invariant @waiting.size == old @waiting.size - at
    invariant every other, entry in old @waiting {
      @waiting.get(other) == entry
        or (not @waiting.has(other) and dropped[..at].any(done => done.size == entry.item.size))
    }

    invariant @allowances() == (old self).allowances()
    invariant @has_thinner_index_without(dropped[at..]) and identical(@thinner, thinner)
    invariant every team: Int {
      every shortage: Shortage {
        @thinned(team, shortage)
          == (old self).thinned(team, shortage)
            + dropped[..at].sum(each => each.room(team, shortage))
      }
    }

    // The index only proposes, so a fault in it can't cost an essential item.
    id = candidate.id
    if @waiting[id].candidate(id) != candidate { panic("the thinner holds only candidates") }
    prove @waiting[id].item.size == candidate.size and @waiting[id].item.team == candidate.series.0
    @retire(id, :thinned)
  }
}

// The one way for an item to leave.
fn Ledger.retire(edit self, id: Id, fate: Fate) {
  proved require fate != :thinned
    or (@waiting.get(id) is some(entry) and is_routine_reading(entry.item))
  claim (old @waiting).get(id) is some(entry)
    and @departed.get(id) == Departure { id, item: entry.item, fate }
    and not @waiting.has(id)
  claim every other: Int {
    other == id
      or (@waiting.get(other) == (old @waiting).get(other)
        and @departed.get(other) == (old @departed).get(other))
  }

  claim if (old self).has_deadline_index() { @has_deadline_index() }
  claim @collected() == (old self).collected()
  claim @allowances() == (old self).allowances()
  claim @has_shrunk_from(old self) and @waiting.size == old @waiting.size - 1
  claim @waiting_bytes == old @waiting_bytes - (old @waiting)[id].item.size
  claim if fate != :thinned and (old self).has_thinner_index() { @has_thinner_index() }
  claim if fate == :thinned {
    identical(@thinner, old @thinner)
  } else {
    @thins_nothing_since(old self)
  }

  claim (old self).exceeds(self, (old @waiting)[id])
  claim every now: Int {
    every shortage: Shortage {
      @staying(now, shortage)
        == (old self).staying(now, shortage) - (old @waiting)[id].staying(now, shortage)
    }
  }

  entry = @waiting.swap_remove(id) else panic("only a waiting item can leave")
  @waiting_bytes -= entry.item.size
  _ = @deadlines.remove((entry.item.deadline, id))

  // The thinner has already let go of what it shed.
  if fate != :thinned and entry.candidate(id) is some(candidate) { @thinner.remove(candidate) }

  @departed[id] = Departure { id, item: entry.item, fate }
  match fate {
    :delivered => @counts.delivered += 1
    :replaced => @counts.replaced += 1
    :expired => @counts.expired += 1
    :thinned => @counts.thinned += 1
  }

  prove if fate != :thinned and (old self).has_thinner_index() { @has_thinner_index() } by {
    index_keeps_step(old self, self, id, entry)
  }
}

// Returns the departures since the last call, oldest first, and forgets them.
pub fn Ledger.collect(edit self) -> List<Departure> {
  claim result == (old @departed).values() and @departed.is_empty()
  claim identical(@waiting, old @waiting) and @accepted == old @accepted and @counts == old @counts

  departures = @departed.values()
  @departed.clear()
  departures
}
