// The terms for the ledger's claims that thinning is fair among teams.

part of ledger

// Whether each team that has lost readings since then was over its part of the room, in bytes or
// in number.
pub spec fn Ledger.has_thinned_fairly(
  self,
  earlier: Ledger,
  capacity_bytes: Int,
  capacity_items: Int,
) -> Bool {
  every team: Int {
    @thinned(team, :items) == earlier.thinned(team, :items)
      or @was_over_part(earlier, team, :bytes, capacity_bytes - @waiting_bytes)
      or @was_over_part(earlier, team, :items, capacity_items - @waiting.size)
  }
}

// Whether a team's thinnable readings, with those that it has lost since then, are over its
// allowance's part of the room that unthinnable items leave. `free` is the room that nothing takes.
spec fn Ledger.was_over_part(
  self,
  earlier: Ledger,
  team: Int,
  shortage: Shortage,
  free: Int,
) -> Bool {
  lost = @thinned(team, shortage) - earlier.thinned(team, shortage)
  room = free + @thinnable_in_all(shortage)
  thinning.is_over_part(@thinnable(team, shortage) + lost, room, team, @allowances())
}

pub spec fn Ledger.thins_nothing_since(self, earlier: Ledger) -> Bool {
  every team: Int {
    every shortage: Shortage { @thinned(team, shortage) == earlier.thinned(team, shortage) }
  }
}

// How much room a team's thinned readings took, of those that are yet to be collected.
spec fn Ledger.thinned(self, team: Int, shortage: Shortage) -> Int {
  @departed.values().sum(gone => {
    if gone.fate == :thinned and gone.item.team == team {
      shortage.room_for(gone.item.size)
    } else {
      0
    }
  })
}

// How much room a team's thinnable readings take.
spec fn Ledger.thinnable(self, team: Int, shortage: Shortage) -> Int {
  @waiting.values().sum(entry => entry.thinnable_for(team, shortage))
}

spec fn Ledger.thinnable_in_all(self, shortage: Shortage) -> Int {
  @waiting.values().sum(entry => entry.thinnable(shortage))
}

// How much room the item takes if it can be thinned, and otherwise 0.
spec fn Entry.thinnable(self, shortage: Shortage) -> Int {
  if is_routine_reading(@item) and not @is_started() { shortage.room_for(@item.size) } else { 0 }
}

spec fn Entry.thinnable_for(self, team: Int, shortage: Shortage) -> Int {
  if @item.team == team { @thinnable(shortage) } else { 0 }
}

// Whether as much can be thinned here as in the other ledger and this entry together.
spec fn Ledger.exceeds(self, other: Ledger, entry: Entry) -> Bool {
  every shortage: Shortage {
    @thinnable_in_all(shortage) == other.thinnable_in_all(shortage) + entry.thinnable(shortage)
      and every team: Int {
        @thinnable(team, shortage)
          == other.thinnable(team, shortage) + entry.thinnable_for(team, shortage)
      }
  }
}

pub spec fn Ledger.allowances(self) -> [Int] { @thinner.allowances() }

// Whether `thinner` counts exactly the room that thinnable readings take. It doesn't in a Ledger
// that was just read.
pub spec fn Ledger.has_thinner_index(self) -> Bool { @has_thinner_index_without([]) }

// The same, while these readings have been shed and are still to be retired.
spec fn Ledger.has_thinner_index_without(self, shed: [Candidate]) -> Bool {
  every shortage: Shortage {
    @thinnable_in_all(shortage)
        == @thinner.total(shortage) + shed.sum(each => shortage.room_for(each.size))
      and every team: Int {
        @thinnable(team, shortage)
          == @thinner.taken(team, shortage) + shed.sum(each => each.room(team, shortage))
      }
  }
}

// The index stays right if an entry comes or goes together with its candidate.
proof fn index_keeps_step(larger: Ledger, smaller: Ledger, id: Id, entry: Entry) {
  require larger.exceeds(smaller, entry)
  require if entry.candidate(id) is some(candidate) {
    larger.thinner.exceeds(smaller.thinner, [candidate])
  } else {
    identical(larger.thinner, smaller.thinner)
  }

  claim larger.has_thinner_index() == smaller.has_thinner_index()
}
