// Sets back the routine items that can't finish in time, so that those which can get the bytes.

part of batch

// A warning that an item is unlikely to arrive whole by its deadline.
pub data Setback {
  id: Id,
  team: Int,
  // How many bytes too many it has. It's at least 1, and can be more than the item's size.
  short_by: Int,
}

// Waiting pieces in their new order, and the items that were set back to get it.
data Triaged { pieces: List<Piece>, set_back: List<Setback> }

spec fn is_set_back(id: Id, set_back: [Setback]) -> Bool { set_back.any(each => each.id == id) }

// Whether this is a true description of a routine item that's due by the last window.
pub spec fn Setback.is_allowed(self, ledger: Ledger, windows: [Window]) -> Bool {
  ledger.waiting.get(@id) is some(entry)
    and @team == entry.item.team
    and @short_by >= 1
    and not entry.item.is_urgent
    and windows.last() is some(last)
    and entry.item.deadline <= last.time
}

pub spec fn sends_routine(pieces: [Piece], team: Int) -> Bool {
  pieces.any(piece => piece.team == team and not piece.is_urgent)
}

pub spec fn are_in_id_order(set_back: [Setback]) -> Bool {
  every j in 0..set_back.size {
    every i in 0..j { set_back[i].id < set_back[j].id }
  }
}

// Whether the items that are set back come last among the essential routine ones, and again among
// the other routine ones.
pub spec fn puts_setbacks_last(pieces: [Piece], set_back: [Setback], ledger: Ledger) -> Bool {
  every j in 0..pieces.size {
    every i in 0..j { not pieces[j].overtakes(pieces[i], set_back, ledger) }
  }
}

spec fn Piece.overtakes(self, other: Piece, set_back: [Setback], ledger: Ledger) -> Bool {
  @is_urgent == other.is_urgent
    and ledger.holds_essential(@id) == ledger.holds_essential(other.id)
    and not is_set_back(@id, set_back)
    and is_set_back(other.id, set_back)
}

// Whether an item that's set back only has a piece if the pieces hold all of its team's equally
// essential routine items that aren't.
pub spec fn skips_nothing_in_time(pieces: [Piece], set_back: [Setback], ledger: Ledger) -> Bool {
  every piece in pieces {
    every id, entry in ledger.waiting {
      if is_set_back(piece.id, set_back)
          and not is_set_back(id, set_back)
          and entry.item.team == piece.team
          and entry.item.is_essential == ledger.holds_essential(piece.id)
          and not entry.item.is_urgent {
        holds_item(pieces, id, entry)
      }
    }
  }
}

// Whether `to_send` has each of the pieces that overtakes one of the same team's in it.
spec fn keeps_in_time(
  to_send: [Piece],
  pieces: [Piece],
  set_back: [Setback],
  ledger: Ledger,
) -> Bool {
  every kept in to_send {
    every piece in pieces {
      if piece.team == kept.team and piece.overtakes(kept, set_back, ledger) { to_send.has(piece) }
    }
  }
}

// Whether no other item's piece comes between two of one item's.
spec fn keeps_items_together(pieces: [Piece]) -> Bool {
  every j in 1..pieces.size {
    every i in 0..j {
      pieces[i].id != pieces[j].id or pieces[j - 1].id == pieces[j].id
    }
  }
}

// Whether the two have the same pieces, in any order.
spec fn is_reordering(pieces: [Piece], line: [Piece]) -> Bool {
  (every piece in pieces { line.has(piece) })
    and (every piece in line { pieces.has(piece) })
    and every team: Int { team_bytes(pieces, team) == team_bytes(line, team) }
}

// Takes the routine backlog. Returns it with the items that are set back last among the essential
// ones, and again among the others.
fn set_back_late_items(take line: List<Piece>, ledger: Ledger, forecast: Forecast) -> Triaged {
  proved require every piece in line { piece.is_owed(ledger) and not piece.is_urgent }
  proved require repeats_nothing(line),
    keeps_items_together(line),
    puts_essential_first(line, ledger)
  claim is_reordering(result.pieces, line)
  claim repeats_nothing(result.pieces) and puts_essential_first(result.pieces, ledger)
  claim puts_setbacks_last(result.pieces, result.set_back, ledger)
  claim are_in_id_order(result.set_back)
  claim every setback in result.set_back {
    setback.is_allowed(ledger, forecast.windows) and forecast.has_bytes(setback.team)
  }

  if forecast.windows.is_empty() { return Triaged { pieces: line, set_back: [] } }

  // Every essential byte goes before the others, even if its item is set back.
  boundary = line.partition_point(piece => ledger.waiting[piece.id].item.is_essential)
  prove every piece in line[..boundary] { ledger.holds_essential(piece.id) }
  prove every piece in line[boundary..] { not ledger.holds_essential(piece.id) }
  var queued = List.filled(forecast.granted.size, 0)
  essential = triage(line[..boundary], ledger, forecast, edit queued)
  others = triage(line[boundary..], ledger, forecast, edit queued)

  spec (first, second) = (essential, others)
  var set_back = essential.set_back + others.set_back
  set_back.sort_by_int(setback => setback.id)
  prove every piece in first.pieces {
    is_set_back(piece.id, set_back) == is_set_back(piece.id, first.set_back)
  }

  prove every piece in second.pieces {
    is_set_back(piece.id, set_back) == is_set_back(piece.id, second.set_back)
  }

  Triaged { pieces: essential.pieces + others.pieces, set_back }
}

// Judges equally essential items in turn, and moves those that it sets back to the end. `queued`
// has how many bytes each team will send before any of them, and is left with how many it will have
// sent after them.
fn triage(line: [Piece], ledger: Ledger, forecast: Forecast, edit queued: [Int]) -> Triaged {
  proved require repeats_nothing(line), keeps_items_together(line)
  proved require every piece in line { piece.is_owed(ledger) and not piece.is_urgent }
  claim is_reordering(result.pieces, line) and repeats_nothing(result.pieces)
  claim puts_setbacks_last(result.pieces, result.set_back, ledger)
  claim are_distinct(result.set_back.map(setback => setback.id))
  claim every setback in result.set_back {
    setback.is_allowed(ledger, forecast.windows)
      and forecast.has_bytes(setback.team)
      and line.any(piece => piece.id == setback.id)
  }

  var late_reach = List.filled(queued.size, 0)
  var in_time = List<Piece>(), late = List<Piece>(), set_back = List<Setback>()
  in_time.reserve(line.size)

  // An item is judged at its first piece, and the rest of its pieces follow that one. These lookups
  // miss the cache, and in a loop of their own they can overlap.
  items: List<(Int, Time)?> = List.filled_by(line.size, at => {
    if at > 0 and line[at - 1].id == line[at].id { return none }
    entry = ledger.waiting[line[at].id]
    (entry.unconfirmed.byte_count(), entry.item.deadline)
  })

  for at, piece in line {
    invariant is_reordering(in_time + late, line[..at])
    invariant every done in late { is_set_back(done.id, set_back) }
    invariant every done in in_time { not is_set_back(done.id, set_back) }
    invariant every setback in set_back { line[..at].any(done => done.id == setback.id) }
    invariant if at > 0 and is_set_back(line[at - 1].id, set_back) {
      set_back.last()?.id == line[at - 1].id
    }

    if items[at] is some((bytes, deadline)) {
      need = queued[piece.team] + bytes
      if forecast.reach(piece.team, deadline) is some(reach) and need > reach {
        set_back.push(Setback { id: piece.id, team: piece.team, short_by: need - reach })
        late_reach[piece.team] = max(late_reach[piece.team], reach)
      } else {
        queued[piece.team] = need
      }
    }

    if set_back.last()?.id == piece.id { late.push(piece) } else { in_time.push(piece) }
  }

  // Items that are set back take what the rest leave of the link, but only until they expire.
  for team, reach in late_reach { queued[team] = max(queued[team], reach) }

  Triaged { pieces: in_time + late, set_back }
}
