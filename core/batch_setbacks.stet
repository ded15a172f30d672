// Sets back the routine items that can't finish in time, so that those which can get the bytes.

part of batch

// A warning that an item is unlikely to arrive whole by its deadline.
pub data Setback {
  id: Id,
  team: Int,
  // How many bytes too many it has. It's at least 1, and can be more than the item's size.
  short_by: Int,
}

spec fn is_set_back(id: Id, set_back: [Setback]) -> Bool { set_back.any(each => each.id == id) }

// Whether no other item's piece comes between two of one item's.
spec fn keeps_items_together(pieces: [Piece]) -> Bool {
  every j in 1..pieces.size {
    every i in 0..j {
      pieces[i].id != pieces[j].id or pieces[j - 1].id == pieces[j].id
    }
  }
}

// Whether the two have the same pieces, in any order.
spec fn is_reordering(pieces: [Piece], line: [Piece]) -> Bool {
  (every piece in pieces { line.has(piece) })
    and (every piece in line { pieces.has(piece) })
    and every team: Int { team_bytes(pieces, team) == team_bytes(line, team) }
}

// Takes the routine backlog. Returns it with the items that are set back last among the essential
// ones, and again among the others.
fn set_back_late_items(take line: List<Piece>, ledger: Ledger, forecast: Forecast) -> Batch {
  proved require every piece in line { piece.is_owed(ledger) and not piece.is_urgent }
  proved require repeats_nothing(line),
    keeps_items_together(line),
    puts_essential_first(line, ledger)
  claim is_reordering(result.pieces, line)
  claim repeats_nothing(result.pieces) and puts_essential_first(result.pieces, ledger)

  if forecast.windows.is_empty() { return Batch { pieces: line, set_back: [] } }

  // Every essential byte goes before the others, even if its item is set back.
  boundary = line.partition_point(piece => ledger.waiting[piece.id].item.is_essential)
  prove every piece in line[..boundary] { ledger.holds_essential(piece.id) }
  prove every piece in line[boundary..] { not ledger.holds_essential(piece.id) }
  essential = triage(line[..boundary], ledger, forecast, ahead: [])
  others = triage(line[boundary..], ledger, forecast, ahead: line[..boundary])

  var set_back = essential.set_back + others.set_back
  set_back.sort_by_int(setback => setback.id)
  Batch { pieces: essential.pieces + others.pieces, set_back }
}

// Judges equally essential items in turn, and moves those that it sets back to the end. The pieces
// that are `ahead` will be sent before any of them.
fn triage(line: [Piece], ledger: Ledger, forecast: Forecast, ahead: [Piece]) -> Batch {
  proved require repeats_nothing(line), keeps_items_together(line)
  claim is_reordering(result.pieces, line) and repeats_nothing(result.pieces)

  var queued = bytes_by_team(ahead, forecast.granted.size)
  var in_time = List<Piece>(), late = List<Piece>(), set_back = List<Setback>()
  in_time.reserve(line.size)

  // These lookups miss the cache, and in a loop of their own they can overlap.
  items = line.map(piece => {
    entry = ledger.waiting[piece.id]
    (entry.unconfirmed.byte_count(), entry.item.deadline)
  })

  for at, piece in line {
    invariant is_reordering(in_time + late, line[..at])
    invariant repeats_nothing(in_time) and repeats_nothing(late)
    invariant every done in late { is_set_back(done.id, set_back) }
    invariant every done in in_time { not is_set_back(done.id, set_back) }
    invariant every setback in set_back { line[..at].any(done => done.id == setback.id) }
    invariant if at > 0 and is_set_back(line[at - 1].id, set_back) {
      set_back.last()?.id == line[at - 1].id
    }

    // An item is judged at its first piece, and the rest of its pieces follow that one.
    if at == 0 or line[at - 1].id != piece.id {
      (bytes, deadline) = items[at]
      need = queued[piece.team] + bytes
      if forecast.reach(piece.team, deadline) is some(reach) and need > reach {
        set_back.push(Setback { id: piece.id, team: piece.team, short_by: need - reach })
      } else {
        queued[piece.team] = need
      }
    }

    if set_back.last()?.id == piece.id { late.push(piece) } else { in_time.push(piece) }
  }

  Batch { pieces: in_time + late, set_back }
}
