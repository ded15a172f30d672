// Sets back the routine items that can't finish in time, so that those which can get the bytes.

part of batch

// A warning that an item is unlikely to arrive whole by its deadline.
pub data Setback {
  id: Id,
  team: Int,
  // How many bytes too many it has. It's at least 1, and can be more than the item's size.
  short_by: Int,
}

// Takes the routine backlog. Returns it with the items that are set back last among the essential
// ones, and again among the others.
fn set_back_late_items(take line: List<Piece>, ledger: Ledger, forecast: Forecast) -> Batch {
  if forecast.windows.is_empty() { return Batch { pieces: line, set_back: [] } }

  // Every essential byte goes before the others, even if its item is set back.
  boundary = line.partition_point(piece => ledger.waiting[piece.id].item.is_essential)
  essential = triage(line[..boundary], ledger, forecast, ahead: [])
  others = triage(line[boundary..], ledger, forecast, ahead: line[..boundary])

  var set_back = essential.set_back + others.set_back
  set_back.sort_by_int(setback => setback.id)
  Batch { pieces: essential.pieces + others.pieces, set_back }
}

// Judges equally essential items in turn, and moves those that it sets back to the end. The pieces
// that are `ahead` will be sent before any of them.
fn triage(line: [Piece], ledger: Ledger, forecast: Forecast, ahead: [Piece]) -> Batch {
  var queued = bytes_by_team(ahead, forecast.granted.size)
  var in_time = List<Piece>(), late = List<Piece>(), set_back = List<Setback>()
  in_time.reserve(line.size)

  // These lookups miss the cache, and in a loop of their own they can overlap.
  items = line.map(piece => {
    entry = ledger.waiting[piece.id]
    (entry.unconfirmed.byte_count(), entry.item.deadline)
  })

  for at, piece in line {
    // An item is judged at its first piece, and the rest of its pieces follow that one.
    if at == 0 or line[at - 1].id != piece.id {
      (bytes, deadline) = items[at]
      need = queued[piece.team] + bytes
      if forecast.reach(piece.team, deadline) is some(reach) and need > reach {
        set_back.push(Setback { id: piece.id, team: piece.team, short_by: need - reach })
      } else {
        queued[piece.team] = need
      }
    }

    if set_back.last()?.id == piece.id { late.push(piece) } else { in_time.push(piece) }
  }

  Batch { pieces: in_time + late, set_back }
}
