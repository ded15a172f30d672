// Chooses the pieces to send in one batch.

part batch_lemmas, batch_rules, batch_setbacks

import ./forecast { Forecast, Window }
import ./items { Id, Time }
import ./ledger { Entry, Ledger }
import ./shares { Account, TeamBytes }
import ./spans { Span }

// A run of an item's bytes to send.
pub data Piece { id: Id, team: Int, is_urgent: Bool, offset: Int, size: Int }

// What to send, and what's unlikely to arrive in time.
pub data Batch { pieces: List<Piece>, set_back: List<Setback> }

// The grants are for the proof that windows cost nobody a byte, in proved.stet.
pub fn choose(
  ledger: Ledger,
  edit accounts: [Account],
  budget: Size,
  windows: [Window],
) -> (Batch, ProofOnly<Grants>) {
  spec chosen = result.0

  proved require shares.have_allowances(accounts), ledger.has_teams_below(accounts.size)
  claim chosen.pieces.sum(piece => piece.size) <= budget
  claim every piece in chosen.pieces { piece.is_owed(ledger) }
  claim repeats_nothing(chosen.pieces)
  claim puts_urgent_first(chosen.pieces, ledger)
  claim puts_essential_first(chosen.pieces, ledger)
  claim skips_nothing_essential(chosen.pieces, ledger)
  claim wastes_nothing(chosen.pieces, ledger, budget)
  claim shares_fairly(chosen.pieces, ledger, accounts)
  claim shares.have_same_credit(accounts, old accounts)
  claim puts_setbacks_last(chosen.pieces, chosen.set_back, ledger)
  claim skips_nothing_in_time(chosen.pieces, chosen.set_back, ledger)
  claim are_in_id_order(chosen.set_back)
  claim every setback in chosen.set_back {
    setback.is_allowed(ledger, windows) and sends_routine(chosen.pieces, setback.team)
  }

  claim result.1.are_spent_on(chosen.pieces)

  waiting = unconfirmed_by_team(ledger, accounts.size)
  granted = shares.grant(budget, edit accounts, waiting)
  urgent = spend_urgent(granted.urgent, ledger)
  (routine, set_back) = spend_routine(granted.routine, ledger, windows)

  proof join_keeps_order(urgent, routine, granted, ledger)
  proof join_sets_back(urgent, routine, set_back, ledger)
  proof join_is_fair(urgent, routine, granted, waiting, ledger, accounts, budget)
  spec grants = Grants { urgent, routine: granted.routine }
  (Batch { pieces: urgent + routine, set_back }, proof_only(grants))
}

fn unconfirmed_by_team(ledger: Ledger, team_count: Size) -> TeamBytes {
  claim is_tally(result, ledger, team_count)

  var urgent = List.filled(team_count, 0), routine = List.filled(team_count, 0)
  for _, entry in ledger.waiting {
    (team, bytes) = (entry.item.team, entry.unconfirmed.byte_count())
    if entry.item.is_urgent { urgent[team] += bytes } else { routine[team] += bytes }
  }

  TeamBytes { urgent, routine }
}

// Returns the pieces that the teams' urgent bytes are spent on.
fn spend_urgent(granted: [Int], ledger: Ledger) -> List<Piece> {
  proved require can_spend(granted, ledger, true)
  claim spends(result, granted, ledger, true)

  if granted.all(bytes => bytes == 0) { return [] }

  line = backlog(ledger, true)
  to_send = cut(line, granted)
  proof cut_skips_nothing(to_send, line, ledger, true)
  to_send
}

// Returns the pieces that the teams' routine bytes are spent on, and the items that are set back.
fn spend_routine(
  granted: [Int],
  ledger: Ledger,
  windows: [Window],
) -> (List<Piece>, List<Setback>) {
  spec pieces = result.0
  spec set_back = result.1

  proved require can_spend(granted, ledger, false)
  claim spends(pieces, granted, ledger, false)
  claim puts_setbacks_last(pieces, set_back, ledger)
  claim skips_nothing_in_time(pieces, set_back, ledger)
  claim are_in_id_order(set_back)
  claim every setback in set_back {
    setback.is_allowed(ledger, windows) and sends_routine(pieces, setback.team)
  }

  // Sorting the backlog is most of a batch's work, so it's skipped if none of it can go.
  if granted.all(bytes => bytes == 0) { return ([], []) }

  line = set_back_late_items(backlog(ledger, false), ledger, Forecast(windows, granted))
  to_send = cut(line.pieces, granted)
  proof cut_skips_nothing(to_send, line.pieces, ledger, false)
  proof cut_sets_back(to_send, line, ledger)
  proof bytes_need_a_piece(to_send)
  (to_send, line.set_back)
}

// Returns all that's unconfirmed of the urgent items, or else the routine ones, in sending order.
fn backlog(ledger: Ledger, is_urgent: Bool) -> List<Piece> {
  claim every piece in result { piece.is_owed(ledger) and piece.is_urgent == is_urgent }
  claim holds_all(result, ledger, is_urgent)
  claim repeats_nothing(result)
  claim puts_essential_first(result, ledger)
  claim keeps_items_together(result)
  claim every team: Int { team_bytes(result, team) == owed_by(team, ledger, is_urgent) }

  ids = in_line(ledger, is_urgent)
  var pieces = List<Piece>()
  pieces.reserve(ids.size)
  for at, id in ids {
    invariant every done in ids[..at] { holds_item(pieces, done, ledger.waiting[done]) }
    invariant every piece in pieces { ids[..at].has(piece.id) }
    invariant every team: Int {
      team_bytes(pieces, team) == owed_among(ids[..at], team, ledger, is_urgent)
    }

    entry = ledger.waiting[id]
    pieces.append(pieces_of(id, entry))
  }

  pieces
}

// Returns the ids of the urgent items, or else the routine ones, in sending order: the essential
// ones first, and otherwise by place.
fn in_line(ledger: Ledger, is_urgent: Bool) -> List<Id> {
  claim every id in result {
    ledger.waiting.has(id) and ledger.waiting[id].item.is_urgent == is_urgent
  }

  claim every id, entry in ledger.waiting {
    if entry.item.is_urgent == is_urgent { result.has(id) }
  }

  claim every team: Int {
    owed_among(result, team, ledger, is_urgent) == owed_by(team, ledger, is_urgent)
  }

  claim are_distinct(result)
  claim every j in 0..result.size {
    every i in 0..j {
      ledger.holds_essential(result[i]) or not ledger.holds_essential(result[j])
    }
  }

  // Two sorts by place are quicker than one by a longer key.
  var essential = List<Id>(), others = List<Id>()
  for id, entry in ledger.waiting {
    invariant every done in essential { ledger.holds_essential(done) }
    invariant every done in others { not ledger.holds_essential(done) }
    invariant every done in essential + others {
      not _rest.has(done) and ledger.waiting.get(done)?.item.is_urgent == is_urgent
    }

    invariant are_distinct(essential) and are_distinct(others)
    invariant every team: Int {
      owed_by(team, ledger, is_urgent)
        == owed_among(essential, team, ledger, is_urgent)
          + owed_among(others, team, ledger, is_urgent)
          + _rest.entry_list().sum(other => owed_of(other.value, team, is_urgent))
    }

    if entry.item.is_urgent != is_urgent { continue }
    if entry.item.is_essential { essential.push(id) } else { others.push(id) }
  }

  essential.sort_by(id => ledger.waiting[id].place)
  others.sort_by(id => ledger.waiting[id].place)
  essential + others
}

spec fn are_distinct(ids: [Id]) -> Bool {
  every j in 0..ids.size {
    every i in 0..j { ids[i] != ids[j] }
  }
}

fn pieces_of(id: Id, entry: Entry) -> List<Piece> {
  claim holds_item(result, id, entry)
  claim every team: Int {
    team_bytes(result, team) == owed_of(entry, team, entry.item.is_urgent)
  }

  claim repeats_nothing(result)
  claim every piece in result {
    entry.unconfirmed.runs.any(run => piece == piece_of(id, entry, run))
  }

  entry.unconfirmed.runs.map(run => piece_of(id, entry, run))
}

fn piece_of(id: Id, entry: Entry, run: Span) -> Piece {
  // `holds_item` relies on this, to mean the whole run.
  claim result.id == id and result.offset == run.start and result.offset + result.size == run.end

  Piece {
    id,
    team: entry.item.team,
    is_urgent: entry.item.is_urgent,
    offset: run.start,
    size: run.size(),
  }
}

// Whether each team has enough bytes among the pieces to use all that it's granted.
spec fn can_fill(pieces: [Piece], granted: [Int]) -> Bool {
  every team in 0..granted.size { 0 <= granted[team] <= team_bytes(pieces, team) }
}

// Keeps as much of each team's first pieces as that team is granted.
fn cut(pieces: [Piece], granted: [Int]) -> List<Piece> {
  proved require can_fill(pieces, granted), every piece in pieces { piece.size >= 1 }
  claim result.sum(piece => piece.size) == granted.sum()
  claim every team: Int { team_bytes(result, team) == (granted.get(team) else 0) }
  claim every piece in pieces {
    0 <= piece.team < granted.size
      and (granted[piece.team] < team_bytes(pieces, piece.team) or result.has(piece))
  }

  claim every kept in result { pieces.any(piece => kept.is_start_of(piece)) }
  claim if repeats_nothing(pieces) { repeats_nothing(result) }
  claim every ledger: Ledger {
    if puts_essential_first(pieces, ledger) {
      puts_essential_first(result, ledger) and keeps_essential(result, pieces, ledger)
    }
  }

  claim every ledger: Ledger {
    every set_back: List<Setback> {
      if puts_setbacks_last(pieces, set_back, ledger) {
        puts_setbacks_last(result, set_back, ledger)
          and keeps_in_time(result, pieces, set_back, ledger)
      }
    }
  }

  var grants = copy granted, to_send = List<Piece>()
  for at, piece in pieces {
    invariant to_send.sum(kept => kept.size) + grants.sum() == granted.sum()
    invariant every team in 0..grants.size {
      grants[team] == max(granted[team] - team_bytes(pieces[..at], team), 0)
    }

    invariant every team in 0..grants.size {
      team_bytes(to_send, team) + grants[team] == granted[team]
    }

    invariant every done in pieces[..at] {
      0 <= done.team < grants.size
        and (granted[done.team] < team_bytes(pieces, done.team) or to_send.has(done))
    }

    invariant if repeats_nothing(pieces) {
      repeats_nothing(to_send) and every kept in to_send {
        every later in at..pieces.size { kept.can_precede(pieces[later]) }
      }
    }

    invariant every ledger: Ledger {
      if puts_essential_first(pieces, ledger) {
        puts_essential_first(to_send, ledger)
          and keeps_essential(to_send, pieces, ledger)
          and every kept in to_send {
            every later in at..pieces.size { not pieces[later].outranks(kept, ledger) }
          }
      }
    }

    invariant every ledger: Ledger {
      every set_back: List<Setback> {
        if puts_setbacks_last(pieces, set_back, ledger) {
          puts_setbacks_last(to_send, set_back, ledger)
            and keeps_in_time(to_send, pieces, set_back, ledger)
            and every kept in to_send {
              every later in at..pieces.size { not pieces[later].overtakes(kept, set_back, ledger) }
            }
        }
      }
    }

    invariant every done in pieces[..at] { grants[done.team] == 0 or to_send.has(done) }

    size = min(piece.size, grants[piece.team])
    if size <= 0 { continue }
    to_send.push(Piece { ..piece, size })
    grants[piece.team] -= size
  }

  to_send
}

// Whether `to_send` has each of the pieces that outranks one of the same team's in it.
spec fn keeps_essential(to_send: [Piece], pieces: [Piece], ledger: Ledger) -> Bool {
  every kept in to_send {
    every piece in pieces {
      if piece.team == kept.team and piece.outranks(kept, ledger) { to_send.has(piece) }
    }
  }
}

spec fn Piece.is_start_of(self, whole: Piece) -> Bool {
  1 <= @size <= whole.size and self == Piece { ..whole, size: @size }
}
