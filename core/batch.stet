// Chooses the pieces to send in one satellite window.

part batch_rules, batch_setbacks

import ./division { add_up }
import ./forecast { Forecast, Window }
import ./items { Id, Time }
import ./ledger { Entry, Ledger }
import ./shares { Account }
import ./spans { Span }

// A run of an item's bytes to send.
pub data Piece { id: Id, team: Int, is_urgent: Bool, offset: Int, size: Int }

// What to send, and what's unlikely to arrive in time.
pub data Batch { pieces: List<Piece>, set_back: List<Setback> }

// The grants are for the proof that windows cost nobody a byte, in proved.stet.
pub fn choose(
  ledger: Ledger,
  edit accounts: [Account],
  budget: Size,
  windows: [Window],
) -> (Batch, ProofOnly<Grants>) {
  spec chosen = result.0

  proved require shares.have_allowances(accounts), ledger.has_teams_below(accounts.size)
  claim chosen.pieces.sum(piece => piece.size) <= budget
  claim every piece in chosen.pieces { piece.is_owed(ledger) }
  claim repeats_nothing(chosen.pieces)
  claim puts_urgent_first(chosen.pieces, ledger)
  claim puts_essential_first(chosen.pieces, ledger)
  claim skips_nothing_essential(chosen.pieces, ledger)
  claim wastes_nothing(chosen.pieces, ledger, budget)
  claim shares_fairly(chosen.pieces, ledger, accounts)
  claim shares.have_same_credit(accounts, old accounts)
  claim puts_setbacks_last(chosen.pieces, chosen.set_back, ledger)
  claim skips_nothing_in_time(chosen.pieces, chosen.set_back, ledger)
  claim are_in_id_order(chosen.set_back)
  claim every setback in chosen.set_back {
    setback.is_allowed(ledger, windows) and sends_routine(chosen.pieces, setback.team)
  }

  claim result.1.are_spent_on(chosen.pieces)

  urgent = backlog(ledger, true)
  urgent_bytes = urgent.sum(piece => piece.size)
  waiting = ledger.unconfirmed_by_team(accounts.size)
  if urgent_bytes >= budget {
    sent = share_out(urgent, edit accounts, budget, ahead: [])
    shares.decide_who_keeps_pace(edit accounts, waiting, sent)
    to_send = cut(urgent, sent)
    proof cut_skips_nothing(to_send, urgent, ledger, true)
    spec grants = Grants { urgent: to_send, routine: [] }
    return (Batch { pieces: to_send, set_back: [] }, proof_only(grants))
  }

  // Urgent bytes come out of their team's share. The real charge is made when they're confirmed.
  all_routine = backlog(ledger, false)
  granted = share_out(all_routine, edit accounts, budget - urgent_bytes, ahead: urgent)
  shares.decide_who_keeps_pace(
    edit accounts,
    waiting,
    add_up(bytes_by_team(urgent, accounts.size), granted),
  )

  // The windows only decide what each team's bytes are spent on.
  line = set_back_late_items(all_routine, ledger, Forecast(windows, granted))
  routine = cut(line.pieces, granted)
  prove every piece in routine { not piece.is_urgent }
  proof cut_skips_nothing(routine, line.pieces, ledger, false)
  proof join_skips_nothing(urgent, routine, ledger)
  proof cut_sets_back(urgent, routine, line, ledger)
  prove every setback in line.set_back {
    setback.is_allowed(ledger, windows) and sends_routine(urgent + routine, setback.team)
  } by {
    prove team_bytes(routine, setback.team) != 0
    bytes_need_a_piece(routine, setback.team)
  }

  prove (urgent + routine).filter(piece => piece.is_urgent) == urgent
  prove (urgent + routine).filter(piece => not piece.is_urgent) == routine
  prove every id, entry in ledger.waiting {
    entry.item.is_urgent
      or holds_item(routine, id, entry)
      or is_fair_to(entry.item.team, routine, accounts, urgent)
  }

  prove every id, entry in ledger.waiting {
    holds_item(urgent + routine, id, entry)
      or (not entry.item.is_urgent and is_fair_to(entry.item.team, routine, accounts, urgent))
  }

  spec grants = Grants { urgent, routine: granted }
  (Batch { pieces: urgent + routine, set_back: line.set_back }, proof_only(grants))
}

// Returns all that's unconfirmed of the urgent items, or else the routine ones, in sending order.
fn backlog(ledger: Ledger, is_urgent: Bool) -> List<Piece> {
  claim every piece in result { piece.is_owed(ledger) and piece.is_urgent == is_urgent }
  claim holds_all(result, ledger, is_urgent)
  claim repeats_nothing(result)
  claim puts_essential_first(result, ledger)
  claim keeps_items_together(result)

  ids = in_line(ledger, is_urgent)
  var pieces = List<Piece>()
  for at, id in ids {
    invariant every done in ids[..at] { holds_item(pieces, done, ledger.waiting[done]) }
    invariant every piece in pieces { ids[..at].has(piece.id) }

    entry = ledger.waiting[id]
    pieces.append(pieces_of(id, entry))
  }

  pieces
}

// Returns the ids of the urgent items, or else the routine ones, in sending order: the essential
// ones first, and otherwise by place.
fn in_line(ledger: Ledger, is_urgent: Bool) -> List<Id> {
  claim every id in result {
    ledger.waiting.has(id) and ledger.waiting[id].item.is_urgent == is_urgent
  }

  claim every id, entry in ledger.waiting {
    if entry.item.is_urgent == is_urgent { result.has(id) }
  }

  claim are_distinct(result)
  claim every j in 0..result.size {
    every i in 0..j {
      ledger.holds_essential(result[i]) or not ledger.holds_essential(result[j])
    }
  }

  // Two sorts by place are quicker than one by a longer key.
  var essential = List<Id>(), others = List<Id>()
  for id, entry in ledger.waiting {
    invariant every done in essential { ledger.holds_essential(done) }
    invariant every done in others { not ledger.holds_essential(done) }
    invariant every done in essential + others {
      not _rest.has(done) and ledger.waiting.get(done)?.item.is_urgent == is_urgent
    }

    invariant are_distinct(essential) and are_distinct(others)

    if entry.item.is_urgent != is_urgent { continue }
    if entry.item.is_essential { essential.push(id) } else { others.push(id) }
  }

  essential.sort_by(id => ledger.waiting[id].place)
  others.sort_by(id => ledger.waiting[id].place)
  essential + others
}

spec fn are_distinct(ids: [Id]) -> Bool {
  every j in 0..ids.size {
    every i in 0..j { ids[i] != ids[j] }
  }
}

fn pieces_of(id: Id, entry: Entry) -> List<Piece> {
  claim holds_item(result, id, entry)
  claim repeats_nothing(result)
  claim every piece in result {
    entry.unconfirmed.runs.any(run => piece == piece_of(id, entry, run))
  }

  entry.unconfirmed.runs.map(run => piece_of(id, entry, run))
}

fn piece_of(id: Id, entry: Entry, run: Span) -> Piece {
  // `holds_item` relies on this, to mean the whole run.
  claim result.id == id and result.offset == run.start and result.offset + result.size == run.end

  Piece {
    id,
    team: entry.item.team,
    is_urgent: entry.item.is_urgent,
    offset: run.start,
    size: run.size(),
  }
}

// Returns how many bytes of the pieces each team may send. The pieces that are `ahead` are already
// in the batch, and have used some of their teams' credit.
fn share_out(pieces: [Piece], edit accounts: [Account], budget: Size, ahead: [Piece]) -> List<Int> {
  proved require shares.have_allowances(accounts)
  claim result.size == accounts.size and can_fill(pieces, result)
  claim result.sum() == min(budget, pieces.sum(piece => piece.size))
  claim result.sum() == budget
    or every team in 0..result.size { result[team] == team_bytes(pieces, team) }
  claim shares.have_same_credit(accounts, old accounts)
  claim every team in 0..result.size {
    result[team] == team_bytes(pieces, team) or every other in 0..result.size {
      accounts[team].portion(team_bytes(ahead, team), result[team])
        .is_fair_beside(accounts[other].portion(team_bytes(ahead, other), result[other]))
    }
  }

  demands = bytes_by_team(pieces, accounts.size)
  spent = bytes_by_team(ahead, accounts.size)
  shares.allot(budget, edit accounts, demands, spent)
}

// Whether each team has enough bytes among the pieces to use all that it's granted.
spec fn can_fill(pieces: [Piece], granted: [Int]) -> Bool {
  every team in 0..granted.size { 0 <= granted[team] <= team_bytes(pieces, team) }
}

// Keeps as much of each team's first pieces as that team is granted.
fn cut(pieces: [Piece], granted: [Int]) -> List<Piece> {
  proved require can_fill(pieces, granted), every piece in pieces { piece.size >= 1 }
  claim result.sum(piece => piece.size) == granted.sum()
  claim every team: Int { team_bytes(result, team) == (granted.get(team) else 0) }
  claim every piece in pieces {
    0 <= piece.team < granted.size
      and (granted[piece.team] < team_bytes(pieces, piece.team) or result.has(piece))
  }

  claim every kept in result { pieces.any(piece => kept.is_start_of(piece)) }
  claim if repeats_nothing(pieces) { repeats_nothing(result) }
  claim every ledger: Ledger {
    if puts_essential_first(pieces, ledger) {
      puts_essential_first(result, ledger) and keeps_essential(result, pieces, ledger)
    }
  }

  claim every ledger: Ledger {
    every set_back: List<Setback> {
      if puts_setbacks_last(pieces, set_back, ledger) {
        puts_setbacks_last(result, set_back, ledger)
          and keeps_in_time(result, pieces, set_back, ledger)
      }
    }
  }

  var grants = copy granted, to_send = List<Piece>()
  for at, piece in pieces {
    invariant to_send.sum(kept => kept.size) + grants.sum() == granted.sum()
    invariant every team in 0..grants.size {
      grants[team] == max(granted[team] - team_bytes(pieces[..at], team), 0)
    }

    invariant every team in 0..grants.size {
      team_bytes(to_send, team) + grants[team] == granted[team]
    }

    invariant every done in pieces[..at] {
      0 <= done.team < grants.size
        and (granted[done.team] < team_bytes(pieces, done.team) or to_send.has(done))
    }

    invariant if repeats_nothing(pieces) {
      repeats_nothing(to_send) and every kept in to_send {
        every later in at..pieces.size { kept.can_precede(pieces[later]) }
      }
    }

    invariant every ledger: Ledger {
      if puts_essential_first(pieces, ledger) {
        puts_essential_first(to_send, ledger)
          and keeps_essential(to_send, pieces, ledger)
          and every kept in to_send {
            every later in at..pieces.size { not pieces[later].outranks(kept, ledger) }
          }
      }
    }

    invariant every ledger: Ledger {
      every set_back: List<Setback> {
        if puts_setbacks_last(pieces, set_back, ledger) {
          puts_setbacks_last(to_send, set_back, ledger)
            and keeps_in_time(to_send, pieces, set_back, ledger)
            and every kept in to_send {
              every later in at..pieces.size { not pieces[later].overtakes(kept, set_back, ledger) }
            }
        }
      }
    }

    invariant every done in pieces[..at] { grants[done.team] == 0 or to_send.has(done) }

    size = min(piece.size, grants[piece.team])
    if size <= 0 { continue }
    to_send.push(Piece { ..piece, size })
    grants[piece.team] -= size
  }

  to_send
}

// Whether `to_send` has each of the pieces that outranks one of the same team's in it.
spec fn keeps_essential(to_send: [Piece], pieces: [Piece], ledger: Ledger) -> Bool {
  every kept in to_send {
    every piece in pieces {
      if piece.team == kept.team and piece.outranks(kept, ledger) { to_send.has(piece) }
    }
  }
}

fn bytes_by_team(pieces: [Piece], team_count: Size) -> List<Int> {
  claim result.size == team_count and result.sum() == pieces.sum(piece => piece.size)
  claim every team in 0..team_count { result[team] == team_bytes(pieces, team) }

  var bytes = List.filled(team_count, 0)
  for piece in pieces { bytes[piece.team] += piece.size }
  bytes
}

spec fn Piece.is_start_of(self, whole: Piece) -> Bool {
  1 <= @size <= whole.size and self == Piece { ..whole, size: @size }
}

proof fn cut_skips_nothing(to_send: [Piece], pieces: [Piece], ledger: Ledger, is_urgent: Bool) {
  require holds_all(pieces, ledger, is_urgent), keeps_essential(to_send, pieces, ledger)
  require every kept in to_send { kept.is_urgent == is_urgent }
  claim skips_nothing_essential(to_send, ledger)
}

proof fn join_skips_nothing(urgent: [Piece], routine: [Piece], ledger: Ledger) {
  require holds_all(urgent, ledger, true), skips_nothing_essential(routine, ledger)
  require every piece in urgent { piece.is_urgent }
  claim skips_nothing_essential(urgent + routine, ledger)
}
