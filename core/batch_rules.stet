// The terms for the claims about a batch's pieces.

part of batch

// Whether the piece is a true description of bytes that the shore hasn't confirmed.
pub spec fn Piece.is_owed(self, ledger: Ledger) -> Bool {
  ledger.waiting.get(@id) is some(entry)
    and @team == entry.item.team
    and @is_urgent == entry.item.is_urgent
    and @size >= 1
    and entry.unconfirmed.runs.any(run => run.start <= @offset and @offset + @size <= run.end)
}

// Whether no byte is in two of the pieces. Those of one item are in order.
pub spec fn repeats_nothing(pieces: [Piece]) -> Bool {
  every j in 0..pieces.size {
    every i in 0..j { pieces[i].can_precede(pieces[j]) }
  }
}

spec fn Piece.can_precede(self, later: Piece) -> Bool {
  @id != later.id or @offset + @size <= later.offset
}

// Whether the pieces hold every unconfirmed byte of the urgent items, or else of the routine ones.
pub spec fn holds_all(pieces: [Piece], ledger: Ledger, is_urgent: Bool) -> Bool {
  every id, entry in ledger.waiting {
    if entry.item.is_urgent == is_urgent { holds_item(pieces, id, entry) }
  }
}

spec fn holds_item(pieces: [Piece], id: Id, entry: Entry) -> Bool {
  every run in entry.unconfirmed.runs { pieces.has(piece_of(id, entry, run)) }
}

// Whether routine pieces come only after all of the urgent bytes.
pub spec fn puts_urgent_first(pieces: [Piece], ledger: Ledger) -> Bool {
  (every i in 1..pieces.size {
    if pieces[i].is_urgent { pieces[i - 1].is_urgent }
  }) and (pieces.all(piece => piece.is_urgent) or holds_all(pieces, ledger, true))
}

// Whether essential pieces come first among the urgent ones, and again among the routine ones.
pub spec fn puts_essential_first(pieces: [Piece], ledger: Ledger) -> Bool {
  every j in 0..pieces.size {
    every i in 0..j { not pieces[j].outranks(pieces[i], ledger) }
  }
}

// Whether a team's other items only have a piece if the pieces hold all of its essential items of
// the same urgency.
pub spec fn skips_nothing_essential(pieces: [Piece], ledger: Ledger) -> Bool {
  every piece in pieces {
    every id, entry in ledger.waiting {
      if entry.item.is_essential
          and not ledger.holds_essential(piece.id)
          and entry.item.team == piece.team
          and entry.item.is_urgent == piece.is_urgent {
        holds_item(pieces, id, entry)
      }
    }
  }
}

spec fn Piece.outranks(self, other: Piece, ledger: Ledger) -> Bool {
  @is_urgent == other.is_urgent
    and ledger.holds_essential(@id)
    and not ledger.holds_essential(other.id)
}

// Whether the pieces use the whole budget, or else leave nothing behind.
pub spec fn wastes_nothing(pieces: [Piece], ledger: Ledger, budget: Int) -> Bool {
  pieces.sum(piece => piece.size) == budget
    or (holds_all(pieces, ledger, true) and holds_all(pieces, ledger, false))
}

// Whether each team that has urgent bytes left behind has had its due of the urgent bytes, and the
// same for routine ones, once the urgent ones have been taken out of their teams' credit.
pub spec fn shares_fairly(pieces: [Piece], ledger: Ledger, accounts: [Account]) -> Bool {
  urgent = pieces.filter(piece => piece.is_urgent)
  routine = pieces.filter(piece => not piece.is_urgent)
  every id, entry in ledger.waiting {
    holds_item(pieces, id, entry)
      or if entry.item.is_urgent {
        is_fair_to(entry.item.team, urgent, accounts, [])
      } else {
        is_fair_to(entry.item.team, routine, accounts, urgent)
      }
  }
}

spec fn is_fair_to(team: Int, pieces: [Piece], accounts: [Account], ahead: [Piece]) -> Bool {
  0 <= team < accounts.size and every other in 0..accounts.size {
    accounts[team].portion(team_bytes(ahead, team), team_bytes(pieces, team))
      .is_fair_beside(accounts[other].portion(team_bytes(ahead, other), team_bytes(pieces, other)))
  }
}

spec fn team_bytes(pieces: [Piece], team: Int) -> Int {
  pieces.sum(piece => if piece.team == team { piece.size } else { 0 })
}

// How many urgent bytes a team has waiting, or else routine ones.
spec fn owed_by(team: Int, ledger: Ledger, is_urgent: Bool) -> Int {
  ledger.waiting.values().sum(entry => owed_of(entry, team, is_urgent))
}

spec fn owed_of(entry: Entry, team: Int, is_urgent: Bool) -> Int {
  if entry.item.team == team and entry.item.is_urgent == is_urgent {
    spans.bytes_in(entry.unconfirmed.runs)
  } else {
    0
  }
}

// The same, counting only these items.
spec fn owed_among(ids: [Id], team: Int, ledger: Ledger, is_urgent: Bool) -> Int {
  ids.sum(id => if ledger.waiting.get(id) is some(entry) {
    owed_of(entry, team, is_urgent)
  } else {
    0
  })
}

// Whether these are the bytes that each team has waiting.
spec fn is_tally(waiting: TeamBytes, ledger: Ledger, team_count: Int) -> Bool {
  waiting.urgent.size == waiting.routine.size == team_count and every team in 0..team_count {
    waiting.urgent[team] == owed_by(team, ledger, true)
      and waiting.routine[team] == owed_by(team, ledger, false)
  }
}

// Whether each team has enough bytes of this urgency waiting to use all that it's granted.
spec fn can_spend(granted: [Int], ledger: Ledger, is_urgent: Bool) -> Bool {
  every team in 0..granted.size { 0 <= granted[team] <= owed_by(team, ledger, is_urgent) }
}

// Whether the pieces are a right way to spend the teams' urgent bytes, or else their routine ones.
spec fn spends(pieces: [Piece], granted: [Int], ledger: Ledger, is_urgent: Bool) -> Bool {
  (every piece in pieces { piece.is_owed(ledger) and piece.is_urgent == is_urgent })
    and repeats_nothing(pieces)
    and puts_essential_first(pieces, ledger)
    and skips_nothing_essential(pieces, ledger)
    and pieces.sum(piece => piece.size) == granted.sum()
    and (every team: Int { team_bytes(pieces, team) == (granted.get(team) else 0) })
    and every id, entry in ledger.waiting {
      if entry.item.is_urgent == is_urgent
          and granted.get(entry.item.team) == owed_by(entry.item.team, ledger, is_urgent) {
        holds_item(pieces, id, entry)
      }
    }
}

// What's settled about a batch before the coming windows are looked at: its urgent pieces, and how
// many routine bytes each team has.
pub spec data Grants { urgent: List<Piece>, routine: List<Int> }

pub spec fn Grants.are_spent_on(self, pieces: [Piece]) -> Bool {
  pieces.filter(piece => piece.is_urgent) == @urgent
    and pieces.sum(piece => piece.size) == @urgent.sum(piece => piece.size) + @routine.sum()
    and every team: Int { routine_bytes(pieces, team) == (@routine.get(team) else 0) }
}

pub spec fn routine_bytes(pieces: [Piece], team: Int) -> Int {
  opaque
  team_bytes(pieces.filter(piece => not piece.is_urgent), team)
}
