// The steps by which the rules of a batch follow from those of its urgent and its routine pieces.

part of batch

proof fn cut_skips_nothing(to_send: [Piece], pieces: [Piece], ledger: Ledger, is_urgent: Bool) {
  require holds_all(pieces, ledger, is_urgent), keeps_essential(to_send, pieces, ledger)
  require every kept in to_send { kept.is_urgent == is_urgent }
  claim skips_nothing_essential(to_send, ledger)
}

proof fn cut_sets_back(to_send: [Piece], line: Triaged, ledger: Ledger) {
  require holds_all(line.pieces, ledger, false)
  require keeps_in_time(to_send, line.pieces, line.set_back, ledger)
  require every piece in to_send { not piece.is_urgent }
  claim skips_nothing_in_time(to_send, line.set_back, ledger)
}

proof fn bytes_need_a_piece(pieces: [Piece]) {
  claim every team: Int {
    team_bytes(pieces, team) == 0 or pieces.any(piece => piece.team == team)
  }
}

proof fn join_keeps_order(urgent: [Piece], routine: [Piece], granted: TeamBytes, ledger: Ledger) {
  require spends(urgent, granted.urgent, ledger, true)
  require spends(routine, granted.routine, ledger, false)
  claim repeats_nothing(urgent + routine)
  claim puts_essential_first(urgent + routine, ledger)
  claim skips_nothing_essential(urgent + routine, ledger)
}

proof fn join_sets_back(urgent: [Piece], routine: [Piece], set_back: [Setback], ledger: Ledger) {
  require puts_setbacks_last(routine, set_back, ledger)
  require skips_nothing_in_time(routine, set_back, ledger)
  require every piece in routine { not piece.is_urgent }
  require every piece in urgent { piece.is_urgent and not is_set_back(piece.id, set_back) }
  claim puts_setbacks_last(urgent + routine, set_back, ledger)
  claim skips_nothing_in_time(urgent + routine, set_back, ledger)
}

proof fn join_comes_apart(urgent: [Piece], routine: [Piece]) {
  require every piece in urgent { piece.is_urgent }
  require every piece in routine { not piece.is_urgent }
  claim (urgent + routine).filter(piece => piece.is_urgent) == urgent
  claim (urgent + routine).filter(piece => not piece.is_urgent) == routine
}

proof fn join_is_fair(
  urgent: [Piece],
  routine: [Piece],
  granted: TeamBytes,
  waiting: TeamBytes,
  ledger: Ledger,
  accounts: [Account],
  budget: Int,
) {
  require ledger.has_teams_below(accounts.size), is_tally(waiting, ledger, accounts.size)
  require shares.is_granted(granted, budget, accounts, waiting)
  require spends(urgent, granted.urgent, ledger, true)
  require spends(routine, granted.routine, ledger, false)
  claim puts_urgent_first(urgent + routine, ledger)
  claim wastes_nothing(urgent + routine, ledger, budget)
  claim shares_fairly(urgent + routine, ledger, accounts)
  claim Grants { urgent, routine: granted.routine }.are_spent_on(urgent + routine)

  join_comes_apart(urgent, routine)
  prove routine.is_empty() or granted.urgent == waiting.urgent
  prove every id, entry in ledger.waiting {
    not entry.item.is_urgent
      or holds_item(urgent, id, entry)
      or is_fair_to(entry.item.team, urgent, accounts, [])
  }

  prove every id, entry in ledger.waiting {
    entry.item.is_urgent
      or holds_item(routine, id, entry)
      or is_fair_to(entry.item.team, routine, accounts, urgent)
  }
}
