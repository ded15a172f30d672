// Claims that compare two calls. Nothing calls this code, and the C library doesn't have it.

import ./core/batch { routine_bytes }
import ./core/forecast { Window }
import ./core/items { Item, Time }
import ./outbox { Outbox }

// **Windows cost nobody a byte.** Both ways of planning give the same urgent pieces, give any team
// as many routine bytes, and leave the outbox in the same state, with the same departures. Only the
// record of which bytes are in flight differs, as the pieces do.
pub fn plan_both_ways(
  box: Outbox,
  budget: Int,
  now: Time,
  windows: [Window],
  team: Int,
) -> ProofOnly<Bool> {
  claim if succeeds { result }

  var plain = copy box, informed = copy box
  usual = plain.plan(budget, now)
  pieces = informed.plan_ahead(budget, now, windows).pieces

  spec has_same_urgent =
    pieces.filter(piece => piece.is_urgent) == usual.filter(piece => piece.is_urgent)
  spec has_same_routine = routine_bytes(pieces, team) == routine_bytes(usual, team)
  prove box.grants(budget, now, windows) == box.grants(budget, now, [])
  prove informed.differs_only_in_flight(plain)
  prove has_same_routine
  proof_only(informed.differs_only_in_flight(plain) and has_same_urgent and has_same_routine)
}

// **The mark gets no item refused.** An item is accepted with it just when it is without.
pub fn add_both_ways(box: Outbox, item: Item, now: Time) -> Bool {
  claim result

  var plain = copy box, patient = copy box
  usual = plain.add(Item { ..item, is_patient: false }, now) catch _ { 0 }
  marked = patient.add(Item { ..item, is_patient: true }, now) catch _ { 0 }
  marked == usual
}
