// The terms for the claim that a patient item leaves another to finish if both can fit.

part of ledger

// How much room the items take that are neither overdue nor thinnable.
pub spec fn Ledger.staying(self, now: Time, shortage: Shortage) -> Int {
  @waiting.values().sum(entry => entry.staying(now, shortage))
}

spec fn Entry.staying(self, now: Time, shortage: Shortage) -> Int {
  if @item.deadline < now { 0 } else { shortage.room_for(@item.size) - @thinnable(shortage) }
}

// Once nothing is overdue, what stays is all that the thinner doesn't hold.
pub proof fn unthinnable_items_stay(ledger: Ledger, now: Time) {
  require ledger.has_thinner_index()
  require every _, entry in ledger.waiting { entry.item.deadline >= now }
  claim ledger.staying(now, :bytes) == ledger.waiting_bytes - ledger.thinner.bytes
  claim ledger.staying(now, :items) == ledger.waiting.size - ledger.thinner.count

  prove ledger.staying(now, :bytes) == ledger.waiting_bytes - ledger.thinnable_in_all(:bytes)
  prove ledger.staying(now, :items) == ledger.waiting.size - ledger.thinnable_in_all(:items)
}
