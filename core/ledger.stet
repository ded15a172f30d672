// The record of every item that was accepted. Only this module can change it, so its claims hold
// whatever the rest of the library does.

import ./items { Id, Item }

// A waiting item.
pub data Entry { item: Item }

pub type Ledger {
  pub readonly waiting: Map<Id, Entry> = Map(),
  pub readonly waiting_bytes: Int = 0,
  // How many items were ever accepted, which is also the latest id.
  pub readonly accepted: Int = 0,
}
  claim @accepted == @waiting.size
  claim @waiting_bytes == @waiting.values().sum(entry => entry.item.size)
  claim every id, _ in @waiting { 1 <= id <= @accepted }

pub fn Ledger.new() -> Ledger { Ledger {} }

pub fn Ledger.accept(edit self, item: Item) -> Id {
  claim result == @accepted == old @accepted + 1

  @accepted += 1
  @waiting[@accepted] = Entry { item }
  @waiting_bytes += item.size
  @accepted
}
