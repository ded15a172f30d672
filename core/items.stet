// What the daemon says about an item when it registers one.

import bytes { Bytes }

// The most that a size, a budget or a limit can be.
pub const max_bytes = 1 << 56

// The outbox numbers the items that it accepts from 1, and never uses a number twice.
pub type Id = Int

// A time on the daemon's clock, in any one unit, such as seconds since 1970.
pub type Time = Int

// Marks an item as one sample in a series, such as the sea's temperature each minute.
pub data Reading {
  // Any number. Each team has its own series.
  series: Int,
  taken_at: Time,
}

// A payload that the daemon wants to send.
pub data Item {
  // The team's position in the list that the outbox was made with.
  team: Int,
  // The payload's size in bytes.
  size: Int,
  // The last time at which it's worth sending. It expires after that.
  deadline: Time,
  // Urgent items are sent before routine ones, whatever their teams.
  is_urgent: Bool = false,
  // An essential item is never thinned, and is sent before the others of its urgency. One that
  // names it in `replaces` while it's waiting is essential too.
  is_essential: Bool = false,
  // Only readings are thinned, and only if they're neither urgent nor essential.
  reading: Reading? = none,
  // An earlier item of the same team that this one makes outdated.
  replaces: Id? = none,
  // Leaves that earlier item to finish, if any of it is confirmed and the outbox can hold both. The
  // mark only speaks for this one add, so it's always false in a departure.
  is_patient: Bool = false,
}

// An item has lost its mark by the time that it's saved.
pub Item is Bytes { skip is_patient }

// Why an item is no longer waiting.
pub type Fate =
  // The shore confirmed every byte of it.
  | delivered
  // A newer item took its place.
  | replaced
  // Its deadline passed.
  | expired
  // It was a routine reading, and was dropped to make room.
  | thinned

// An item that has left the outbox, so that its file can be deleted.
pub data Departure { id: Id, item: Item, fate: Fate }
