// Turns the whole outbox into bytes and back, so that it survives a restart.

part of outbox

data Snapshot {
  capacity: Capacity,
  accounts: List<SavedAccount>,
  usage: Usage = Usage {},
  in_flight: InFlight = InFlight.new([]),
  ledger: Ledger,
}

Snapshot is Bytes { is_saved = true }

const checksum_size = 4

// Ids run out at 2^56. No real outbox gets halfway, and one that's restored has the rest to use.
const max_restored_id = 1 << 55

// Whether the outbox has all that's in the snapshot, and nothing else but its indexes.
spec fn Outbox.matches(self, snapshot: Snapshot) -> Bool {
  @capacity == snapshot.capacity
    and @accounts.map(account => account.saved()) == snapshot.accounts
    and @usage == snapshot.usage
    and identical(@in_flight, snapshot.in_flight)
    and @ledger.has_same_record(snapshot.ledger)
}

// Returns the whole state as bytes, for the daemon to store so that it survives a restart.
export fn Outbox.save(self) -> List<u8> {
  // **Kept across a restart.** All of the state goes to the encoder.
  claim result[..result.size - checksum_size] == bytes.encode(Snapshot {
    capacity: @capacity,
    accounts: @accounts.map(account => account.saved()),
    usage: @usage,
    in_flight: @in_flight,
    ledger: @ledger,
  })

  var saved = @encode(@accounts.map(account => account.saved()))
  saved.put_le32(crc.crc32c(0, saved))
  saved
}

// The accounts are passed in so that every field is borrowed. If the snapshot owned one of them, it
// would be given a real copy of the ledger, and saving would take three times as long.
fn Outbox.encode(self, accounts: List<SavedAccount>) -> List<u8> {
  bytes.encode(Snapshot {
    capacity: @capacity,
    accounts,
    usage: @usage,
    in_flight: @in_flight,
    ledger: @ledger,
  })
}

// Returns the outbox as it was when `save` was called, with its settings and uncollected
// departures.
export fn Outbox.restore(saved: [u8]) -> Outbox fails Problem {
  // **Kept across a restart.** Nothing that the decoder gives is dropped or altered.
  claim if succeeds {
    bytes.try_decode<Snapshot>(saved[..saved.size - checksum_size]) is some(decoded)
      and result.matches(decoded)
  }

  end = saved.size - checksum_size
  checksum = saved.le32(end) else fail :bad_snapshot
  if checksum != crc.crc32c(0, saved[..end]) { fail :bad_snapshot }

  var snapshot = bytes.try_decode<Snapshot>(saved[..end]) else fail :bad_snapshot
  if not snapshot.is_valid() { fail :bad_snapshot }
  accounts = snapshot.accounts.map(account => restore_account(account, snapshot.usage))
  snapshot.ledger.build_indexes(accounts.map(account => account.team.allowance))
  Outbox {
    capacity: snapshot.capacity,
    accounts,
    usage: snapshot.usage,
    in_flight: snapshot.in_flight,
    ledger: snapshot.ledger,
  }
}

// Decoding has tested the ledger's own claims. This tests the rest of what the outbox relies on.
fn Snapshot.is_valid(self) -> Bool {
  @capacity.is_valid()
    and @ledger.accepted <= max_restored_id
    and @ledger.waiting_bytes <= @capacity.bytes
    and @ledger.waiting.size <= @capacity.items
    and @ledger.waiting.size + @ledger.departed.size <= 2 * @capacity.items
    and not @accounts.is_empty()
    and @accounts.all(account => is_valid_team(account.team))
    and @in_flight.items.all((_, sent) => 0 <= sent.team < @accounts.size)
    and @ledger.waiting.all((_, entry) => {
      0 <= entry.item.team < @accounts.size and entry.unconfirmed.is_remainder_of(entry.item.size)
    })
    and @ledger.departed.all((_, departure) => 0 <= departure.item.team < @accounts.size)
}

fn restore_account(saved: SavedAccount, usage: Usage) -> Account fails Problem {
  account = saved.restored() else fail :bad_snapshot
  if account.credit > 2 * max_bytes or account.part() > usage.budget { fail :bad_snapshot }
  if not account.has_valid_remainders() { fail :bad_snapshot }
  account
}
