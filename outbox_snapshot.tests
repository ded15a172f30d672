// Tests saving and restoring, with snapshots that are current, old, damaged or made up.

import ./core/ledger { Counts }
import ./tests/helpers {
  carries, fates, offer, reading, replacing, report, send, shared_by, two_teams, urgent,
}

// An outbox with a partly delivered item, readings, a carry and an uncollected departure.
fn busy_outbox() -> Outbox {
  var box = shared_by([50, 50], carry_limit: 120, bytes: 100)
  _ = box.add(report(40, due: 9), 0)
  for minute in 0..7 { _ = box.add(reading(10, minute, team: 1), 0) }
  _ = box.plan(20, 0)
  _ = box.confirm(1, 5, 5)
  box
}

// What `busy_outbox().save()` returned before accounts had remainders.
const before_remainders: [u8] = embed "tests/snapshots/before-remainders.bin"

test "a restored outbox carries on where the saved one was" {
  // The older snapshot doesn't say that 15 of its last batch's 20 bytes were lost.
  (saved, carried) = each((busy_outbox().save(), [0, 2]), (copy before_remainders, [5, 10]))
  var box = Outbox.restore(saved)
  expect box.totals() == busy_outbox().totals()
  expect carries(box) == carried
  expect offer(edit box, 100).first_items(2) == [(1, 0, 5), (1, 10, 30)]
  expect box.add(report(50), 10) == 9
  expect fates(edit box) == [(3, :thinned), (1, :expired), (5, :thinned)]
}

// An outbox with every kind of account. The first three teams keep pace: one has used some of its
// spare bytes, one has used none, and one was given none. The last team is idle.
fn pacing_outbox() -> Outbox {
  teams = [Team { allowance: 1, carry_limit: 1000 }; 4]
  var box = Outbox.new(Capacity { bytes: 10_000, items: 100 }, teams)
  for team in 0..2 { _ = box.add(urgent(report(1000, team: team)), 0) }
  _ = box.add(report(1000, team: 2), 0)
  expect offer(edit box, 401) == [(1, 0, 201), (2, 0, 200)]
  _ = box.confirm(1, 0, 150)
  _ = box.confirm(2, 0, 30)
  box
}

// What `pacing_outbox().save()` returned in the first library whose teams kept pace.
const pacing_snapshot: [u8] = embed "tests/snapshots/keeping-pace.bin"

test "a snapshot of teams that keep pace has the same bytes as ever, and gives them back" {
  expect pacing_outbox().save() == pacing_snapshot
  box = Outbox.restore(pacing_snapshot)
  expect box.accounts == pacing_outbox().accounts and box.save() == pacing_snapshot
}

// What `busy_outbox().save()` returned before snapshots had the bytes in flight.
const before_in_flight: [u8] = embed "tests/snapshots/before-in-flight.bin"

test "an older snapshot gives back all that it had, and has no bytes in flight" {
  var box = Outbox.restore(before_in_flight)
  expect box.save() == Outbox { ..busy_outbox(), in_flight: InFlight.new([]) }.save()

  box.expire(10)
  expect box.confirm(1, 0, 5) == :already_gone and box.carry(1) == busy_outbox().carry(1)
}

// A full outbox of 100 bytes, with allowances of 3 and 1, from the library that went by deadline
// alone and thinned by series alone. Each item has 10 bytes. Item 1 is due at 10, and item 3
// replaced an essential one that was due at 20. Items 4 to 8 are a series of the first team's, and
// items 9 to 11 are one of the second's.
const before_essential_first: [u8] = embed "tests/snapshots/before-essential-first.bin"

test "an outbox from an older snapshot sends essential items first" {
  var box = Outbox.restore(before_essential_first)
  expect offer(edit box, 20) == [(3, 0, 10), (1, 0, 5), (9, 0, 5)]
}

test "an outbox from an older snapshot thins teams by their allowances" {
  var box = Outbox.restore(before_essential_first)
  _ = box.add(report(10), 0)
  expect fates(edit box) == [(10, :thinned)]
}

test "uncollected departures survive restarts, in order, and are reported once" {
  var box = two_teams(30, max_items: 4)
  overdue = box.add(report(10, due: 5), 0)
  outdated = box.add(report(10), 0)
  thinned = box.add(reading(10, 0), 0)
  delivered = box.add(replacing(outdated, report(25)), 6)
  _ = box.confirm(delivered, 0, 25)

  for _ in 0..2 { box = Outbox.restore(box.save()) }
  expect box.add(report(1), 6) fails :collect_first
  expect fates(edit box)
    == [(overdue, :expired), (outdated, :replaced), (thinned, :thinned), (delivered, :delivered)]

  box = Outbox.restore(box.save())
  expect fates(edit box).is_empty()
}

test "an outbox is restored with as many departures as it can ever hold" {
  var box = two_teams(100, max_items: 3)
  for _ in 0..2 { _ = box.confirm(box.add(report(1), 0), 0, 1) }
  for _ in 0..3 { _ = box.add(report(1, due: 5), 0) }
  _ = box.add(report(1), 6)
  box.expire(Int.max_value())

  box = Outbox.restore(box.save())
  expect box.collect().map(departure => departure.id) == [1, 2, 3, 4, 5, 6]
}

test "a snapshot that's cut short or has a flipped bit is refused" {
  saved = busy_outbox().save()
  for at in 0..saved.size {
    var flipped = copy saved
    flipped[at] ^= 1 << (at % 8)
    expect Outbox.restore(flipped) fails :bad_snapshot
    expect Outbox.restore(saved[..at]) fails :bad_snapshot
  }
}

test "a wrong snapshot with a right checksum is refused, or else is safe to use" {
  saved = busy_outbox().save()
  for at in 0..saved.size - checksum_size {
    for value in [0, 1, 2, 23, 32, 96, 224] {
      var wrong = copy saved[..saved.size - checksum_size]
      wrong[at] = u8(value)
      wrong.put_le32(crc.crc32c(0, wrong))

      var box = Outbox.restore(wrong) catch :bad_snapshot { continue }
      _ = box.add(report(1), 0) catch _ { 0 }
      _ = send(edit box, 1000)
      expect box.totals().waiting == 0
    }
  }
}

// These are encoded as a Snapshot and a Ledger are, but can hold any numbers.
data RawSnapshot { capacity: Capacity, accounts: List<SavedAccount>, ledger: RawLedger }

RawSnapshot is Bytes

data RawLedger {
  departed: Map<Id, Departure> = Map(),
  accepted: Int = 0,
  counts: Counts = Counts {},
}

const valid_team = Team { allowance: 100, carry_limit: 0 }

// Returns a snapshot with a right checksum, in which nothing is waiting.
fn snapshot_of(
  accounts: [SavedAccount] = [SavedAccount { team: valid_team }],
  capacity: Capacity = Capacity { bytes: 9, items: 9 },
  record: RawLedger = RawLedger {},
) -> List<u8> {
  var saved = bytes.encode(RawSnapshot { capacity, accounts, ledger: record })
  saved.put_le32(crc.crc32c(0, saved))
  saved
}

test "a snapshot with numbers that no outbox could have is refused" {
  account = SavedAccount { team: valid_team }
  far = each(Int.min_value(), Int.max_value())
  for wrong in [
    SavedAccount { ..account, credit: far },
    SavedAccount { ..account, credit: -1 },
    SavedAccount { ..account, credit: -1, spare: 0 },
    SavedAccount { ..account, share: 1 },
    SavedAccount { ..account, spare: 1 },
    SavedAccount { ..account, share_remainder: far },
    SavedAccount { ..account, grant_remainder: far },
    SavedAccount { team: Team { allowance: far, carry_limit: 0 } },
  ] {
    expect Outbox.restore(snapshot_of([wrong])) fails :bad_snapshot
  }

  expect Outbox.restore(snapshot_of([account], Capacity {
    bytes: far,
    items: 9,
  })) fails :bad_snapshot

  expect Outbox.restore(snapshot_of([])) fails :bad_snapshot
}

test "a snapshot with a negative count is refused" {
  counts = Counts { delivered: Int.max_value(), expired: -Int.max_value() }
  expect Outbox.restore(snapshot_of(record: RawLedger { counts })) fails :bad_snapshot
}

test "a snapshot that has run out of ids is refused" {
  record = RawLedger { accepted: 1 << 56, counts: Counts { delivered: 1 << 56 } }
  expect Outbox.restore(snapshot_of(record: record)) fails :bad_snapshot
}

test "a snapshot with a departure from an unknown team is refused" {
  gone = Departure { id: 1, item: report(1, team: each(-1, 1)), fate: :expired }
  record = RawLedger {
    departed: Map.of_pairs([(1, gone)]),
    accepted: 1,
    counts: Counts { expired: 1 },
  }

  expect Outbox.restore(snapshot_of(record: record)) fails :bad_snapshot
}

test "a snapshot with bytes in flight from an unknown team is refused" {
  piece = Piece { id: 1, team: each(-1, 2), is_urgent: false, offset: 0, size: 1 }
  wrong = Outbox { ..busy_outbox(), in_flight: InFlight.new([piece]) }
  expect Outbox.restore(wrong.save()) fails :bad_snapshot
}

const odd_counts = [-(1 << 62), -1, 0, 1, 1 << 40, (1 << 56) - 1, 1 << 56, Int.max_value()]

test "a snapshot is refused, or else has room to count more items of each fate" {
  counts = Counts {
    delivered: each(odd_counts),
    replaced: each(odd_counts),
    expired: each(odd_counts),
    thinned: each(odd_counts),
  }

  all_counts = [counts.delivered, counts.replaced, counts.expired, counts.thinned]
  accepted = Int.of(all_counts[..].sum(count => i128(count))) else return
  saved = snapshot_of(record: RawLedger { accepted, counts })
  var box = Outbox.restore(saved) catch :bad_snapshot {
    expect not all_counts[..].all(count => 0 <= count <= 1 << 40)
    return
  }

  _ = box.confirm(box.add(report(1), 0), 0, 1)
  _ = box.add(replacing(box.add(reading(9, 0), 0), report(9, due: 0)), 0)
  for minute in 1..=2 { _ = box.add(reading(9, minute), 1) }
  expect box.collect().map(departure => departure.fate)
    == [:delivered, :replaced, :expired, :thinned]
}

test "a snapshot is accepted with remainders of as many bytes as there could be teams" {
  most = each(-1, 1) * (1 << 24) * (1 << 32)
  account = SavedAccount { team: valid_team, share_remainder: most, grant_remainder: most }
  expect Outbox.restore(snapshot_of([account])).accounts.map(each => each.saved()) == [account]
}
