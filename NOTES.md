# Notes

## Rules that must always hold
1. A batch never holds more bytes than its budget.
2. A byte that the shore has confirmed is never sent again.
3. An essential item is never thinned.
4. No routine byte is sent while an urgent byte is left behind, and urgent pieces come first.
5. No item goes missing: each one that was accepted is waiting, delivered, replaced, expired or
   thinned. It's only delivered once every byte of it is confirmed, expired after its deadline,
   replaced by an item that names it, or thinned when space is short.
6. The outbox never holds more bytes or items than it was set up for.
7. Busy teams share the link by their allowances, however many others are idle, apart from the three
   exceptions under "Choosing carry limits" in README.md. No team carries forward more than its
   limit, and a batch that's wholly lost earns nobody any credit.
8. A batch has a byte of a team's non-essential item only if it has every unconfirmed byte of that
   team's essential items of the same urgency.
9. A team loses no reading while its thinnable readings, counting any new one, are within its
   allowance's part of the room that unthinnable items leave, both in bytes and in number.
10. Setting back only reorders. A list of windows never changes how many bytes a team gets in that
    batch, or which items leave during the call. A batch has a byte of an item that's set back only
    if it has every unconfirmed byte of its team's equally essential routine items that aren't.
11. The patient mark never gets its own add refused. An item that it leaves to finish loses none of
    its progress, and isn't reported as replaced by that add.
12. A team pays once for each byte of the latest batch that's confirmed, whatever has become of its
    item.

## Other rules
These are the ones that neither SPEC.md nor README.md gives.

### Items
- An item takes its full size out of the capacity until it leaves. An empty item is refused.
- An item can be sent until its deadline, inclusive, and then expires even if it's partly delivered.
- A call that's refused changes nothing, except that an `add` expires what's overdue before it finds
  the outbox `full`.

### Replacing
- An item that names another team's waiting item is refused. If the one that it names has left, it's
  simply added: replacement doesn't follow a chain.
- A replacement takes the old item's place in line if that's earlier and none of the old item was
  confirmed. A place only counts among items that are equally urgent and essential.
- A replacement that's a routine reading can be thinned at once, and the old item is still replaced.
- The patient mark speaks for one add, and doesn't protect the item that carries it. A departure's
  item is always unmarked, and a snapshot has no marks.

### Thinning
- Planning a reading doesn't protect it from being thinned.
- For each reading to be thinned, the team is chosen anew: the one with the most thinnable bytes for
  its allowance, compared exactly, and the highest team on a tie. Then comes that team's series with
  the most thinnable bytes, and the highest number on a tie. If only the count of items is short,
  both choices go by the number of thinnable readings instead.
- Within a series it drops the reading that leaves the shortest gap, and the oldest on a tie. The
  first and last are chosen last. Readings that can't be thinned aren't counted as neighbors.
- A reading that was chosen is spared if it fits in the room that's left afterward. So a large first
  or last reading can go while smaller ones between them stay.

### Sharing
- When a share or a team's part of a batch is rounded, the odd bytes go to the teams that have lost
  the most to rounding so far, and to the first on a tie. So rounding is made up in later batches,
  even for a team whose carry limit is 0, and across a restart.
- A team carries out of a batch what it carried in, plus what it earned, less its confirmed bytes,
  from 0 up to its limit. It earns its share, less the fraction of the budget that was lost, with that
  loss rounded up. That goes for an idle team too.
- Busy teams keep pace with the one that's furthest ahead, after a batch in which some team left its
  share unused. That means that it had fewer bytes waiting than its share. A team with at least its
  share waiting hasn't left it unused, even if its pieces are always cut off.
  - A team is busy if the batch left some of its bytes out, and its *part* is its share plus its
    spare bytes. It earns the same fraction of its part as the one that has used the most of its own,
    rounded down, if that's more than it would otherwise earn.
  - What a team has used is its confirmed bytes, less what it carried in, and at most its part. Its
    last byte may be rounding, so that earns another team at most a byte, and is left out when teams
    are compared. The smaller part leads on a tie.
- A confirmation for an item that has left answers `already_gone`. Its bytes in the latest batch are
  paid for even after `collect` or a restart, until there's another batch, even an empty one. Its
  other bytes are ignored, even if they're past the item's end.

### Setting back
- A team's reach at a deadline is its routine bytes in this batch, plus its fraction of the windows
  at or before that deadline. The windows are added up first, and the fraction is rounded down once.
- Each team's routine items are judged in `plan`'s order. An item is set back if its need is more
  than the reach at its own deadline, even if it has an earlier item's place, and is short by the
  difference. Items that are set back keep their order among themselves.
  - An item's need is its unconfirmed bytes, plus those of the earlier ones that weren't set back.
  - Toward a non-essential item's need, the essential ones count as the greater of the unconfirmed
    bytes of those that aren't set back, and the reach at the latest deadline of those that are.
- `plan_ahead` checks the budget first. It then refuses the list if a window is before the present
  time or the one ahead of it, if its bytes are negative, or if all the bytes add up to more than the
  largest budget. Equal times and empty windows are fine, and an empty list sets nothing back.

### Snapshots
- The capacity and the teams are fixed when the outbox is made, and a snapshot keeps them.
- A snapshot from any earlier version of the library is restored, and is then sent and thinned by
  today's rules. If it doesn't say which bytes were in its last batch, nobody pays for those of an
  item that leaves. If it doesn't say how many were lost, none were. A library from before teams kept
  pace refuses today's snapshots.
