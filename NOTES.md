# Notes

## Open questions about the spec
- Has a team left its share unused if it's given all of it, and its pieces are always cut off? It's
  taken as no, and as a team whose own bytes keep being lost (rule 7). The busy teams may then share
  unevenly. With allowances of 3, 3 and 1, two essential backlogs, and windows of 1,000 that close
  halfway, a third team that adds 20 bytes a batch, due 10 later, gets nothing, and the others 4:3.

## Rules that must always hold
They hold for both ways of planning, `plan` and `plan_ahead`.
1. A batch never holds more bytes than its budget.
2. A byte that the shore has confirmed is never sent again.
3. An essential item is never thinned.
4. No routine byte is sent while an urgent byte is left behind, and urgent pieces come first.
5. No item goes missing: each one that was accepted is waiting, delivered, replaced, expired or
   thinned. It's only delivered once every byte of it is confirmed, expired after its deadline,
   replaced by an item that names it, or thinned when space is short.
6. The outbox never holds more bytes or items than it was set up for.
7. Busy teams share the link by their allowances, however many others are idle, with three
   exceptions. Two are lasting urgent traffic and windows that keep closing early, and README.md says
   how to choose carry limits for each. The third is that a team whose own bytes keep being lost
   takes more of the link. No team carries forward more than its limit, and a batch that's wholly
   lost earns nobody any credit.
8. A batch has a byte of a team's non-essential item only if it has every unconfirmed byte of that
   team's essential items of the same urgency.
9. A team loses no reading while its thinnable readings, counting any new one, are within its
   allowance's part of the room that unthinnable items leave, both in bytes and in number.
10. A batch has a byte of an item that's set back only if it has every unconfirmed byte of its
    team's equally essential routine items that aren't.
11. An accepted list of windows never changes how many bytes a team gets in that batch, or which
    items leave during the call.
12. An item that's left to finish loses none of its progress, and isn't reported as replaced by that
    add.
13. An add that would be accepted without the patient mark is accepted with it.
14. A team pays once for each byte of the latest batch that's confirmed, whatever has become of its
    item.

## Other rules
- An item can be sent until its deadline, inclusive. It expires at the first `add`, `plan`,
  `plan_ahead` or `expire` with a later time, even if it's partly delivered. Setting the clock back
  doesn't undo that. A call that's refused expires nothing, unless it's an `add` that's refused as
  `full`.
- A confirmation for an item that has left answers `already_gone`, and its fate stays. Those of the
  bytes that are in the latest batch and weren't confirmed before are paid for, and don't count as
  lost, even after `collect` or a restart. The rest are ignored, even if they're past the item's end.
  Any later batch ends this, even an empty one.
- If a tenth of a budget is lost, each team's share of it shrinks by a tenth, rounded up, before it's
  carried. That goes for an idle team too. What a team had carried before isn't touched.
- **Busy teams keep pace with the one that's furthest ahead,** after a batch for which some team had
  fewer bytes waiting than its share. A team is busy if the batch left some of its bytes out, and its
  *part* is its share plus the bytes that it was given beyond its credit. Each earns the same fraction
  of its part as the one that has used the most of its own, if that's more than its shrunken share.
  - What a team has used is its confirmed bytes, less what it carried in, and at most its part. Its
    last byte may be rounding, so that earns another team at most a byte, and is left out when teams
    are compared. The smaller part leads on a tie, and what's earned is rounded down.
  - As always, a team carries what it had, plus what it earned, less its confirmed bytes, from 0 up
    to its limit. So this changes nothing after a batch that arrives whole, or is wholly lost.
- An item takes its full size out of the capacity until it leaves. An empty item is refused.
- A new item is refused as `full` only if it wouldn't fit with every thinnable reading gone. That
  thins and replaces nothing.
- An item can only replace one of its own team's, while that one waits. It does so even if the old
  one is partly delivered, unless that's left to finish. If the old one has left, the new one is
  simply added, so name the latest version: replacement doesn't follow a chain.
- A patient item leaves the waiting item that it names to finish if any byte of that is confirmed,
  and the two would fit with every thinnable reading gone. Otherwise the mark does nothing. The old
  item keeps its place and its deadline, and a later item may name it again.
- The patient mark only promises that its own add isn't refused. An item that's left to finish keeps
  its room, so a later item can be refused as `full`. Readings may be thinned so that it can finish:
  any team's, within rule 9, or the patient item itself.
- The patient mark isn't kept after its add. A departure's item is always unmarked, and a snapshot
  has no marks.
- What replaces a waiting essential item, or leaves it to finish, is essential too. It doesn't
  inherit urgency.
- A replacement keeps the old item's place in line if that's earlier and none of it was confirmed.
  A place only counts among items that are equally urgent and essential.
- A reading isn't thinned once any of it is confirmed. Planning it doesn't protect it.
- For each reading to be thinned, the team is chosen anew: the one with the most thinnable bytes for
  its allowance, compared exactly, and the highest team on a tie. Then comes that team's series with
  the most thinnable bytes, and the highest number on a tie. If only the count of items is short,
  both choices go by the number of thinnable readings instead.
- Within a series it drops the reading that leaves the shortest gap, and the oldest on a tie. The
  first and last are chosen last. Readings that can't be thinned aren't counted as neighbors.
- No reading is thinned that would fit in the room that's left afterward. So a large first or last
  reading can go while smaller ones between them stay.
- A replacement that's a routine reading can be thinned at once, and the old item is still replaced.
- When the teams' credits (share plus carry) add up to more than the budget, it's divided in
  proportion to credit. Spare bytes go by allowance. A team never owes for spare or urgent bytes.
  Urgent items that don't all fit are divided in the same way.
- A share, and a team's part of a batch, is its exact proportion rounded up or down. The odd bytes
  go to the teams that have lost the most to rounding so far, and to the first on a tie. So rounding
  is made up in later batches, even for a team whose carry limit is 0, and across a restart.
- A team's reach at a deadline is its routine bytes in this batch, plus the same fraction of the
  windows at or before that deadline as it has of this batch's routine bytes. The windows are added
  up first, and the fraction is rounded down once.
- `plan_ahead` takes each team's routine items in `plan`'s order. An item's need is its unconfirmed
  bytes, plus those of the earlier ones that weren't set back. It's set back if that's more than the
  reach at its own deadline, even if it has an earlier item's place, and is short by the difference.
- Toward the need of a team's non-essential items, its essential routine ones count as the greater of
  the unconfirmed bytes of those that aren't set back, and its reach at the latest deadline of those
  that are.
- An item is never set back if it's urgent, if it's due after the last listed window or the list is
  empty, or if its team has no routine bytes in this batch.
- Items that are set back go last among the essential routine items, and again among the other
  routine ones, and otherwise keep their order. They're listed by id, and keep waiting like any
  other. Each call judges anew, and the windows aren't remembered.
- `plan_ahead` checks the budget first. It then refuses the list if a window is before the present
  time or the one ahead of it, if its bytes are negative, or if all the bytes add up to more than the
  largest budget. Equal times and empty windows are fine.
- The capacity and the teams are fixed when the outbox is made, and a snapshot keeps them.
- A snapshot from any earlier version of the library is still restored, and is then sent and thinned
  by today's rules. If it doesn't say which bytes were in its last batch, nobody pays for those of an
  item that leaves. If it doesn't say how many were lost, none were. An earlier library refuses
  today's snapshots.
