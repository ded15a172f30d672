# Notes

## Open questions about the spec
1. **Should the link be spent on an item that can't finish in time?** Here a team's earliest deadline
   goes first, regardless. If its items need more than one window and come faster than they go, each
   gets its turn just before it expires. In one run 5 of 556 were delivered, where the link could
   have carried half. In cruise.c, over half of biology's bytes go to items that aren't delivered.
   The alternative is to finish a started item and then take the newest, and let older ones expire
   unsent.
2. **May an essential item expire, or be replaced by one with any deadline?** Here it may, since the
   spec only protects it from thinning.
3. **What if the outbox is full of items that can't be thinned?** Here the new item is refused, even
   if it's urgent and essential. Nothing else is dropped, and no space is reserved for a team.
4. **May one team's urgent items use up another team's share?** Here they may, because the spec puts
   urgent before routine with no exception. So a team that marks everything urgent can keep routine
   data off the link. The others carry their shares forward, and if it goes on, their carry limits
   count for more than their allowances: with half the link taken, teams of 3:1 with the same large
   limit got equal parts. Limits in proportion to the allowances avoid that.
5. **Who pays for bytes that the link loses?** Here every team does, by allowance. A team that loses
   more than the others makes it up from its carry, so one with a small limit can't. If windows keep
   closing halfway through a batch, such a team can get nothing if its deadlines are the latest.
   The alternative is to interleave the teams' pieces, and have each pay for what it's offered.
6. **Is an allowance a cap or a weight?** Here it's a weight. Each budget is divided in proportion
   to the allowances, so a team gets exactly its allowance when the budget is their sum. Bytes that
   one team can't use go to the others, since an idle link helps nobody.

## Rules that must always hold
1. A batch never holds more bytes than its budget.
2. A byte that the shore has confirmed is never sent again.
3. An essential item is never thinned.
4. No routine byte is sent while an urgent byte is left behind, and urgent pieces come first.
5. No item goes missing: each one that was accepted is waiting, delivered, replaced, expired or
   thinned. It's only delivered once every byte of it is confirmed, expired after its deadline,
   replaced by an item that names it, or thinned when space is short.
6. The outbox never holds more bytes or items than it was set up for.
7. Busy teams share the link by their allowances, and none carries forward more than its limit.
   Bytes that the link loses earn nobody any credit.
8. A batch has a byte of a team's non-essential item only if it has every unconfirmed byte of that
   team's essential items of the same urgency.
9. A team loses no reading while its thinnable readings, counting any new one, are within its
   allowance's part of the room that unthinnable items leave, both in bytes and in number.

## Other rules
- An item can be sent until its deadline, inclusive. It expires at the first `add`, `plan` or
  `expire` with a later time, even if it's partly delivered. Setting the clock back doesn't undo that.
  A call that's refused expires nothing, unless it's an `add` that's refused as `full`.
- A confirmation for an item that has left changes nothing, so those bytes count as lost.
- If a tenth of a budget is lost, each team's share of it shrinks by a tenth, rounded up, before it's
  carried. That goes for an idle team too. What a team had carried before isn't touched.
- An item takes its full size out of the capacity until it leaves. An empty item is refused.
- A new item is refused as `full` only if it wouldn't fit with every thinnable reading gone. That
  thins and replaces nothing.
- An item can only replace one of its own team's, while that one waits. It does so even if the old
  one is partly delivered. If the old one has left, the new one is simply added, so name the latest
  version: replacement doesn't follow a chain.
- What replaces a waiting essential item is essential too. It doesn't inherit urgency.
- A replacement keeps the old item's place in line if that's earlier and none of it was confirmed.
  A place only counts among items that are equally urgent and essential.
- A reading isn't thinned once any of it is confirmed. Planning it doesn't protect it.
- For each reading to be thinned, the team is chosen anew: the one with the most thinnable bytes for
  its allowance, compared exactly, and the highest team on a tie. Then comes that team's series with
  the most thinnable bytes, and the highest number on a tie. If only the count of items is short,
  both choices go by the number of thinnable readings instead.
- Within a series it drops the reading that leaves the shortest gap, and the oldest on a tie. The
  first and last are chosen last. Readings that can't be thinned aren't counted as neighbors.
- No reading is thinned that would fit in the room that's left afterward. So a large first or last
  reading can go while smaller ones between them stay.
- A replacement that's a routine reading can be thinned at once, and the old item is still replaced.
- When the teams' credits (share plus carry) add up to more than the budget, it's divided in
  proportion to credit. Spare bytes go by allowance. A team never owes for spare or urgent bytes.
  Urgent items that don't all fit are divided in the same way.
- A share, and a team's part of a batch, is its exact proportion rounded up or down. The odd bytes
  go to the teams that have lost the most to rounding so far, and to the first on a tie. So rounding
  is made up in later batches, even for a team whose carry limit is 0, and across a restart.
- The capacity and the teams are fixed when the outbox is made, and a snapshot keeps them.
- A snapshot from any earlier version of the library is still restored, with none of its last batch
  counted as lost, and is then sent and thinned by today's rules. A library from before lost bytes
  were shared refuses today's snapshots.
