# Ship To Shore Outbox
A bounded outbox for a research ship's satellite link, as a library for a daemon written in C. The
daemon keeps the radio, the clock and the payload files. The library keeps the queue: it replaces
outdated reports, thins routine readings evenly when space runs short, remembers which bytes the
shore has confirmed, and shares each byte budget among the science teams.

## Using it
Save this as first.c.
```c
#include <stdio.h>
#include "outbox.h"

int main(void) {
  outbox_Team teams[] = {{.allowance = 300, .carry_limit = 600}, {.allowance = 100, .carry_limit = 200}};
  outbox_Capacity capacity = {.bytes = 1000000, .items = 1000};
  outbox_OutboxOrProblem made = outbox_Outbox_new(&capacity, (outbox_TeamSlice){teams, 2});
  if (made.kind != outbox_OutboxOrProblem_ok) return 1;
  outbox_Outbox *box = &made.ok;

  int64_t now = 0;
  outbox_Item items[] = {
    {.team = 0, .size = 5000, .deadline = now + 3600},
    {.team = 1, .size = 5000, .deadline = now + 3600},
    {.team = 1, .size = 40, .deadline = now + 60, .is_urgent = true},
  };
  for (int i = 0; i < 3; i++) {
    if (outbox_Outbox_add(box, &items[i], now).kind != outbox_IntOrProblem_ok) return 1;
  }

  outbox_PieceListOrProblem batch = outbox_Outbox_plan(box, 400, now);
  if (batch.kind != outbox_PieceListOrProblem_ok) return 1;
  for (size_t i = 0; i < batch.ok.size; i++) {
    outbox_Piece piece = batch.ok.data[i];
    printf("send %lld bytes of item %lld\n", (long long)piece.size, (long long)piece.id);
    // Once the shore has acknowledged them:
    outbox_Outbox_confirm(box, piece.id, piece.offset, piece.size);
  }
  outbox_drop_PieceList(&batch.ok);

  outbox_DepartureList gone = outbox_Outbox_collect(box);
  for (size_t i = 0; i < gone.size; i++) printf("delete item %lld\n", (long long)gone.data[i].id);
  outbox_drop_DepartureList(&gone);
  outbox_drop_Outbox(box);
}
```
```sh
stet release outbox.stet --lib c -o out
cc -O2 -iquote out first.c out/outbox_rt.c out/liboutbox.a -pthread -o out/first && out/first
```
```text
send 40 bytes of item 3
send 300 bytes of item 1
send 60 bytes of item 2
delete item 3
```
hosts/c/cruise.c is a fuller daemon on a simulated cruise, which also lists its coming windows. It
builds the same way. out/outbox.h describes every type and call.

| `outbox_Outbox_…` | What it does |
|-|-|
| `new` | Makes an outbox with a capacity and a list of teams |
| `add` | Registers an item and returns its id. Give it a `reading` to let it be thinned, and `is_patient` to let the item that it `replaces` finish |
| `plan` | Returns the pieces to send for a budget: urgent first, then essential first, then earliest deadline first |
| `plan_ahead` | Does the same given the coming windows, and sets back the items that can't finish in time |
| `confirm` | Records bytes that the shore has, in any order |
| `collect` | Returns each item that has left, once, as delivered, replaced, expired or thinned |
| `expire` | Expires overdue items. `add`, `plan` and `plan_ahead` do this too |
| `totals`, `unconfirmed_bytes`, `carry` | Report on the outbox, an item and a team |
| `save`, `restore` | Turn the whole state into checksummed bytes, and back |

- **Sharing.** Each budget is divided in proportion to the allowances. A team pays for the bytes that
  are confirmed, and carries the rest of its share forward, up to its limit. What it can't use goes
  to the others. Bytes that are planned and never confirmed come off every team's share in
  proportion. So confirm the latest batch's bytes even if their item has since left: its team still
  pays for them. A budget counts payload only, so subtract the radio's framing first.
- **Order.** Among the urgent items, and again among the routine ones, essential items go first. That
  settles what a team's bytes are spent on, and the order of the pieces. It gets a team no more bytes
  in a batch, and a routine essential item still waits behind every urgent one.
- **Planning ahead.** Give `plan_ahead` the windows that come after the batch, in order, each with a
  time and the routine bytes that it should carry. The rest of the present window can be listed at the
  present time. A team is expected to get the same fraction of them as it has of this batch's routine
  bytes, and that's its *reach*. A routine item that's out of reach at its deadline is *set back*: it
  goes last among the essential routine items, or among the others, and keeps waiting. No team's bytes
  change. The result has the `pieces`, and lists in `set_back` each such item's `id`, `team` and the
  bytes that it's `short_by`, so that the team can send something smaller. Free it with
  `outbox_drop_Batch`. Each call judges anew, so an item may be listed by many.
- **Patient items.** Set `is_patient` on each version of a report that may be renewed before it has
  all been sent, if a whole report that's a little old is better than none. If any byte of the item
  that it `replaces` is confirmed, that one is *left to finish*, with its progress, place and deadline.
  The new one waits in its own place, and is essential if the old one is. Readings are thinned to
  make room for both, and if that wouldn't be enough, the old one is replaced after all. The mark
  speaks for one add, and doesn't protect the item that carries it. Leave it off if the old version
  is wrong or useless, as when the new one corrects it.
- **Thinning.** When space is short, readings go from the team that has the most thinnable bytes for
  its allowance, or the most thinnable readings if only the count of items is short. So a team loses
  none while it's within its allowance's part of the room that unthinnable items leave, both in bytes
  and in number. The team's largest series is thinned first, evenly along its length.
- **One batch at a time.** Each batch offers again whatever isn't confirmed, so pass on a batch's
  acknowledgments before planning the next. On a lossy link, split a window into several batches, so
  that gaps are filled before the item is replaced. Do the same if a window may close early, since
  the last pieces are then cut off: those that aren't essential, and are set back or have the latest
  deadlines.
- **Collect regularly.** `add` is refused while `capacity.items` departures are uncollected.
- **Restarts.** A restored outbox knows nothing after its snapshot: it sends later-confirmed bytes
  again, and reuses later ids. So store a snapshot before sending new items or deleting files.
- **Errors.** A bad number gives an `outbox_Problem`. Running out of memory aborts the process,
  unless the call is in `outbox_TRY`. Use an outbox from one thread at a time.

NOTES.md has the finer rules.

## Limits
- **`plan` can waste an overloaded link.** If a team's items need more than one window and come
  faster than they go, each gets its turn just before its deadline, and expires half sent. Use
  `plan_ahead` if the timetable is known.
- **Reach is only an estimate.** A team's fraction of one batch changes with carries, urgent traffic
  and what the others have waiting, and new items may go ahead of its old ones. So an item that's set
  back may still arrive, and one that isn't may still expire. **List only the bytes that are likely to
  arrive,** less framing, losses and urgent traffic. With too many, items are begun that can't finish,
  and with too few, items are set back that could have.
- **Some items are never set back or warned of:** urgent ones, those due after the last listed window,
  and those of a team with no routine bytes in the batch. So list windows up to the deadlines that
  matter. An empty window extends the list.
- **An item that's left to finish may never finish,** and may then use its team's bytes until it
  expires. So give such reports a real deadline, or name the old one again in an unmarked item.
  Naming only the latest version doesn't replace it. It may also arrive after a newer version.
- **An item that's left to finish keeps its room.** So more readings may be thinned, including a
  patient item that's a routine reading, and a later item may be refused as `full`.
- **An essential item can still be set back, expire, or be replaced** by one with any deadline. Give
  it the deadline `INT64_MAX` to have it never expire.
- **Essential items can hold up the rest of their team's.** If they come faster than the team's share
  carries them, as when a large one keeps being replaced, the team's other items of that urgency
  aren't sent.
- **A full outbox refuses even an urgent, essential item,** if it's full of what can't be thinned.
  Nothing else is dropped to make room, and no space is reserved for a team.
- **Urgent items may use up other teams' shares.** A team that marks everything urgent can keep all
  routine data off the link.
- **An allowance is a weight, not a cap.** A team may send more than its share if others have too
  little to send.
- **Every team pays for lost bytes,** by allowance, whoever's bytes they were. A team that loses more
  than the others makes it up from its carry, so one with a small limit can't.

### Choosing carry limits
Busy teams share the link by their allowances, with three exceptions in which carry limits count too.
- **Lasting urgent traffic.** The other teams' carries fill up, and then decide how they divide what's
  left. So make the limits proportional to the allowances. With one large limit for all, the teams
  with the larger allowances lose more than their part.
- **Windows that keep closing early.** The team whose pieces come last is cut off until it has
  carried enough to take more of a batch, and with a small limit it may get nothing. Any team's can
  come last, since another's essential items go first. So give each a limit of at least
  `budget × bytes cut off ÷ bytes that arrive`. That's one budget if windows close halfway, and three
  if a quarter arrives. The shares may take hundreds of batches to settle. The same limits do if
  other teams are idle or have little to send, since a busy team that's cut off then also carries the
  spare bytes that it missed.
- **A team whose own bytes keep being lost takes more of the link.** Bytes that are never
  acknowledged stay lost, as when a team's file can't be read. That team pays nothing for them, so
  its carry grows and it gets more of each batch. Only a smaller limit holds it back. The same goes for
  a team with little to send whose pieces are always cut off, and the others may then share unevenly.

If urgent traffic and early closing go on at once, limits may not be enough. Smaller batches then
leave less to be cut off.

## What's proved
These hold for every call that returns, on an outbox that came from `new` or `restore`. They don't
reach across a restore of an older snapshot, which can send confirmed bytes again, report an item
twice, and forget items that were added since.

### Batches
What's said of a batch holds for both `plan` and `plan_ahead`.
- **Budget.** A batch never holds more bytes than its budget, and no byte is in it twice. It uses all
  of the budget, or else holds every unconfirmed byte.
- **Never sent again.** A batch holds only bytes of waiting items that haven't been confirmed, and a
  confirmed byte stays confirmed.
- **Urgent first.** Urgent pieces come first, and a batch has a routine piece only if it has every
  unconfirmed urgent byte.
- **Essential first.** Essential pieces come first among the urgent ones, and again among the routine
  ones. A batch has a byte of a team's non-essential item only if it has every unconfirmed byte of
  that team's essential items of the same urgency.
- **Set back goes last.** The items that `plan_ahead` sets back come last among the essential routine
  pieces, and again among the other routine ones. A batch has a byte of one only if it has every
  unconfirmed byte of its team's items in that group that aren't set back.
- **Warned once in each call.** `set_back` is in order of id, with no item twice. Each is a waiting
  routine item that's due by the last window. Its team is given correctly, and has routine bytes in
  the batch. Which of those items are set back, and by how much, is only tested.
- **Windows cost nobody a byte.** With any list of windows that it accepts, `plan_ahead` gives the
  same urgent pieces as `plan` would, gives each team as many routine bytes, and leaves the outbox in
  the same state, apart from its record of the batch's pieces. It refuses only a bad budget or a bad
  list (see NOTES.md), and then changes nothing.

### Items
- **Accounted for.** Every accepted item is waiting, or is reported by `collect` once with one fate.
  The counts of waiting, delivered, replaced, expired and thinned items add up to the number
  accepted, and each departure is counted once, under its own fate.
- **Bounded.** The waiting items never exceed the capacity, in bytes or in number.
- **Refused for a reason.** A valid item that fits beside what's waiting is accepted, unless too many
  departures are uncollected, and an invalid one is refused. That expiry, replacement and thinning
  make room for one that doesn't fit is only tested.
- **Leaves for a reason.**
  - An item is delivered when, and only when, all of it is confirmed while it's still waiting. One
    that leaves between `plan` and `confirm` keeps its other fate, even if the shore has all of it.
  - It only expires when a call gives a time after its deadline. An `add`, `plan`, `plan_ahead` or
    `expire` that succeeds leaves no overdue item waiting.
  - It's only replaced by an accepted item of its team that names it.
  - It's only thinned by an `add` whose item didn't fit beside what was waiting before the call, and
    never if it would fit in the room that's left afterward.
- **Left to finish.** When a patient item is accepted, the waiting item that it names stays if that's
  partly confirmed, isn't overdue, and the two fit once all that's overdue or thinnable is gone. It
  keeps its confirmed bytes, place and deadline, and that add doesn't report it. Without the mark or
  the room, it's replaced. That one with nothing confirmed is replaced despite the mark is only
  tested, and so is the new item's place in line.
- **The mark doesn't get its item refused.** An `add` is accepted with the patient mark just when it
  would be without. But a patient reading may be thinned at once, and a later item may be refused.
- **Essential items stay.** One waits until it's delivered, overdue or replaced. What replaces it, or
  leaves it to finish, is essential too. That `add` makes no other item essential is only tested.
- **Thinned fairly.** None of a team's readings is thinned while its thinnable ones, counting any new
  one, are within its allowance's part of the room that unthinnable items leave, both in bytes and in
  number. Which of the other teams loses each reading is only tested.

That an essential item, or one that's left to finish, isn't thinned rests on the run-time check below.

### Shares
These are about one batch. That a team's unused share is carried forward, and that sharing is fair
over many batches, are only tested.
- **Credit.** A team's *credit* for a batch is its share of the budget, rounded up or down, plus what
  it carries, which is never more than its limit.
- **Divided by credit.** Urgent bytes are divided first, and then routine ones by the credit that's
  left. Each time, the teams that have bytes to send get them in proportion to their credit, until
  that's used, and by allowance after that. Rounding moves each team's part by at most a byte.
- **Paid for once.** Confirming bytes of a waiting item takes the new ones off its team's credit, and
  off no other team's, and they no longer count as lost. If the item has left, the same goes for those
  of the bytes that are in the latest batch and haven't been confirmed since it was planned, and for no
  others. Credit stops at 0, or as far below as the spare bytes that were noted for the team. Which
  are noted is only tested, and no debt is carried.
- **A wholly lost batch changes no carry,** if it filled its budget. What any other loss does is only
  tested, and it can add to the carry of the team whose bytes were lost.

### Restarts
`save` encodes the whole state, and `restore` keeps all that it decodes, including the uncollected
departures in their order. That decoding gives back what was encoded is only tested, and so is that
`restore` accepts what `save` wrote.

### Claims that the C header calls "not proved"
The header says that of `Outbox`'s `every pub method` claims, on which several of the rules above rest.
They're proved for each call that changes an outbox, as `stet prove outbox.stet --list-claims` shows.
They don't cover a daemon that swaps its outbox for another, such as one from an older snapshot.

## What's checked at run time
Essential, urgent and partly confirmed items, and any that aren't readings, are never thinned. An
index proposes what to thin, and each proposal is checked on every call, so a fault in the index would
abort the call rather than drop such an item. It's proved that nothing is thinned without that check.

## What's only tested
- That rounding doesn't add up. Over hundreds of confirmed batches, up to 16 busy teams each stay
  within as many bytes of their shares as there are teams, and 12 equal ones within one byte.
- That busy teams get their allowances of what arrives, when a link loses the same part of each
  team's bytes. Over 60 batches of 50,000 bytes, each stays within 180 bytes of its share.
- The advice on carry limits, for two teams of 3:1. For early closing, also with up to six teams, some
  of them idle or light: no busy one falls behind by more than its limit and 2 bytes a batch of 1,000.
- That items which are equally urgent and essential go by deadline, apart from being set back.
- Which items are set back, and by how much. Also that `plan_ahead` leaves out no item that `plan`
  would send whole, and that with one team and a true timetable, each item arrives in time unless
  it's warned of, so long as no more are added. And that the size of an item that's set back changes
  no other item's warning, for one team.
- That snapshots from earlier versions are restored.
- Which `Problem` an invalid item gets.
- Which readings are thinned, and that thinning is even.
- That a restored outbox behaves like the saved one, and a damaged snapshot is refused.
- That no call aborts, even with the largest numbers, and the C interface itself.

Most of what's only tested is compared with a byte-by-byte model over random runs, with restarts, in
tests/model.tests.

## Times
hosts/c/load_test.c times each call. These are from `load_test 1000000`, and were up to three
times as long on another machine. With a million items waiting, `plan` takes under half a second, and
the process peaks near 700 MB while saving and restoring. `plan_ahead` takes up to twice as long as
`plan`, with one window or a thousand.
- **An `add` takes 1 to 3 µs for each reading that it chooses to thin,** including any that it then
  spares. If the readings are all of one size, that's just those that are thinned. But a large item
  may choose thousands of small readings, and put them all back once it has chosen a large one. Beside
  1,200,000 readings of 100 bytes, adding one of 3.5 MB took 9 ms and one of 17 MB took 240 ms (15 ms
  and 420 ms on the other machine), although each thinned just one. Adding an item of half the
  capacity can take a few seconds, even if it's then the only one that's thinned.
- **A `confirm` takes longer the more gaps its item has after those bytes,** since their list is
  moved along. Filling 250,000 gaps in order took 22 µs each on average (60 µs on the other machine),
  and the first take longest. It took 48 µs if they were all in the latest batch, which has a list of
  its own.
