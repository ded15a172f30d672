# Ship To Shore Outbox
A research ship makes far more data than its satellite link can carry. This library decides what to
keep and what to send. A daemon written in C keeps the radio, the clock and the payload files, and
the library keeps the queue. It replaces outdated reports, thins routine readings when space runs
short, remembers which bytes the shore has confirmed, and shares the link among the science teams.

## The daemon's round
The daemon makes an outbox with `new`, giving it a capacity and a list of teams. It then repeats
these steps. In C, each call's name begins with `outbox_Outbox_`.
1. **`add`** each new file as an *item*, with its team, size and deadline. The answer is its id.
2. **`plan`** a *batch* when the link is up. Give it a budget of payload bytes, less the radio's
   framing, and it returns the pieces of files to send, in order.
3. **`confirm`** the bytes that the shore acknowledges, in any order, even if their item has left.
   Do this before planning again, since each batch offers whatever isn't confirmed.
4. **`save`** a snapshot and store it, for `restore` to read after a restart.
5. **`collect`** the items that have left, as delivered, replaced, expired or thinned, and delete
   their files. `add` is refused while `capacity.items` of them are uncollected.

This program goes round once. Save it as first.c, in the project's folder.
```c
#include <stdio.h>
#include "outbox.h"

int main(void) {
  outbox_Team teams[] = {{.allowance = 300, .carry_limit = 600}, {.allowance = 100, .carry_limit = 200}};
  outbox_Capacity capacity = {.bytes = 1000000, .items = 1000};
  outbox_OutboxOrProblem made = outbox_Outbox_new(&capacity, (outbox_TeamSlice){teams, 2});
  if (made.kind != outbox_OutboxOrProblem_ok) return 1;
  outbox_Outbox *box = &made.ok;

  int64_t now = 0;
  outbox_Item items[] = {
    {.team = 0, .size = 5000, .deadline = now + 3600},
    {.team = 1, .size = 5000, .deadline = now + 3600},
    {.team = 1, .size = 40, .deadline = now + 60, .is_urgent = true},
  };
  for (int i = 0; i < 3; i++) {
    if (outbox_Outbox_add(box, &items[i], now).kind != outbox_IntOrProblem_ok) return 1;
  }

  outbox_PieceListOrProblem pieces = outbox_Outbox_plan(box, 400, now);
  if (pieces.kind != outbox_PieceListOrProblem_ok) return 1;
  for (size_t i = 0; i < pieces.ok.size; i++) {
    outbox_Piece piece = pieces.ok.data[i];
    printf("send %lld bytes of item %lld\n", (long long)piece.size, (long long)piece.id);
    // Once the shore has acknowledged them:
    outbox_Outbox_confirm(box, piece.id, piece.offset, piece.size);
  }
  outbox_drop_PieceList(&pieces.ok);

  outbox_U8List snapshot = outbox_Outbox_save(box);
  printf("store a snapshot of %zu bytes\n", snapshot.size);
  outbox_drop_U8List(&snapshot);

  outbox_DepartureList gone = outbox_Outbox_collect(box);
  for (size_t i = 0; i < gone.size; i++) printf("delete item %lld\n", (long long)gone.data[i].id);
  outbox_drop_DepartureList(&gone);
  outbox_drop_Outbox(box);
}
```
Build the library, which takes a minute or two to prove, and run the program.
```sh
stet release outbox.stet --lib c -o out
cc -O2 -iquote out first.c out/outbox_rt.c out/liboutbox.a -pthread -o out/first && out/first
```
```text
send 40 bytes of item 3
send 300 bytes of item 1
send 60 bytes of item 2
store a snapshot of 302 bytes
delete item 3
```
hosts/c/cruise.c is a fuller daemon on a simulated cruise, and builds the same way. out/outbox.h
describes every type and call, including `totals`, `unconfirmed_bytes` and `carry`, which report on
the outbox, an item and a team.

## The finer points
NOTES.md has the exact rules for ties, rounding and rare cases.

**Order.** Items marked `is_urgent` go before the rest, which are called *routine*. Within each of
those two groups, items marked `is_essential` go first, and then those with the earliest deadlines.
Being essential gets an item's team no more bytes.

**Expiry.** An item expires at the first `add`, `plan`, `plan_ahead` or `expire` after its deadline.

**Sharing.** A team's *share* of each budget is in proportion to its allowance. It pays for the bytes
that are confirmed, and carries the rest of its share forward, up to its limit. Its share and carry
together are its *credit*. What one team can't use goes to the others as *spare* bytes. A team never
owes for spare or urgent bytes beyond its credit.

**Thinning.** An item with a `reading` is *thinnable* unless it's urgent, essential or partly
confirmed. When space is short, readings are dropped from the team that has the most for its
allowance, evenly along its largest series. An item is refused as `full` only if it wouldn't fit with
every thinnable reading gone.

**Replacing.** An item can name an outdated one of its team's in `replaces`. That one leaves, even if
it's partly delivered. Name the latest version. If the old item is waiting and essential, the new one
is essential too.

**Patient items.** Mark each version `is_patient` if a whole report that's a little old is better
than none, but not if it corrects the old one. If any of the old one is confirmed, and thinning can
make room for both, it's then *left to finish*, and the new one waits in its own place.

**Planning ahead.** If the timetable is known, call `plan_ahead` in place of `plan`, with the time and
routine bytes of each coming window, including the rest of the present one. A team is expected to get
the same fraction of those as it has of this batch's routine bytes, and that's its *reach*. A routine
item that's out of reach at its deadline is *set back*: it keeps waiting, but goes after the equally
essential routine items. The answer's `set_back` says how many bytes each is `short_by`, so that its
team can send something smaller. Each call judges anew. Free the answer with `outbox_drop_Batch`.

**Poor links.** If a window may lose bytes or close early, split it into several batches. Gaps are
then filled before their item is replaced, and fewer pieces are cut off.

**Restarts.** A restored outbox knows nothing after its snapshot. It forgets later items and reuses
their ids, sends later-confirmed bytes again, and may report a departure twice. So also store a
snapshot before sending new items.

**Errors.** A bad number gives an `outbox_Problem`. Use an outbox from one thread at a time.

## Limits
### Items and room
- A full outbox refuses even an urgent, essential item, if it's full of what can't be thinned. No
  space is reserved for a team.
- An essential item can still be set back, expire, or be replaced by one with any deadline. Give it
  the deadline `INT64_MAX` to have it never expire.
- One wrong time expires items for good, even in an `add` that's refused as `full`.
- A replacement that takes the old item's place in line does so whatever its size. It isn't urgent
  unless it's marked so.
- An item that's left to finish may arrive after a newer version, or never finish and use its team's
  bytes until it expires. So give such reports a real deadline, or name the old one again in an
  unmarked item. Naming only the latest version doesn't replace it.
- An item that's left to finish keeps its room. So more of any team's readings may be thinned,
  including the patient item itself, and a later item may be refused as `full`.
- Readings are only thinned for space. With more room they expire in blocks. With a 4 KB reading each
  minute, due in 48 hours, and 60 KB sent every 90 minutes, the longest hole in what arrived was 8
  minutes with an outbox of 1 MB, and 76 minutes with 20 MB.
- With room for fewer than two readings of each series, whole series may never be sent.
- In a full outbox, a reading that's larger than its team's part of the room can be thinned while
  that team's share of the link goes unused.
- Running out of memory aborts the process, unless the call is in `outbox_TRY`. In `outbox_TRY` with
  a heap it loses the outbox, even in `save`.

### The link
- `plan` can waste an overloaded link. If a team's items need more than one window and come faster
  than they go, each gets its turn just before its deadline, and expires half sent. `plan_ahead` is
  meant for this.
- Reach is only an estimate, since carries, urgent traffic and what's waiting all change. An item
  that's set back may still arrive, and one that isn't may still expire. List only the bytes that are
  likely to arrive, less framing, losses and urgent traffic. With too many, items are begun that can't
  finish, and with too few, items are set back that could have.
- Some items are never set back or warned of: urgent ones, those of a team with no routine bytes in
  the batch, and those due after the last listed window. An empty window extends the list.
- Essential items that come faster than their team's share carries them, as when a large one keeps
  being replaced, keep its other items of that urgency from being sent.
- A team that marks everything urgent can keep all routine data off the link.
- An allowance is a weight, not a cap, so a team may send more than its share.
- Every team pays for lost bytes by allowance, whoever's they were. A team that loses more than the
  others makes it up from its carry, so one with a small limit can't.

### Choosing carry limits
Busy teams share the link by their allowances, with three exceptions in which carry limits count too.
- **Lasting urgent traffic** fills the other teams' carries, which then decide how they divide what's
  left. So make the limits proportional to the allowances, or the larger teams lose more than their
  part.
- **Windows that keep closing early** cut off the team whose pieces come last, until it has carried
  enough to take more of a batch. With a small limit it may get nothing. Any team can come last, so
  give each a limit of at least `budget × bytes cut off ÷ bytes that arrive`, even if others are idle.
  That's one budget if windows close halfway. The shares may take hundreds of batches to settle. With
  urgent traffic as well, limits may not be enough, and smaller batches help.
- **A team whose own bytes keep being lost,** as when its file can't be read, pays nothing for them.
  So its carry grows and it takes more of each batch, and only a smaller limit holds it back. The same
  goes for a team with little to send whose pieces are always cut off, and the others may then share
  unevenly.

### Times
These are from hosts/c/load_test.c, run as `load_test 1000000`, and were up to three times as long on
another machine.
- With a million items waiting, `plan` takes under half a second, and `plan_ahead` up to twice as long
  as `plan`, with one window or a thousand. The process peaks near 700 MB while saving and restoring.
- An `add` takes 1 to 3 µs for each reading that it chooses to thin. It may choose thousands of small
  ones, and spare them all once it has chosen a large one. Beside 1,200,000 readings of 100 bytes,
  adding one of 3.5 MB took 9 ms and one of 17 MB took 240 ms, although each thinned just one. Adding
  an item of half the capacity can take a few seconds.
- A `confirm` takes longer the more gaps its item has after those bytes. Filling 250,000 gaps in order
  took 22 µs each on average, or 48 µs if they were all in the latest batch.

## What's proved
These hold for every call that returns, on an outbox from `new` or `restore`, but not across a restore
of an older snapshot. The C header lists the `every pub method` claims as "not proved". They're proved
of each call that they cover, as `stet prove outbox.stet --list-claims` shows.

### Batches, from both `plan` and `plan_ahead`
- A batch never exceeds its budget. It uses all of it, or else holds every unconfirmed byte.
- It holds only unconfirmed bytes of waiting items, and none twice. A confirmed byte stays confirmed.
- Urgent pieces come first, and there's a routine piece only if no urgent byte is left out.
- Essential pieces come first among those of their urgency, and a team has another piece of that
  urgency only if none of its essential bytes is left out. In the same way, an item that's set back
  yields to the equally essential routine items that aren't.
- `set_back` is in order of id, with no item twice. Each is a waiting routine item that's due by the
  last window, and its team is given correctly and has routine bytes in the batch.
- Windows don't change the urgent pieces, any team's number of bytes, or the outbox's state apart
  from its record of the pieces. Only a bad budget or a bad list is refused, and that changes nothing.

### Items
- Every accepted item is waiting, or is reported by `collect` once with one fate, and `totals` counts
  it accordingly. The waiting items never exceed the capacity, in bytes or in number.
- An invalid item is refused. A valid one that fits beside what's waiting is accepted, unless too
  many departures are uncollected. The patient mark never changes whether its item is accepted.
- An item is delivered just when all of it is confirmed while it's still waiting. One that leaves
  between `plan` and `confirm` keeps its other fate, even if the shore has all of it.
- An item only expires after its deadline, and a successful call that's given the time leaves none
  overdue. It's only replaced by an accepted item of its team that names it.
- An item is only thinned by an `add` whose item didn't fit, and never if it would fit afterward. A
  team loses no reading while its thinnable ones, counting any new one, are within its allowance's
  part of the room that unthinnable items leave, both in bytes and in number.
- A patient item leaves the one that it names with its progress, place and deadline, if that's partly
  confirmed, isn't overdue, and both can be made to fit. Without the mark or the room, it's replaced.
- An essential item waits until it's delivered, overdue or replaced, and what replaces it or leaves
  it to finish is essential.

### Shares within one batch
- A team's share is its exact proportion, rounded up or down, and its carry never exceeds its limit.
- Urgent bytes are divided first, and then routine ones. Teams with bytes to send get them in
  proportion to their remaining credit, and after that by allowance, to within a byte each.
- Newly confirmed bytes come off their own team's credit and no other's, and no longer count as lost.
  If their item has left, that goes for just those in the latest batch. No debt is carried.
- A batch that filled its budget and is wholly lost changes no carry.

### Snapshots
`save` encodes the whole state, and `restore` keeps all that it decodes, including the uncollected
departures in their order.

## What's checked on every call
Only thinnable items are thinned. An index proposes what to thin, and each proposal is checked, so a
fault in the index would abort the call rather than drop another item. It's proved that nothing is
thinned without that check. The rules for essential items and those left to finish rest on it.

## What's only tested
Most of this is compared with a byte-by-byte model over random runs, in tests/model.tests.
- **Sharing over many batches** is tested, including what's carried after an unused share or a loss,
  and which teams keep pace (see NOTES.md).
  - Over hundreds of confirmed batches, up to 16 busy teams each stay within as many bytes of their
    shares as there are teams, and 12 equal ones within one byte.
  - If the link loses the same part of each team's bytes, each stays within 180 bytes of its share
    over 60 batches of 50,000.
  - The advice on carry limits works for two teams of 3:1. With early closing and up to six teams,
    some idle or light, no busy one falls behind by more than its limit and 2 bytes a batch of 1,000.
- **Order by deadline** is tested, and so is the place of an item that names another.
- **Which items are set back,** and by how much, is tested. `plan_ahead` leaves out no item that
  `plan` would send whole. For a lone team, the size of an item that's set back changes no other
  warning, and with a true timetable and no more adds, each item arrives in time or is warned of.
- **The rest of `add`** is tested: which `Problem` an invalid item gets, that expiry, replacement and
  thinning make room, that a patient item replaces one with nothing confirmed, and that no other item
  is made essential.
- **Which readings are thinned,** from which team, and how evenly, is tested.
- **Restoring** is tested. A snapshot from this version or an earlier one is accepted and behaves like
  the outbox that was saved, and a damaged one is refused.
- **The C interface** and the example above are tested, and so is that no call aborts, even with the
  largest numbers.
