# Ship To Shore Outbox
A bounded outbox for a research ship's satellite link, as a library for a daemon written in C. The
daemon keeps the radio, the clock and the payload files. The library keeps the queue: it replaces
outdated reports, thins routine readings evenly when space runs short, remembers which bytes the
shore has confirmed, and shares each byte budget among the science teams.

## Using it
Save this as first.c.
```c
#include <stdio.h>
#include "outbox.h"

int main(void) {
  outbox_Team teams[] = {{.allowance = 300, .carry_limit = 600}, {.allowance = 100, .carry_limit = 200}};
  outbox_Capacity capacity = {.bytes = 1000000, .items = 1000};
  outbox_OutboxOrProblem made = outbox_Outbox_new(&capacity, (outbox_TeamSlice){teams, 2});
  if (made.kind != outbox_OutboxOrProblem_ok) return 1;
  outbox_Outbox *box = &made.ok;

  int64_t now = 0;
  outbox_Item items[] = {
    {.team = 0, .size = 5000, .deadline = now + 3600},
    {.team = 1, .size = 5000, .deadline = now + 3600},
    {.team = 1, .size = 40, .deadline = now + 60, .is_urgent = true},
  };
  for (int i = 0; i < 3; i++) {
    if (outbox_Outbox_add(box, &items[i], now).kind != outbox_IntOrProblem_ok) return 1;
  }

  outbox_PieceListOrProblem batch = outbox_Outbox_plan(box, 400, now);
  if (batch.kind != outbox_PieceListOrProblem_ok) return 1;
  for (size_t i = 0; i < batch.ok.size; i++) {
    outbox_Piece piece = batch.ok.data[i];
    printf("send %lld bytes of item %lld\n", (long long)piece.size, (long long)piece.id);
    // Once the shore has acknowledged them:
    outbox_Outbox_confirm(box, piece.id, piece.offset, piece.size);
  }
  outbox_drop_PieceList(&batch.ok);

  outbox_DepartureList gone = outbox_Outbox_collect(box);
  for (size_t i = 0; i < gone.size; i++) printf("delete item %lld\n", (long long)gone.data[i].id);
  outbox_drop_DepartureList(&gone);
  outbox_drop_Outbox(box);
}
```
```sh
stet release outbox.stet --lib c -o out
cc -O2 -iquote out first.c out/outbox_rt.c out/liboutbox.a -pthread -o out/first && out/first
```
```text
send 40 bytes of item 3
send 300 bytes of item 1
send 60 bytes of item 2
delete item 3
```
hosts/c/cruise.c is a fuller daemon on a simulated cruise, which also lists its coming windows. It
builds the same way. out/outbox.h describes every type and call.

| `outbox_Outbox_…` | What it does |
|-|-|
| `new` | Makes an outbox with a capacity and a list of teams |
| `add` | Registers an item and returns its id. Give it a `reading` to let it be thinned, and `is_patient` to let the item that it `replaces` finish |
| `plan` | Returns the pieces to send for a budget: urgent first, then essential first, then earliest deadline first |
| `plan_ahead` | Does the same given the coming windows, and sets back the items that can't finish in time |
| `confirm` | Records bytes that the shore has, in any order |
| `collect` | Returns each item that has left, once, as delivered, replaced, expired or thinned |
| `expire` | Expires overdue items. `add`, `plan` and `plan_ahead` do this too |
| `totals`, `unconfirmed_bytes`, `carry` | Report on the outbox, an item and a team |
| `save`, `restore` | Turn the whole state into checksummed bytes, and back |

- **Sharing.** Each budget is divided in proportion to the allowances. A team pays for the bytes that
  are confirmed, and carries the rest of its share forward, up to its limit. What it can't use goes
  to the others. Bytes that are planned and never confirmed come off every team's share in
  proportion. A budget counts payload only, so subtract the radio's framing first.
- **Order.** Among the urgent items, and again among the routine ones, essential items go first. That
  settles what a team's bytes are spent on, and the order of the pieces. It gets a team no more bytes
  in a batch, and a routine essential item still waits behind every urgent one.
- **Planning ahead.** Give `plan_ahead` the windows that come after the batch, in order, each with a
  time and the routine bytes that it should carry. The rest of the present window can be listed at the
  present time. A team is expected to get the same fraction of them as it has of this batch's routine
  bytes, and that's its *reach*. A routine item that's out of reach at its deadline is *set back*: it
  goes last among the essential routine items, or among the others, and keeps waiting. No team's bytes
  change. The result has the `pieces`, and lists in `set_back` each such item's `id`, `team` and the
  bytes that it's `short_by`, so that the team can send something smaller. Free it with
  `outbox_drop_Batch`. Each call judges anew, so an item may be listed by many.
- **Patient items.** Set `is_patient` on each version of a report that may be renewed before it has
  all been sent, if a whole report that's a little old is better than none. If any byte of the item
  that it `replaces` is confirmed, that one is *left to finish*, with its progress, place and deadline.
  The new one waits in its own place, and is essential if the old one is. Readings are thinned to
  make room for both, and if that wouldn't be enough, the old one is replaced after all. The mark
  speaks for one add, and doesn't protect the item that carries it. Leave it off if the old version
  is wrong or useless, as when the new one corrects it.
- **Thinning.** When space is short, readings go from the team that has the most thinnable bytes for
  its allowance, or the most thinnable readings if only the count of items is short. So a team loses
  none while it's within its allowance's part of the room that unthinnable items leave, both in bytes
  and in number. The team's largest series is thinned first, evenly along its length.
- **One batch at a time.** Each batch offers again whatever isn't confirmed, so pass on a batch's
  acknowledgments before planning the next. On a lossy link, split a window into several batches, so
  that gaps are filled before the item is replaced. Do the same if a window may close early, since
  the last pieces are then cut off: those that aren't essential, and are set back or have the latest
  deadlines.
- **Collect regularly.** `add` is refused while `capacity.items` departures are uncollected.
- **Restarts.** A restored outbox knows nothing after its snapshot: it sends later-confirmed bytes
  again, and reuses later ids. So store a snapshot before sending new items or deleting files.
- **Errors.** A bad number gives an `outbox_Problem`. Running out of memory aborts the process,
  unless the call is in `outbox_TRY`. Use an outbox from one thread at a time.

NOTES.md has the finer rules.

## Limits
- **`plan` can waste an overloaded link.** If a team's items need more than one window and come
  faster than they go, each gets its turn just before its deadline, and expires half sent. Use
  `plan_ahead` if the timetable is known.
- **Reach is only an estimate.** A team's fraction of one batch changes with carries, urgent traffic
  and what the others have waiting, and new items may go ahead of its old ones. So an item that's set
  back may still arrive, and one that isn't may still expire. **List only the bytes that are likely to
  arrive,** less framing, losses and urgent traffic. With too many, items are begun that can't finish,
  and with too few, items are set back that could have.
- **Some items are never set back or warned of:** urgent ones, those due after the last listed window,
  and those of a team with no routine bytes in the batch. So list windows up to the deadlines that
  matter. An empty window extends the list.
- **An item that's left to finish may never finish,** and may then use its team's bytes until it
  expires. So give such reports a real deadline, or name the old one again in an unmarked item.
  Naming only the latest version doesn't replace it. It may also arrive after a newer version.
- **An item that's left to finish keeps its room.** So more readings may be thinned, including a
  patient item that's a routine reading, and a later item may be refused as `full`.
- **An essential item can still be set back, expire, or be replaced** by one with any deadline. Give
  it the deadline `INT64_MAX` to have it never expire.
- **Essential items can hold up the rest of their team's.** If they come faster than the team's share
  carries them, as when a large one keeps being replaced, the team's other items of that urgency
  aren't sent.
- **A full outbox refuses even an urgent, essential item,** if it's full of what can't be thinned.
  Nothing else is dropped to make room, and no space is reserved for a team.
- **Urgent items may use up other teams' shares.** A team that marks everything urgent can keep all
  routine data off the link.
- **An allowance is a weight, not a cap.** A team may send more than its share if others have too
  little to send.
- **Every team pays for lost bytes,** by allowance, whoever's bytes they were. A team that loses more
  than the others makes it up from its carry, so one with a small limit can't.

### Choosing carry limits
Busy teams share the link by their allowances, with two exceptions in which carry limits count too.
- **Lasting urgent traffic.** The other teams' carries fill up, and then decide how they divide what's
  left. So make the limits proportional to the allowances. With one large limit for all, the teams
  with the larger allowances lose more than their part.
- **Windows that keep closing early.** The team whose pieces come last is cut off until it has
  carried enough to take more of a batch, and with a small limit it may get nothing. Any team's can
  come last, since another's essential items go first. So give each a limit of at least
  `budget × bytes cut off ÷ bytes that arrive`. That's one budget if windows close halfway, and three
  if a quarter arrives. The shares may take hundreds of batches to settle.

If both go on at once, limits may not be enough. Smaller batches then leave less to be cut off.

## What's proved
These hold for every call that returns, on an outbox that came from `new` or `restore`. What's said of
a batch holds for both `plan` and `plan_ahead`.
- **Budget.** A batch never holds more bytes than its budget, and no byte is in it twice. It uses all
  of the budget, or else holds every unconfirmed byte.
- **Never sent again.** A batch holds only bytes of waiting items that haven't been confirmed, and a
  confirmed byte stays confirmed.
- **Urgent first.** Urgent pieces come first, and a batch has a routine piece only if it has every
  unconfirmed urgent byte.
- **Essential first.** Essential pieces come first among the urgent ones, and again among the routine
  ones. A batch has a byte of a team's non-essential item only if it has every unconfirmed byte of
  that team's essential items of the same urgency.
- **Set back goes last.** The items that `plan_ahead` lists come last among the essential routine
  pieces, and again among the other routine ones. A batch has a byte of one only if it has every
  unconfirmed byte of its team's equally essential routine items that aren't listed.
- **Warned once.** The list is in order of id, with no item twice. Each is a waiting routine item
  that's due by the last window, and has its own team, which has routine bytes in the batch. Which of
  those items are set back, and by how much, is only tested.
- **Windows cost nobody a byte.** With any list that it accepts, `plan_ahead` gives the same urgent
  pieces as `plan` would, gives each team as many routine bytes, and leaves the outbox in the same
  state, with the same departures and carries. It refuses a bad budget first, and then just the lists
  that NOTES.md describes, and a refusal changes nothing.
- **Accounted for.** Every accepted item is waiting, or is reported by `collect` once with one fate.
  The counts of waiting, delivered, replaced, expired and thinned items add up to the number
  accepted, and each departure is counted once, under its own fate.
- **Refused for a reason.** A valid item that fits beside what's waiting is accepted, unless too many
  departures are uncollected, and an invalid one is refused. That expiry, replacement and thinning
  make room for one that doesn't fit is only tested.
- **Leaves for a reason.** An item is delivered when, and only when, all of it is confirmed. It only
  expires when a call gives a time after its deadline, and an `add`, `plan`, `plan_ahead` or
  `expire` that succeeds leaves no overdue item waiting. It's only replaced by an accepted item of
  its team that names it. It's only thinned by an `add` whose item didn't fit beside what was waiting
  before the call, and never if it would fit in the room that's left afterward.
- **Left to finish.** When an accepted item names one that's waiting and isn't overdue, the old one
  stays if the new one is patient, some of the old one is confirmed, and the new one fits beside all
  that's neither overdue nor thinnable. It then keeps its confirmed bytes, place and deadline, and
  isn't reported. That it isn't thinned rests on the run-time check below. In every other case it's
  replaced. Either way, the new one is essential if the old one is. Its place is only tested.
- **The mark gets no item refused.** An `add` is accepted with the patient mark just when it would be
  without. That's about the one call, and not later ones.
- **Essential items stay.** One waits until it's delivered or overdue, or until an item that's also
  essential replaces it. That it isn't thinned rests on the run-time check below.
- **Thinned fairly.** A team loses no reading while its thinnable readings, counting any new one, are
  within its allowance's part of the room that unthinnable items leave, both in bytes and in number.
  Which of the other teams loses each reading is only tested.
- **Bounded.** The waiting items never exceed the capacity, in bytes or in number.
- **Shares, in one batch.** A team's credit is what it carries, up to its limit, plus its exact
  share of the budget rounded up or down. A team with urgent bytes left behind has had its due of the
  urgent bytes beside each other team, to within a byte each: by credit until its own is used, and by
  allowance after that. The same goes for routine bytes. Fairness over many batches is only tested.
- **Paid for once.** A confirmation takes the bytes that are new off the credit of the item's team,
  down to 0, and off no other team's.
- **Nobody gains by a loss.** If a batch fills its budget and none of it is confirmed, each team's
  carry stays as it was. How a partial loss is shared is only tested.
- **Restarts.** `save` encodes the whole state, and `restore` keeps all that it decodes, including
  the uncollected departures in their order. That decoding gives back what was encoded is only
  tested, and so is that `restore` accepts what `save` wrote.

**The C header says that some claims are "not proved", and they are proved.** It says so of each of
`Outbox`'s `every pub method` claims, on which several of the rules above rest. But
`stet prove outbox.stet --list-claims` shows each as proved in every method that it covers, and
`stet release` refuses a method that breaks one. Such a claim is about the calls that change an
outbox, so it doesn't cover a daemon that swaps its outbox for another, as it does when it restores
an older snapshot.

## What's checked at run time
Essential, urgent and partly confirmed items, and any that aren't readings, are never thinned. An
index proposes what to thin, and each proposal is checked on every call, so a fault in the index would
abort the call rather than drop such an item. It's proved that nothing is thinned without that check.

## What's only tested
- That rounding doesn't add up. Over hundreds of confirmed batches, up to 16 busy teams each stay
  within as many bytes of their shares as there are teams, and 12 equal ones within one byte.
- That busy teams get their allowances of what arrives, when a link loses the same part of each
  team's bytes. Over 60 batches of 50,000 bytes, each stays within 180 bytes of its share.
- The advice on carry limits, for two teams of 3:1.
- That items which are equally urgent and essential go by deadline, apart from being set back.
- Which items are set back, and by how much. Also that `plan_ahead` leaves out no item that `plan`
  would send whole, and that with one team and a true timetable, each item arrives in time unless
  it's warned of, so long as no more are added.
- That with no item marked patient, answers and snapshots are what they were before there was a mark.
- Which `Problem` an invalid item gets.
- Which readings are thinned, and that thinning is even.
- That a restored outbox behaves like the saved one, and a damaged snapshot is refused.
- That no call aborts, even with the largest numbers, and the C interface itself.

Most of what's only tested is compared with a byte-by-byte model over random runs, with restarts, in
tests/model.tests.

hosts/c/load_test.c times each call. With a million items waiting, an `add` that thins one reading
takes under 10 µs, `plan` about half a second, and the process peaks near 700 MB while saving and
restoring. `plan_ahead` takes up to twice as long as `plan`, with one window or a thousand. Adding an
item of half the capacity can take a few seconds, even if it's then the only one that's thinned. A
`confirm` takes longer the more gaps its item has: about 10 µs with 250,000.
