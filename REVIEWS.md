# Reviews

## 2027-01-07, of commit bd8ea90
Two bugs: one in sharing the link, and a small one in speed. No call aborted, no item went
unaccounted for, and no batch broke its budget or held a confirmed byte.

### What was tried
All of it called the release build through its C interface.
- 8.7 million random calls, against a model written for this review, and against a twin outbox that
  never restarted. They had patient items, windows, ties, extreme numbers and a clock that went back.
  All agreed. The model didn't work out each team's part of a batch.
- Shares, for 400 sets of busy teams over 2,000 confirmed batches each. None ended 2 bytes off.
- A month of hourly patient reports, of 21 to 150 KB. As many arrived as the link could carry.
- Thinning of readings that came in order, reversed, shuffled, tied and in mixed sizes.
- Snapshots that were cut short, doubled or had a bit flipped, and ones from five earlier versions.
- A million items, a million series, 100,000 teams, and an item with 250,000 gaps.
- README.md's example and the sample daemon, under the sanitizers.

### Bug 1: a team that replaces a report while it's being sent takes the other teams' shares
**Input.** Make an outbox of 1,000,000,000 bytes and 1,000 items, with two teams that each have an
allowance of 1 and a carry limit of 40,000. Every item is routine and not essential. Team 1 adds
100,000,000 bytes, due `INT64_MAX`. Team 0 adds a report of 20,000 bytes, due 3,600. Then, at each
time from 0 to 99:
1. `plan` 20,000 bytes.
2. Team 0 adds another such report, which replaces its last.
3. `confirm` every piece of the batch, and `collect`.

**Right answer.** Each team gets about 1,000,000 bytes. SPEC.md shares the link by allowance, and
carries only a team's unused share. Rule 7 in NOTES.md has two exceptions, and neither applies, since
nothing is urgent and no window closes early. Every byte arrives, and is acknowledged before the next
batch, as README.md asks.

**What it did.** Team 0 got 1,638,051 bytes, and team 1 got 361,949. Team 0 used all of its share in
the first batch, and yet `carry(0)` was then 5,000, and grew to 40,000. Team 1's part of a batch went
10,000, 8,000, 6,897 and on down to 3,333. With carry limits of 1,000,000, it fell to 1,401.

It's the same with `plan_ahead`, or with patient reports. Each team gets exactly 1,000,000 if steps 2
and 3 are swapped, or if the carry limits are 0. An occasional replacement did little harm: with a
report of 8,000 bytes beside a backlog, team 1 got 998,000 if it was replaced during every other
batch, and 613,334 if during each.

**Bytes that are never acknowledged do it too.** Give two equal teams carry limits of 2,000 and one
large item each, and plan 500 batches of 1,000 bytes. Confirm only team 1's pieces, as when team 0's
file can't be read. `carry(0)` is 250 after the first, although rule 7 says that lost bytes earn
nobody any credit. Team 1 gets 84,765 bytes in place of 250,000. README.md does say that every team
pays for lost bytes, so this case may be meant. If so, it's a third exception to rule 7.

### Bug 2 (minor): an `add` that thins one reading can take far longer than README.md says
**Input.** Make an outbox of 200,000,000 bytes and 2,000,000 items, with two equal teams. Team 1 adds
57 readings of 3,500,000 bytes in one series. Team 0 adds 1,200,000 of 100 bytes in one series.
Collect. Team 1 then adds 20 more of its readings, and each of those adds thins exactly one.

**Right answer.** README.md says that with a million items waiting, such an add takes under 10 µs. It
only warns of an item of half the capacity, and these are under 2% of it.

**What it did.** They took 8.5 ms each. With readings of 17,000,000 bytes (11 to begin with) they took
235 ms, and with 3,000,000 (66 to begin with) 7 µs.

### For the owner to decide
README.md or NOTES.md allows each of these, and each could hurt a user. All were run.
1. **The patient mark can lose both versions of a reading.** In 200 bytes, team 0 has a reading of
   100 with one byte confirmed, and team 1 has a reading of 1 byte. A patient reading of 100 that
   names the first is accepted and thinned at once, and the old one may then expire. Without the mark,
   the new one waits. The ticket says that the latest report matters most.
2. **The patient mark can get a later item refused.** In 200 bytes, leave a report of 100 to finish
   beside its next version, also of 100. A third version of 101 bytes is refused as `full`, and so is
   another team's urgent, essential item of 1 byte. Without the marks, both are accepted.
3. **An outdated report can arrive after its correction.** Item 1 is left to finish by item 2, which
   an urgent, unmarked item 3 then replaces. The shore gets item 3, and then item 1. An item can only
   name one other, so one correction can't withdraw both.
4. **A hopeless report holds up its successor under `plan`.** At 100 bytes a batch, one of 10,000
   bytes that was left to finish took 51 batches and expired, while its successor of 100 waited.
5. **An item that arrived whole can be reported as thinned, expired or replaced,** if an `add` comes
   between `plan` and `confirm`. For example, plan an item at its deadline, add another a second
   later, and confirm the first. It's reported as expired.
6. **After a restore, a late acknowledgment can deliver the wrong item.** Save, add item 1, restore,
   and add an essential item of the same size, which is also item 1. The first one's acknowledgment
   marks the second as delivered, unsent. Storing a snapshot before sending, as README.md says,
   avoids this.
7. **One team's item can clear out every other team's readings.** With allowances of 100:1, the small
   team added an item as large as the outbox. All of the large team's readings were thinned, and its
   urgent, essential item of 1 byte was refused.
8. **A replacement can leave neither version.** A routine reading replaced a waiting item, and was
   thinned by the same add. An essential item with no deadline was replaced by one that then expired.
9. **An item can expire with no warning from `plan_ahead`,** if urgent bytes fill each batch before
   its deadline. And an essential item that can't finish still takes the bytes that another item
   needs: one of 1,000 bytes, due 10, got one of 10 bytes, due 100, set back as 790 short, although
   200 bytes of windows came after the first would have expired.
10. **Acknowledgments that come one batch late halve the link.** 100 batches of 1,000 bytes carried
    50,000 different bytes.

The limits that were settled earlier are as README.md gives them. A team got nothing beside one whose
items were all urgent, or with a carry limit of 0 when windows closed halfway. On an overloaded link,
`plan` delivered 20 files where `plan_ahead` delivered 457.

## 2027-01-07, second review, of commit 1b50583
One new bug, in sharing the link. The code is the same as for the review above, so its two bugs are
still open. This one looked where that one didn't.

### What was tried
All of it called the release build through its C interface.
- Shares with idle and nearly idle teams, up to five busy ones, random packet loss, bursts of urgent
  items, and windows that close early at a fixed or a random point.
- Which readings reach the shore over 30 days, while thinning, sending and expiry all go on.
- Eight outboxes on eight threads, one outbox handed through 200 threads, and a fork. Each ended with
  the same snapshot as a plain run. Memory stayed at 5 MB over 20 million adds.
- Running out of memory in `outbox_TRY`, at 7,812 heap limits. Nothing aborted.
- A snapshot from each of the 11 versions in saved/, and ones with 8 million items or 20 million gaps.
  All were restored.
- Times with shuffled deadlines, series numbers that differ only in their high bits, an outbox that
  once held a million items, and acknowledgments in order, reversed and shuffled.

### Bug: if a team is idle, no carry limit makes up for windows that close early
**Input.** Make an outbox of 1,000,000,000 bytes and 1,000 items, with three teams whose allowances
are 1, 1 and 2, and whose carry limits are each 1,000. Teams 0 and 1 each add a routine item of
100,000,000 bytes, due `INT64_MAX`, in that order. Team 2 adds nothing. Then, at each time from 0 to
9,999, `plan` 1,000 bytes, and confirm the first 500 bytes of the batch.

**Right answer.** Teams 0 and 1 each get about 2,500,000 bytes. They're both busy and have equal
allowances, and NOTES.md says that spare bytes go by allowance too. Early closing is an exception to
rule 7, but README.md's "Choosing carry limits" says that a limit of one budget makes up for windows
that close halfway. It only warns that limits may not be enough if there's urgent traffic as well, and
here there's none.

**What it did.** Team 0 got 3,750,250 bytes, and team 1 got 1,249,750. `carry(1)` ended at 250, well
under its limit, and limits of 1,000,000 or `max_bytes` gave the same bytes. So did `plan_ahead`, and
restarting before each batch.

| With one thing changed | Team 0 | Team 1 | Should be |
|-|-|-|-|
| The allowances are 1, 1 and 1 | 3,337,000 | 1,663,000 | 1:1 |
| They're 1, 1 and 8 | 4,500,100 | 499,900 | 1:1 |
| They're 1, 2 and 3 | 3,333,334 | 1,666,666 | 1:2 |
| Team 1's item is essential | 1,249,750 | 3,750,250 | 1:1 |
| Team 2 adds 20 bytes before each batch, due 10 later | 3,550,270 | 1,249,730 | 1:1 |
| 900 bytes of each batch arrive | 5,000,000 | 4,000,000 | 1:1 |

The two teams get exactly as much as each other if team 2 is busy too, or if whole batches arrive.

### A time in README.md that's too low
It gives about 10 µs for a `confirm` of an item with 250,000 gaps. Send 850,000,000 bytes in packets
of 340, lose every tenth, and then confirm those in order. The first 10,000 took 138 µs each, and all
250,000 took 14 s. On the same machine, load_test's `add` and `plan` met their times. It's too little
beside the time to send such a file to count as a bug.

### For the owner to decide
README.md or NOTES.md allows each of these, and each could hurt a user. All were run, and none is in
the list above.
1. **A larger outbox can leave far longer holes in a series.** A team adds a 4 KB reading each minute,
   due in 48 hours, and the link carries 60 KB every 90 minutes. With an outbox of 1 MB, the readings
   that arrived were at most 8 minutes apart. With 5 MB that was 63 minutes, and with 20 MB it was 76,
   although just as many arrived. Readings are only thinned for space, and otherwise expire in blocks.
   `plan_ahead` did the same.
2. **A team can lose every reading while its share of the link goes unused.** Take an outbox of 1 MB,
   allowances of 9:1, and 120 KB every 90 minutes. The large team adds readings as above. The small
   one only adds a reading of 120 KB a day, due in 48 hours, and its share is 192 KB a day. All 30
   were thinned, since its part of the room is 100 KB. At 90 KB each, all 30 arrived.
3. **Whole series can vanish when there's little room for each.** A team adds 1 KB to each of 50
   series every 10 minutes, due in 48 hours, and the link carries 20 KB every 90 minutes. With room
   for 60 items, series 0 to 9 each got 960 readings through in 30 days, and the other 40 got none.
   With room for 100, each got at least 160.
4. **A large replacement can use a small item's place to make another expire.** Add 1 byte, due 5, and
   100 bytes, due 10. Replace the first by 10,000 bytes, due `INT64_MAX`. With a batch of 100 bytes at
   each time from 0 and a true timetable, the item of 100 was set back and expired. If the large one
   is simply added, both arrive.
5. **A correction of an urgent item isn't urgent** unless it's marked so. It replaced the urgent one,
   and then waited behind routine data.
6. **Two versions of a report can both wait.** If items 2 and 3 each name item 1, item 2 isn't
   replaced, and nothing in the second `add`'s answer says so.
7. **One wrong time expires items for good, even in an `add` that's refused.** With `now` given once in
   milliseconds and not seconds, the add was refused as `full`, and an essential item expired.
8. **Running out of memory in `save` can lose the outbox itself.** README.md offers `outbox_TRY` to
   avoid the abort. With a heap, the next call gave `outbox_HEAP_LOST`, so there was no second chance
   to save. outbox_rt.h says that, but README.md doesn't.
