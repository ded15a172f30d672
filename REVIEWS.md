# Reviews

## 2027-01-07, of commit bd8ea90
Two bugs: one in sharing the link, and a small one in speed. No call aborted, no item went
unaccounted for, and no batch broke its budget or held a confirmed byte.

### What was tried
All of it called the release build through its C interface.
- 8.7 million random calls, against a model written for this review, and against a twin outbox that
  never restarted. They had patient items, windows, ties, extreme numbers and a clock that went back.
  All agreed. The model didn't work out each team's part of a batch.
- Shares, for 400 sets of busy teams over 2,000 confirmed batches each. None ended 2 bytes off.
- A month of hourly patient reports, of 21 to 150 KB. As many arrived as the link could carry.
- Thinning of readings that came in order, reversed, shuffled, tied and in mixed sizes.
- Snapshots that were cut short, doubled or had a bit flipped, and ones from five earlier versions.
- A million items, a million series, 100,000 teams, and an item with 250,000 gaps.
- README.md's example and the sample daemon, under the sanitizers.

### Bug 1: a team that replaces a report while it's being sent takes the other teams' shares
**Input.** Make an outbox of 1,000,000,000 bytes and 1,000 items, with two teams that each have an
allowance of 1 and a carry limit of 40,000. Every item is routine and not essential. Team 1 adds
100,000,000 bytes, due `INT64_MAX`. Team 0 adds a report of 20,000 bytes, due 3,600. Then, at each
time from 0 to 99:
1. `plan` 20,000 bytes.
2. Team 0 adds another such report, which replaces its last.
3. `confirm` every piece of the batch, and `collect`.

**Right answer.** Each team gets about 1,000,000 bytes. SPEC.md shares the link by allowance, and
carries only a team's unused share. Rule 7 in NOTES.md has two exceptions, and neither applies, since
nothing is urgent and no window closes early. Every byte arrives, and is acknowledged before the next
batch, as README.md asks.

**What it did.** Team 0 got 1,638,051 bytes, and team 1 got 361,949. Team 0 used all of its share in
the first batch, and yet `carry(0)` was then 5,000, and grew to 40,000. Team 1's part of a batch went
10,000, 8,000, 6,897 and on down to 3,333. With carry limits of 1,000,000, it fell to 1,401.

It's the same with `plan_ahead`, or with patient reports. Each team gets exactly 1,000,000 if steps 2
and 3 are swapped, or if the carry limits are 0. An occasional replacement did little harm: with a
report of 8,000 bytes beside a backlog, team 1 got 998,000 if it was replaced during every other
batch, and 613,334 if during each.

**Bytes that are never acknowledged do it too.** Give two equal teams carry limits of 2,000 and one
large item each, and plan 500 batches of 1,000 bytes. Confirm only team 1's pieces, as when team 0's
file can't be read. `carry(0)` is 250 after the first, although rule 7 says that lost bytes earn
nobody any credit. Team 1 gets 84,765 bytes in place of 250,000. README.md does say that every team
pays for lost bytes, so this case may be meant. If so, it's a third exception to rule 7.

### Bug 2 (minor): an `add` that thins one reading can take far longer than README.md says
**Input.** Make an outbox of 200,000,000 bytes and 2,000,000 items, with two equal teams. Team 1 adds
57 readings of 3,500,000 bytes in one series. Team 0 adds 1,200,000 of 100 bytes in one series.
Collect. Team 1 then adds 20 more of its readings, and each of those adds thins exactly one.

**Right answer.** README.md says that with a million items waiting, such an add takes under 10 µs. It
only warns of an item of half the capacity, and these are under 2% of it.

**What it did.** They took 8.5 ms each. With readings of 17,000,000 bytes (11 to begin with) they took
235 ms, and with 3,000,000 (66 to begin with) 7 µs.

### For the owner to decide
README.md or NOTES.md allows each of these, and each could hurt a user. All were run.
1. **The patient mark can lose both versions of a reading.** In 200 bytes, team 0 has a reading of
   100 with one byte confirmed, and team 1 has a reading of 1 byte. A patient reading of 100 that
   names the first is accepted and thinned at once, and the old one may then expire. Without the mark,
   the new one waits. The ticket says that the latest report matters most.
2. **The patient mark can get a later item refused.** In 200 bytes, leave a report of 100 to finish
   beside its next version, also of 100. A third version of 101 bytes is refused as `full`, and so is
   another team's urgent, essential item of 1 byte. Without the marks, both are accepted.
3. **An outdated report can arrive after its correction.** Item 1 is left to finish by item 2, which
   an urgent, unmarked item 3 then replaces. The shore gets item 3, and then item 1. An item can only
   name one other, so one correction can't withdraw both.
4. **A hopeless report holds up its successor under `plan`.** At 100 bytes a batch, one of 10,000
   bytes that was left to finish took 51 batches and expired, while its successor of 100 waited.
5. **An item that arrived whole can be reported as thinned, expired or replaced,** if an `add` comes
   between `plan` and `confirm`. For example, plan an item at its deadline, add another a second
   later, and confirm the first. It's reported as expired.
6. **After a restore, a late acknowledgment can deliver the wrong item.** Save, add item 1, restore,
   and add an essential item of the same size, which is also item 1. The first one's acknowledgment
   marks the second as delivered, unsent. Storing a snapshot before sending, as README.md says,
   avoids this.
7. **One team's item can clear out every other team's readings.** With allowances of 100:1, the small
   team added an item as large as the outbox. All of the large team's readings were thinned, and its
   urgent, essential item of 1 byte was refused.
8. **A replacement can leave neither version.** A routine reading replaced a waiting item, and was
   thinned by the same add. An essential item with no deadline was replaced by one that then expired.
9. **An item can expire with no warning from `plan_ahead`,** if urgent bytes fill each batch before
   its deadline. And an essential item that can't finish still takes the bytes that another item
   needs: one of 1,000 bytes, due 10, got one of 10 bytes, due 100, set back as 790 short, although
   200 bytes of windows came after the first would have expired.
10. **Acknowledgments that come one batch late halve the link.** 100 batches of 1,000 bytes carried
    50,000 different bytes.

The limits that were settled earlier are as README.md gives them. A team got nothing beside one whose
items were all urgent, or with a carry limit of 0 when windows closed halfway. On an overloaded link,
`plan` delivered 20 files where `plan_ahead` delivered 457.
