# Reviews

## 2027-01-08, after lookups were added

**No bug was found.**

### What was tried
- 24,000 random scripts with lookups, limits and latencies of 1ms to 60ms, many with tied times.
  Half had crashes and message faults. None broke a rule, each call was answered once unless its
  router crashed, and each pause's length and late calls matched a recount from `--trace`.
- The 6,000 of those with one order and no faults, against the program from before lookups. The
  pauses were the same, and no lookup was over a round trip later than when it was held.
- 30,000 odd spellings of times, none of which caused a panic. Also times of a year, empty scripts,
  names that look like keywords, stray line ends, bad arguments and a full disk.
- Large scripts: 20,000 functions in a group, 20,000 orders, 20,000 crashes, 200 routers, 600,000
  changes to catch up, and a day's outage. The slowest took 15s, for 200,000 calls under `delay 5s`.
- Two slips, planted in a copy, that `stet prove` let through and the tests caught. In one, a
  repeated call drops out of the drain, so a handover can stop a call that writes. In the other, a
  system ignores each order after its first. README.md no longer calls those parts proved.

### For the owner to decide
README.md or NOTES.md allows each of these, but they could hurt. Each script begins with:

    function pay writes ledger
    function balance current ledger

1. **One lost message holds a router's lookups for the rest of a pause.** Here 164 of the 360
   lookups are late, by up to 1.84s, though old is up and taking them. Without the last line, none
   is. A 1ms crash of r1 does much the same. The ticket allows both, but it's the blank screen that
   it set out to end. Should a router find out sooner that a paused owner takes lookups?

       at 1s call pay
       at 1s move pay
       at 1020ms crash new for 2s
       at 1100ms call balance every 5ms for 1800ms
       at 1205ms lose 100% from r1 to old for 1ms

2. **So does stale news of the owner,** which is the open question in NOTES.md. Here all 360 lookups
   are late, by up to 1.945s, though r1's link is sound again before the first of them.

       at 0s move pay
       at 0s lose 100% to r1 for 1020ms
       at 1s call pay via r2
       at 1s retreat pay
       at 1020ms crash old for 2s
       at 1100ms call balance via r1 every 5ms for 1800ms

3. **Under a partial loss, adding a lookup can lengthen a pause with the same seed,** which the
   ticket's first rule, read strictly, forbids. With `--seed 2`, this pauses for 475ms, and for 25ms
   without the lookup, which never crosses the faulty link. It's only the luck of the draw: over
   3,000 seeds the means are 227ms and 223ms. But it misleads anyone who compares two runs. Should
   calls leave the luck of other links alone?

       at 1s call pay
       at 1s move pay
       at 1016ms lose 50% between old new for 5s
       at 1020ms call balance

4. **A long lookup loses all its work at a handover, and more if its refusal is lost.** Here a 25ms
   pause makes a call late by 30.05s, and no "meanwhile" line says why, since those leave out faults
   of routers and their links. Should they list those too?

       function statement current ledger takes 30s
       at 1s call pay
       at 1s move pay
       at 1020ms call statement via r1
       at 1035ms lose 100% from old to r1 for 1ms

5. **A crash just before a handover defeats a limit, a retreat and lookups alike.** This pauses for
   600.005s, and holds all 60 lookups. Earlier tickets accept that a handover is never taken back.

       at 1s move pay limit 50ms
       at 1011ms crash new for 10m
       at 2s retreat pay
       at 2s call balance every 1s for 60s

Two smaller things: `--trace` says that an owner "stops taking calls" though it goes on taking
lookups, and an order's whole line is printed for each group that it names, so one `move` of 3,000
separate functions makes a 52 MB report.
