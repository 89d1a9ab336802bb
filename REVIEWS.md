# Reviews

## 2027-01-08, after lookups were added

**No bug was found.**

### What was tried
- 24,000 random scripts with lookups, limits and latencies of 1ms to 60ms, many with tied times.
  Half had crashes and message faults. None broke a rule, each call was answered once unless its
  router crashed, and each pause's length and late calls matched a recount from `--trace`.
- The 6,000 of those with one order and no faults, against the program from before lookups. The
  pauses were the same, and no lookup was over a round trip later than when it was held.
- 30,000 odd spellings of times, none of which caused a panic. Also times of a year, empty scripts,
  names that look like keywords, stray line ends, bad arguments and a full disk.
- Large scripts: 20,000 functions in a group, 20,000 orders, 20,000 crashes, 200 routers, 600,000
  changes to catch up, and a day's outage. The slowest took 15s, for 200,000 calls under `delay 5s`.
- Two slips, planted in a copy, that `stet prove` let through and the tests caught. In one, a
  repeated call drops out of the drain, so a handover can stop a call that writes. In the other, a
  system ignores each order after its first. README.md no longer calls those parts proved.

### For the owner to decide
README.md or NOTES.md allows each of these, but they could hurt. Each script begins with:

    function pay writes ledger
    function balance current ledger

1. **One lost message holds a router's lookups for the rest of a pause.** Here 164 of the 360
   lookups are late, by up to 1.84s, though old is up and taking them. Without the last line, none
   is. A 1ms crash of r1 does much the same. The ticket allows both, but it's the blank screen that
   it set out to end. Should a router find out sooner that a paused owner takes lookups?

       at 1s call pay
       at 1s move pay
       at 1020ms crash new for 2s
       at 1100ms call balance every 5ms for 1800ms
       at 1205ms lose 100% from r1 to old for 1ms

2. **So does stale news of the owner,** which is the open question in NOTES.md. Here all 360 lookups
   are late, by up to 1.945s, though r1's link is sound again before the first of them.

       at 0s move pay
       at 0s lose 100% to r1 for 1020ms
       at 1s call pay via r2
       at 1s retreat pay
       at 1020ms crash old for 2s
       at 1100ms call balance via r1 every 5ms for 1800ms

3. **Under a partial loss, adding a lookup can lengthen a pause with the same seed,** which the
   ticket's first rule, read strictly, forbids. With `--seed 2`, this pauses for 475ms, and for 25ms
   without the lookup, which never crosses the faulty link. It's only the luck of the draw: over
   3,000 seeds the means are 227ms and 223ms. But it misleads anyone who compares two runs. Should
   calls leave the luck of other links alone?

       at 1s call pay
       at 1s move pay
       at 1016ms lose 50% between old new for 5s
       at 1020ms call balance

4. **A long lookup loses all its work at a handover, and more if its refusal is lost.** Here a 25ms
   pause makes a call late by 30.05s, and no "meanwhile" line says why, since those leave out faults
   of routers and their links. Should they list those too?

       function statement current ledger takes 30s
       at 1s call pay
       at 1s move pay
       at 1020ms call statement via r1
       at 1035ms lose 100% from old to r1 for 1ms

5. **A crash just before a handover defeats a limit, a retreat and lookups alike.** This pauses for
   600.005s, and holds all 60 lookups. Earlier tickets accept that a handover is never taken back.

       at 1s move pay limit 50ms
       at 1011ms crash new for 10m
       at 2s retreat pay
       at 2s call balance every 1s for 60s

Two smaller things: `--trace` says that an owner "stops taking calls" though it goes on taking
lookups, and an order's whole line is printed for each group that it names, so one `move` of 3,000
separate functions makes a 52 MB report.

## 2027-01-08, again, looking where that review didn't

**No bug was found.**

### What was tried
- 20,000 random scripts with several groups, many orders and latencies of 1ms to 700ms, three in
  four with faults. They had 46,000 pauses, of which 3,000 reached a limit, and 8,600 put-offs. The
  groups matched a separate model. A recount from `--trace` matched each handover's tries and changes
  left, the put-offs, the "meanwhile" and "over its limit" lines, and the totals, repeats and lag.
  No owner paused before it had served its time after a limit, and `--trace` never changed a report.
- 8,000 scripts without lookups, most with faults, against the program from before lookups, and the
  4,000 without limits against the one from before limits. Every trace and report was the same.
- A script read through a link, a loop of links and a pipe, given twice over, in UTF-16, and with odd
  spaces. Also a report piped back in, a closed input and output, and the extreme seeds.
- Long runs. A day of 1.7 million calls took 4s, 500,000 `call` lines 7s, and a function that writes
  300 tables 3s for 10,000 calls. For the slow ones, see 6 below.

### For the owner to decide
README.md or NOTES.md allows each of these, but they could hurt. Each script begins with:

    function pay writes ledger

1. **A table spelled with other capitals is silently another table.** Here `refund` stays on old
   while `pay` moves, and every check is ok. If the real database ignores case, the plan gives one
   table two writers. Only NOTES.md says that case matters. Should such a pair be refused?

       function refund writes Ledger
       at 0s call pay refund every 10ms for 2s
       at 1s move pay

2. **A slow link can stall a move for as long as it's slow, and the report doesn't say why.** New is
   up, and no message is lost, yet the pause begins at 600.064s, with no line between it and the
   order. With 16 of the seeds from 1 to 20, it waits for the fault to end. A wait for a system
   that's down gets no line either. Should a long catch-up have one, as a put-off does?

       at 0s call pay every 10ms for 10m
       at 0s delay 2s between old new for 10m
       at 1s move pay

3. **Calls that never overlap can put a move off until they stop,** with no faults. The owner looks
   once a round trip, and here it misses the gap every time, so the move is put off for 598.9s.
   Ordered at 1020ms, it's put off for 800ms. README.md only warns of calls that overlap.

       latency 50ms
       function balance current ledger takes 970ms
       at 0s call balance every 1s for 10m
       at 1s move pay limit 200ms

4. **An order that "changes nothing for this group" can bring a pause forward.** The report says
   that of the last line here. But it cuts short the 10s that old has to serve after reaching its
   limit, so the second pause begins at 13.005s, and not at 21.015s. Should the words differ, or
   should a repeated order leave that time alone?

       at 0s call pay every 10ms for 30s
       at 1s move pay limit 10s
       at 1020ms crash new for 11s
       at 13s move pay limit 10s

5. **An idle group can be given to a system that has been down for seconds.** The last review's 5
   needed a crash just before the handover. With no calls to drain, one delayed answer will do,
   however old it is. Here new crashes at 1.011s and is given the group at 3.886s. The pause lasts
   597s, and the retreat can't end it. Should an old answer count as a sign of life?

       at 0s delay 20s from new to old for 1015ms
       at 1s move pay
       at 1011ms crash new for 10m
       at 20s call pay every 1s for 60s
       at 30s retreat pay

6. **Retries without backoff make more than outages slow to play.** With 100 calls a second, ten
   minutes of `delay 5m` took 58s and 900 MB, and an hour of `lose 95%` took 27s. An hour of
   `lose 100% from r1` took 2s with 10 moves and retreats, and 34s with 400. With 3,600 it was
   stopped after 150s, though those take 2s without the fault. README.md only warns of outages and
   put-offs.
