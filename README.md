# Piecemeal Legacy Cutover

This program lets a team rehearse replacing an old application a few functions at a time. You list
the tables that each function reads and writes. It works out which functions have to move together
as a group, plays your script of calls, moves, retreats and faults on simulated routers and systems,
and explains each group and each pause. It touches no real system.

## Running a script

This script is examples/payments.cutover. It moves `pay` to the new system, which crashes during the
move.

    function pay      writes ledger
    function balance  current ledger

    at 0s call pay balance every 50ms for 2s
    at 1s move pay
    at 1020ms crash new for 300ms

Build the program, and play the script:

    stet build
    tmp/main run examples/payments.cutover

It prints this report:

    2 functions in 1 group, played with seed 1

    Group 1: pay, balance
      Tables that move with it
        ledger  written by pay; needed current by balance
      Orders and pauses
        1s      move pay, which takes 1 other function along
        1.015s  paused for 325ms, until new took over and began copying to old
                - 10ms to drain 2 running calls
                - 310ms waiting to hear from new
                - 5ms to hand over, in 1 try, with 0 changes left to copy
                - meanwhile: at 1.02s crash new for 300ms
                - 6 calls were late, by up to 295ms
      In the end
        runs on  new
        calls    80 answered
        changes  21 copied to new, 19 to old

    Checks
      ok  No table had two writing systems at once
      ok  Functions only ran where their group was
      ok  Reads that had to be current saw every change
      ok  Other reads saw every change that had reached their system
      ok  Each copied change was applied once, and none echoed
      ok  No call's change was lost or made twice
      ok  Every pause ended, and every group is where it was last ordered

`balance` moved too, because it needs the ledger current. The group paused until the new system was
back, and six payments were *late*, which means that they took longer than their usual time. Faults
during or after a pause can add to that delay, so the pause may not have caused all of it.

Use `plan` in place of `run` to see only the groups. With `run`, `--seed 7` changes which messages
the faults hit, and `--trace` prints every step. Give `-` to read the script from standard input.
The program exits with 1 if a run broke a rule, 2 for a bad script or command, and 101 if its output
couldn't be written. There's a larger script in examples/shop.cutover.

## Writing a script

| Line | Meaning |
|-|-|
| `function NAME [writes TABLE...] [current TABLE...] [reads TABLE...] [takes TIME]` | `current` reads have to see every change, and plain `reads` may lag. A call takes 20ms by default. |
| `routers NAME...` | The default is `r1 r2`. |
| `latency TIME` | How long a message takes. The default is 5ms. |
| `at TIME call FUNCTION... [via ROUTER] [every TIME for TIME]` | Calls each function, once or repeatedly. |
| `at TIME move FUNCTION... [limit TIME]` | Orders their groups to the new system. All groups start on the old one. A limit bounds each group's pause. |
| `at TIME retreat FUNCTION... [limit TIME]` | Orders them back, even in the middle of a move. |
| `at TIME crash NODE for TIME` | A system or a router loses all that isn't on disk. |
| `at TIME lose N% [LINKS] for TIME` | Loses messages. `100%` cuts the link. |
| `at TIME duplicate N% [LINKS] for TIME` | Delivers messages twice. |
| `at TIME delay TIME [LINKS] for TIME` | Delays each message by up to that long, which reorders them. |

A TIME is whole milliseconds, up to a year, such as `250ms`, `1.5s` or `2m`. Only the one after `at`
can be zero, and a limit has to be at least one latency. A NODE is `old`, `new`, a router, or the
`console` that sends the team's orders. LINKS is `from NODE`, `to NODE`, both of those, or
`between NODE NODE`, and every link has a system at one end. Without LINKS, a fault hits every link.
The first three kinds of line may come anywhere, and `routers` and `latency` only once. `#` starts a
comment. A line ends with a line feed, a carriage return, or the two together.

Names are made of ASCII letters, digits, `_`, `-` and `.`. No function or router may be called old,
new, console, via, every, for, from, to, between or limit, and no function may be called writes,
current, reads or takes. No table may be called write, writes, read, reads, take, takes or current,
in any mix of capitals, and no two tables' names may differ only in capitals.

**Other slips can't be told from names.** `function bill reads rates wirtes ledger` reads three
tables and writes none, so look over the tables that `plan` lists.

## How a group moves

The system that runs a group is its *owner*. It keeps a log of the group's changes, which the other
system copies in batches, and answers for each batch.

1. **Order.** The console repeats the team's order until both systems have saved it.
2. **Catch up.** The owner keeps serving until the other system has answered since the order, and is
   nearly level.
3. **Drain.** The pause begins. The owner finishes its running calls, and routers hold new ones,
   apart from lookups.
4. **Wait to hear.** The owner waits for an answer to a batch that it has sent since the drain. With
   no calls to drain, it skips this step, unless the answer that began the pause was *overdue*,
   which means that it came more than a round trip plus 40ms after its batch was sent.
5. **Hand over.** The owner's last entry in the log gives the group away. The other system applies
   all that's before it and then serves, and the copying runs the other way.

A retreat calls off a move that hasn't been handed over, and otherwise is the same move in reverse.

**Lookups go on during a pause.** A lookup is a function that writes no table, such as `balance`.
The pause doesn't wait for one that begins during it. If that's still running at the handover, it
starts again on the other system, and so is late.

**A limit bounds a pause,** as in `at 1s move pay limit 200ms`. The owner puts the pause off until
each running call will end at least three latencies before the limit runs out, and it looks at that
once a round trip. If it still has the group when the limit runs out, it serves again for as long as
the limit, and then tries again. A later order replaces the limit, even with none.

## What to watch out for

- **Calls can put a limited move off until they stop.** Long calls that always overlap do that. So
  can calls that never overlap, if the gaps between them fall between the owner's looks. With
  `latency 50ms` and `limit 200ms`, a 970ms call each second can do so until the calls stop. To move
  sooner, give the order again with a longer limit, or with none.
- **A pause can still outlast its limit.** A handover is never taken back, so a fault in the
  handover can take a pause over its limit, and so can the owner's crash. The report says by how
  much, and no rule is broken.
- **Long outages, long delays and heavy loss are slow to play,** because retries don't back off. A
  day's outage can take seconds for each group that's waiting, and so can a day for which a limit
  puts a move off. At 100 calls a second, ten minutes of `delay 5m` can take a minute and 900 MB.

## What's proved, and what's only tested

The proofs about groups hold for any list of functions. The others hold for the two systems' real
rules, through any calls, orders and crashes, however messages are lost, repeated or reordered. The
tests put a mishap at each millisecond of a move, and play thousands of random scripts.

**The right functions move together.** It's proved that functions that write the same table, or need
it current, are in one group with that table, and that no group could be split. The proofs take
names as they're spelled. Reading a script, and refusing a table that's spelled two ways, is only
tested.

**A table has one writing system at a time.** It's proved that the two systems never both own a
group or a table, that only the owner runs calls, and that a system only changes a table by copying,
or by a call while it owns that table. That calls, orders and messages go to the right group is only
tested.

**Current reads see every change.** It's proved that a call reads the tables that it needs current
from its own group, and that the owner has every row that the other system has. That a plain read
sees what its system holds is only tested.

**No change is lost, made twice or echoed.** It's proved that a call adds one row to each table that
it writes and to no other, that no call's change is in a table twice or is dropped from a log, and
that a system only sends changes that it made itself. That a call is answered at most once, and only
after its change is made, is only tested.

**A move doesn't cut calls off.** It's proved that a drain begins with all the running calls, gains
no others, and is over as soon as none is left in it. It's also proved that a call only stops by
ending, by a crash, or at a handover that sends its router a refusal. That a drain waits for every
one of its calls, so that a handover only stops lookups that were taken during the pause, is only
tested.

**A group isn't given to a system that's long gone.** It's proved that an owner never hands over on
an answer to a batch from before its drain was over, even after a restart, and that it skips the
wait to hear just if no call is running and the answer isn't overdue. Each answer says when its
batch was sent, and that it says so truly is only tested. It's also only tested that no group pauses
for a system that has been down since before the order, or is given to one that has been down since
before its drain's last call ended, or since more than a round trip plus 40ms before its pause.

**A pause keeps to its limit.** It's proved that a pause takes the limit of the owner's saved order
and keeps it, and that after a drain the owner only hands over with a latency of it left. It's
proved too that a paused owner that's up has a timer set for the limit, serves again when that
rings, and lets no message but a later order with another side or limit cut that serving time short.
These are only tested:
- The saved order is the latest that the owner has heard, even after a crash.
- The timer rings on time, so by the time a limit runs out, an owner that has stayed up has given
  the group away or is serving it. Without crashes or message faults, no pause outlasts its limit or
  is ended by it.
- The serving time is as long as the limit, and only such an order or a restart ends it early.
- A pause is put off for just the calls that are too long.

**Lookups are answered during a pause.** It's proved that a paused owner takes any new lookup and no
other call, and that an owner tells any router that asks whether it's serving or has paused. It's
also proved that an answer to a batch sent since the drain gives the group away if it's in time for
any limit, whatever lookups are running. These are only tested:
- Lookups that are taken during a pause never make it longer. This isn't tried with delays, or
  faults that hit only some messages.
- Without faults, only a handover makes a lookup late. Without a later order either, it's at most a
  round trip later than if it had been held.
- While an owner is up and paused, a router that's up and whose links are sound holds a lookup for
  two round trips plus 40ms at most.

**Groups don't disturb each other.** It's proved that a step for one group changes nothing that any
node holds for another. That a move makes no other group's calls late is only tested, and not with
delays, or faults that hit only some messages.

**Every move finishes.** This is only tested, since the proofs only say what can't happen. Once the
faults are over, every pause ends, every change is copied, and every call is answered unless its
router crashed. Once the calls are over too, each group is where it was last ordered.

**The report is true.** This is only tested. Its figures are worked out again from random runs'
messages and disks, and no pause is blamed for time that a call lost more than a latency before it
began. When a put-off began, and whose calls it names, are only held to the calls in runs with no
faults.

**The proofs take some things for granted.** A crash leaves the disk as its last transaction left
it, copied entries only arrive as they were sent and for the same group, and a call's timer rings at
most once and not after a crash. That the simulator keeps to this is only tested, as is its network.

**Every run is also checked as it plays.** An audit compares the systems' disks with a record kept
as if by one system, and times each pause against any limit. Its verdicts are the report's "Checks",
and a run that's still retrying long after the last fault is reported as broken. test/sabotage.sh
plants a bug for each verdict, to show that it's noticed. If a call ever ended that wasn't running,
or outside its function's group, the program would stop with exit code 101.

## Finding your way in the code

src/plan.stet finds the groups. The nodes' rules are in src/backend.stet and src/backend/ (a
system), src/replica.stet (its disk), src/router.stet and src/orders.stet (the console).
src/pair.stet proves what spans both systems, src/world.stet plays a script, and src/audit.stet
checks it. NOTES.md has the rules' small print. To check a change, run `stet prove` and
`stet test --scripts`.
