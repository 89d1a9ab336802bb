# Piecemeal Legacy Cutover

Simulates replacing an old application a few functions at a time. You list the tables that each
function reads and writes. It works out which functions have to move together, plays your script of
moves, retreats, crashes and message faults, and explains each group and each pause.

    stet build
    tmp/main plan examples/shop.cutover    # the groups, and what ties each together
    tmp/main run examples/shop.cutover     # the same, with what happened to each
    tmp/main run examples/shop.cutover --seed 7 --trace

The seed decides which messages the faults hit, `--trace` prints every step, and `-` reads the
script from standard input. It exits with 1 if a run broke a rule, 2 for a bad script or command,
and 101 if its output couldn't be written.

Retries don't back off, so long outages are slow to play. A day's outage can take seconds for each
group that's waiting, and so can a day for which a limit holds a move back.

This is part of the example's report:

    Group 1: place_order, ship_order, restock
      Tables that move with it
        orders     written by place_order; needed current by ship_order
        stock      written by place_order, restock
        shipments  written by ship_order
      Other tables that it reads
        prices     read by place_order; moves with group 2, so it may lag
        customers  read by place_order; moves with group 3, so it may lag
      Orders and pauses
        1s      move restock, which takes 2 other functions along
        1.015s  paused for 365ms, until new took over and began copying to old
                - 50ms to drain 5 running calls
                - 310ms waiting to hear from new
                - 5ms to hand over, in 1 try, with 0 changes left to copy
                - meanwhile: at 1.03s crash new for 300ms
                - 67 calls were late, by up to 365ms

A pause counts each answered call of its group that arrived no later than one latency after the pause
ended. A call's delay is how much longer it took than its function's time and a round trip, measured
as if it had arrived no earlier than one latency before the pause began. It's late if that's above
zero, and "by up to" is the longest such delay. **Faults during or after the pause can still add to
that delay,** so the pause may not have caused all of it. A call can be late in more than one pause.

A pause or a put-off has a "meanwhile" line for each crash of a system, and each fault on the link
between the two, that it overlaps. A move can also stall before either begins. So if the next line
after an order is a pause or a put-off that begins more than three latencies later, the order gets
the "meanwhile" lines for that time:

    1s       move pay
             - meanwhile: at 0s lose 100% between old new for 10s
    10.015s  paused for 5ms, until new took over and began copying to old

## Scripts

| Line | Meaning |
|-|-|
| `function NAME [writes TABLE...] [current TABLE...] [reads TABLE...] [takes TIME]` | `current` reads have to see every change, and plain `reads` may lag. A call takes 20ms by default. |
| `routers NAME...` | The default is `r1 r2`. |
| `latency TIME` | How long a message takes. The default is 5ms. |
| `at TIME call FUNCTION... [via ROUTER] [every TIME for TIME]` | Calls each function, once or repeatedly. |
| `at TIME move FUNCTION... [limit TIME]` | Orders their groups to the new system. All groups start on the old one. A limit bounds each group's pause. |
| `at TIME retreat FUNCTION... [limit TIME]` | Orders them back, even in the middle of a move. |
| `at TIME crash NODE for TIME` | A system or a router loses all that isn't on disk. |
| `at TIME lose N% [LINKS] for TIME` | Loses messages. `100%` cuts the link. |
| `at TIME duplicate N% [LINKS] for TIME` | Delivers messages twice. |
| `at TIME delay TIME [LINKS] for TIME` | Delays each message by up to that long, which reorders them. |

A TIME is whole milliseconds, up to a year, such as `250ms`, `1.5s` or `2m`. A NODE is `old`, `new`,
a router, or the `console` that sends the team's orders. LINKS is `from NODE`, `to NODE`, both of
those, or `between NODE NODE`. Without it, a fault hits every link. `#` starts a comment.
A line ends with a line feed, a carriage return, or the two together.

A table can't be called write, writes, read, reads, take, takes or current, in any mix of capitals,
since that's likely to be a mistyped keyword. **Other slips can't be told from names:**
`function bill reads rates wirtes ledger` reads three tables and writes none. So look over the tables
that `plan` lists.

A script is refused if two tables' names differ only in capitals, such as `ledger` and `Ledger`,
since the database takes them for one table. That goes for tables that are only read, too.

## How a group moves

Each group has one log of changes. Its owner appends to it, and the other system copies it in order.

1. **Order.** The console repeats the team's order until both systems have saved it.
2. **Catch up.** The owner keeps serving until the other system has answered since the order, and
   is nearly level.
3. **Drain.** The pause begins. The owner finishes its running calls, and routers hold new ones,
   apart from [lookups](#lookups).
4. **Wait to hear.** When the last call ends, the owner sends what the other system hasn't confirmed,
   even if that's nothing, and waits for an answer to something that it has sent since. It's still
   the owner, and the group is still paused. With no calls to drain, it skips this step, unless the
   answer that began the pause was late: it came more than a round trip plus 40ms after its batch
   was sent. The wait itself accepts late answers, and a retreat or a limit can end it.
5. **Hand over.** The owner's last entry gives the group away. The other system can only reach that
   entry by applying all those before it. It then serves, and the copying runs the other way.

A retreat calls off a move that hasn't been handed over, and otherwise is the same move in reverse.

The nodes' rules are in src/backend.stet and src/replica.stet (a system and its disk),
src/router.stet and src/orders.stet (the console). src/world.stet and src/network.stet simulate the
rest.

## Lookups

A lookup is a function that writes no table, such as `function balance current ledger`. Scripts need
no word for it. A paused owner goes on taking its group's lookups, and routers go on sending them to
it, until it gives the group away. They run in their usual time, and then aren't late.

The drain is only the calls that were running when the pause began, lookups among them. The pause
doesn't wait for a lookup that it takes later. If a limit or a later order ends the pause, that call
carries on like any other, so it can put off the next pause, or be drained by it.

**A lookup can still be late,** and is then counted like any other call:
- One that's still running when the group is given away is refused, since it could miss the new
  owner's changes. It starts again from the beginning on the other system, once that has taken over.
- One that's sent before its router has heard of the new owner is refused too. Without faults or a
  later order, that costs at most a round trip more than holding it would have.
- One that's lost, or sent to a system that's down, is only tried again after its function's time, a
  round trip and 40ms.
- A router that has restarted, has waited in vain for an answer, or has had a lookup refused, holds
  lookups and asks who is serving. A paused owner answers that it has paused, and then gets them.
  While that owner is up and the router's links are sound, this takes at most two round trips plus
  40ms.

## Limits

`at 1s move pay limit 200ms` limits the pause of each group that it moves. A limit has to be at least
one latency. It's part of the order, so it survives crashes, and a later order replaces it, even with
none. A pause keeps the limit of the latest order that its owner had heard when it began.

**Putting a pause off.** The owner only begins a pause if each running call will end at least three
latencies before the limit runs out: two to hear from the other system, and one to hand over.
Otherwise it goes on serving and catching up, and looks again at each answer, once a round trip. The
report then says how long the move was put off, and whose calls were too long:

    1s       move pay limit 200ms, which takes 1 other function along
    1.015s   put off for 28.81s, by calls of statement
    29.825s  paused for 195ms, until new took over and began copying to old

Calls are never cut off or held back to make room. So **long calls that always overlap put a move off
until they stop.** To move sooner, give the order again with a longer limit, or with none. A limit
below three latencies needs an answer to come when no call is running at all.

**Reaching the limit.** The owner only gives the group away while at least one latency of the limit
is left. If it still has the group when the limit runs out, it takes calls again at that instant. The
order stands, so it tries again, any number of times. But it first serves for as long as that limit,
unless it restarts, or hears a later order with another side or limit than the last one that it
heard.

**A pause can still be too long.** A handover is never taken back, so a fault in the handover can
take a pause over its limit, and so can the owner's crash. The report says by how much, as in "955ms
over its limit of 50ms", and no rule is broken. A script with a limit gets one more check, which is
broken if an owner that stayed up kept a group paused beyond its limit.

## What's proved, and what's tested

**Proved,** for any list of functions (src/plan.stet):
- Functions that write the same table, or need it current, get the same group, and no group could be
  split without breaking that.
- Such a table is in those functions' group, and in no other. Any other table is in no group.

**Proved,** for each step of a node, whatever it's sent (src/backend.stet, src/replica.stet and
src/cluster.stet):
- A system only has calls running while it owns their group.
- A running call only stops by ending, by a crash, or at a handover, which sends its router a
  refusal. That a handover only stops lookups that were taken during its pause is only tested.
- An owner takes any new lookup, even while it's paused, and starts no other call during a pause.
- An owner tells any router that asks whether it's serving or has paused.
- A drain begins with all the calls that are running, and no call joins it later. It's over as soon
  as none is left in it. An answer in time then gives the group away, whatever lookups are running.
- A system only changes a table by copying, or by a call while it owns that table's group. A call
  adds one row to each table that its function writes, and to no other.
- A call reads the tables that it needs current from its own group.
- A system only sends changes that it made itself, so none echoes.
- A pause takes its limit from the owner's saved order, and keeps it. That the saved order is the
  latest that the owner has heard, even after a crash, is only tested.
- After a drain, the owner only gives the group away with at least one latency of that limit left.
- An owner only skips the wait to hear if no call is running and the answer isn't late, and then it
  always does. Each answer says when its batch was sent, and that it says so truly is only tested.
- No message begins a pause while an owner has to serve after a limit, or changes that time, unless
  it's a later order with another side or limit. Such an order ends it. How long that time is, and
  that nothing else but a restart ends it, is only tested.
- A step for one group changes nothing that any node holds for another.

**Proved,** for the two systems together, through any calls, orders and crashes, however their
messages are lost, repeated or reordered (src/pair.stet, which runs the systems' real rules):
- The two systems never both own a group, or a table.
- A call only ends on the system that owns its group.
- The owner's tables have every row that the other system's have.
- No call's change is in a table twice, and none is ever dropped from a system's log.
- An owner never gives a group away on an answer to something that it sent before its drain was
  over, even if it has restarted since. Each answer says when the message that it answers was sent,
  and that it says so truly is only tested.
- While an owner that's up keeps a group paused under a limit, a timer is set for the length of that
  limit, and the owner serves again when it rings. That it rings on time is only tested.

**Where the proofs stop.** They say what can't happen, and not that a call is ever answered or a
move ever made. That a drain waits for every one of its calls to end is only tested.

They take it that a crash leaves the disk as its last transaction left it. Those of the two systems
also take it that copied entries only arrive as they were sent, for the same group, and that a
call's timer rings at most once, and not after a crash. That the simulator (src/world.stet and
src/cluster.stet) keeps to this is only tested.

**Checked at run time:**
- As each call ends, that it was running, and in its function's group. If not, the program stops
  with exit code 101.
- An audit of each run (src/audit.stet) compares the nodes with a record kept as if by one system,
  and ends the report with its verdicts. After each of a system's steps, it looks on that system's
  disk at who owns the group and at the new rows. It times each pause against the script's limit. If
  the nodes are still retrying long after the last fault, the run is stopped, and reported as
  broken.

**Only tested,** mostly by that audit, with a mishap at each millisecond of a move, and with random
storms of functions, routers, calls, orders, limits and faults:
- Calls, orders and messages go to the right group, and plain reads see what their system holds.
- A call is answered at most once, and only after its change has been made.
- Once the faults are over, every pause ends, every change is copied, every call is answered unless
  its router crashed, and each group is where it was last ordered.
- No group pauses for a system that has been down since before the move was ordered, and none is
  given to a system that has been down since before the last call of its drain ended, or since more
  than a round trip plus 40ms before its pause began.
- By the time a limit runs out, an owner that has stayed up has given the group away or is serving
  it. Without crashes or message faults, no pause outlasts its limit or is ended by it.
- A pause is put off for just the calls that are too long, and after reaching a limit, an owner
  serves for as long before it pauses again.
- Lookups that are taken during a pause never make it longer. This is tried with crashes and cut
  links, but not with delays, or faults that hit only some messages.
- Routers go on sending lookups to a paused owner. Without faults, only a handover makes one late,
  and without a later order either, by at most a round trip more than if it had been held.
- While an owner is up and paused, a router that's up and whose links are sound never holds a lookup
  for longer than two round trips plus 40ms.
- No pause is blamed for time that a call lost more than one latency before it began.
- Moving a group makes no other group's calls late. This is tried with crashes and cut links, but
  not with delays, or faults that hit only some messages.
- The report's figures, which src/recount.tests works out again from each storm's messages and
  disks, and the calls that were running as each pause began. When a put-off began, and whose calls
  it names, are only held to the calls in storms with no faults.
- A broken rule is reported and exits with 1. test/sabotage.sh builds the program with a bug for
  each.
- Reading scripts, which includes refusing a table that's spelled two ways. The proofs take names as
  they're spelled.
- The simulated network, and the report's words and "meanwhile" lines.
