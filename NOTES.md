# Notes

## Open questions
None.

## Rules that always hold
1. No table can be written by both systems at once, whatever capitals a script spells it with.
2. Functions that write the same table, or need it current, move together, and nothing else has to.
3. A read that must be current sees every change that has been made to its table.
4. A copied change is applied once, and is never sent back to the system that made it.
5. No call's change is lost or made twice, whatever is retried, moved or moved back, and every call
   is answered just once, unless its router crashed.
6. Once the faults are over, every pause ends. Whatever the limits, once the calls are over too,
   each group is where the team last ordered it.
7. A group is never given to a system that has been down since before the last call of its drain
   ended, or since more than a round trip plus 40ms before the pause began, however messages are
   delayed or repeated, and whatever restarts.
8. No pause is blamed for time that a call lost more than one latency before it began.
9. By the time a pause's limit runs out, an owner that has stayed up has given the group away or is
   serving it again. Without crashes or message faults, no pause outlasts its limit or is ended by
   it.
10. Lookups that are taken during a pause never make that pause longer.
11. While an owner is up and paused, a router that's up and whose links are sound never holds a
    lookup for longer than two round trips plus 40ms. Without faults or a later order, no lookup is
    answered more than a round trip later than if it had been held for the whole pause.

## Other rules

### Calls and routers
- Functions that need the same table current move together, even if no function writes it.
- A call reads and writes at the instant that it ends.
- Routers that are up take calls in turn. A call is turned away if its `via` router is down, or all
  are.
- A router's crash cuts off its unanswered calls. Each of those makes its change once or not at all.
- A node tries again after a round trip plus 40ms, and for a call, the time that it takes. It never
  gives up.

### Lookups
- A lookup may run more than once if it's retried.
- A lookup that outlives the pause that took it is then like any other call. It can put off the next
  pause, or be drained by it.
- A router that has restarted, has waited in vain for an answer, or has had a lookup refused, holds
  lookups and asks who is serving. It sends them to any system that says it has paused.
- A lookup that's sent to the former owner after a handover is refused, and goes to the new one.
- A lookup that's lost, or sent to a system that's down, isn't held. It waits to be tried again.

### Moves
- A later order replaces an earlier one, which may then never be carried out.
- A retreat waits while the group's owner is down.
- The wait to hear ends on any answer to a batch sent since the drain, even if it's overdue or
  changes are left to copy. If the other system goes down after that answer, the handover goes
  ahead, and the group stays paused until that system is back.
- An owner that crashes during a drain, or the wait after it, takes calls again when it restarts,
  and begins the move anew.

### Limits
- Calls are never cut off or held back to make room for a pause. So a limit below three latencies
  needs an answer to come when no call is running. If that answer is overdue, the pause still
  begins, with no time to hear again.
- An answer that comes with less than one latency of the limit left doesn't end the pause early. The
  group stays paused until the limit runs out.
- An order that's heard during a pause doesn't excuse the owner from serving after the limit ends
  it.
- An owner compares an order with the latest that it has heard. If it missed one, an order that the
  report says "changes nothing for this group" can still end its time to serve.
- An owner that crashes in the very instant that a limit runs out hasn't stayed up.
- While a limit holds a pause back, the owner looks at overdue and repeated answers too, but only
  the answer to its latest batch brings another batch. So repeats can't multiply.

### The report
- A pause counts each answered call of its group that arrived no later than one latency after it
  ended. The call's delay is how much longer it took than its function's time and a round trip,
  measured as if it had arrived no earlier than one latency before the pause began. It's late if
  that's above zero, and it can be late in more than one pause.
- A pause or a put-off has a "meanwhile" line for each crash of a system, and each fault on the link
  between the two, that it overlaps. So has an order, for the time until its next line, if that's a
  pause or a put-off that begins more than three latencies later.
- "Waiting to hear" lasts from a drain's last call, or from the pause's start if it had none, until
  the handover, or else until the pause ends. A drain is only "cut short" if its calls hadn't all
  ended.
- A handover's tries are the batches that the owner sends from when it gives the group away until
  the other system takes over.
- A put-off gets a line with its length and the functions whose calls were too long. The time that
  an owner has to serve after reaching a limit isn't counted as one.
- A group's first order has no previous one, so a first `retreat` "changes nothing for this group",
  even with a limit. Limits are compared by length, so `1s` is the same as `1000ms`.
- The check on limits is only listed for a script that has one.

### The simulation
- `every A for B` makes its first call at once, and none at the very end of B.
- A fault hits the messages that are sent while it lasts. Overlapping losses each get their chance,
  the longest of overlapping delays applies, and no message arrives more than twice.
- All groups' faults draw on the same random numbers, so changing one group's cues can change which
  of another's messages are hit. So can adding a call, even a lookup during a pause.
- Overlapping crashes keep a node down until the last of them ends.
- Within one instant, restarts come first, then the script's lines in their order, and then the
  rest.
- A run is stopped as broken if it outlasts its script's calls, faults and delays by 100 times the
  longest wait for a call's answer, plus twice its longest limit.
