# Notes

## Open questions
- Do two functions move together if both need a table current that no function writes? They do
  here, as the spec's words say, although such a table could never be stale.
- May the team force a retreat while the system that owns the group is down? Not here, since that
  system may hold changes that were never copied. The retreat waits until it's back.

## Rules that always hold
1. No table can be written by both systems at once.
2. Functions that write the same table, or need it current, move together, and nothing else has to.
3. A read that must be current sees every change that has been made to its table.
4. A copied change is applied once, and is never sent back to the system that made it.
5. No call's change is lost or made twice, whatever is retried, moved or moved back.
6. Once the faults are over, every pause ends, and each group is where the team last ordered it.
