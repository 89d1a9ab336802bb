#!/bin/sh
# No script makes the real nodes break a rule. So this builds copies of the program, each with one
# bug, and expects the command to name the broken rule and exit with 1. It starts in an empty folder.
set -eu
project=$(dirname "$0")/..

cat > functions <<'END'
function pay writes ledger
function check current ledger
function browse reads ledger
END

# Takes a file in src/, a sed command that puts the bug in it, the cues, and the end of a BROKEN line.
sabotage() {
  printf '%b\n' "$3" | cat functions - > script
  "$PROGRAM" run script > out || { echo "the real program failed on: $3"; exit 1; }

  rm -rf copy && mkdir copy && cp -R "$project/src" "$project/examples" "$project/package.stet" copy
  sed "$2" "$project/src/$1" > "copy/src/$1"
  if cmp -s "$project/src/$1" "copy/src/$1"; then echo "'$2' no longer changes $1"; exit 1; fi
  (cd copy && stet build src/main.stet --dev -o broken) > out 2>&1 || { cat out; exit 1; }

  code=0
  timeout 20 copy/broken run script > out || code=$?
  if [ "$code" != 1 ] || ! grep -qxF -- "  BROKEN  $4" out; then
    echo "after '$2', expected exit code 1 and '$4', but got $code and:"
    tail -8 out
    exit 1
  fi
}

# Both systems start as the owner.
sabotage cluster.stet 's/Backend(:modern)/Backend(:legacy)/' \
  'at 0s crash new for 1ms' \
  'No table had two writing systems at once: at 1ms, both systems held group 1'

# The plan forgets current reads.
sabotage plan.stet 's/^  @writes + @current$/  @writes/' \
  'at 0s call pay\nat 1s call check' \
  'Functions only ran where their group was: at 1.025s, ledger was in both group 1 and group 2'

# A lookup that was taken during a pause goes on running after the handover.
sabotage backend/moving.stet '/^  @drop_lookups(edit out)$/s/@drop_lookups(edit out)/if false { & }/' \
  'at 0s call pay\nat 0s move pay\nat 20ms call check' \
  'Functions only ran where their group was: at 45ms, check ran on old'

# Every table looks empty.
sabotage backend/calls.stet 's/rows: system\[group\].replica.rows(name).size/& * 0/' \
  'at 0s call pay\nat 1s call check' \
  'Reads that had to be current saw every change: at 1.025s, check saw a stale copy of ledger'

# Every table is read from the first group.
sabotage backend/calls.stet 's/rows: system\[group\]/rows: system[group * 0]/' \
  'function stock writes items\nfunction shop reads items\nat 0s call stock\nat 1s call shop' \
  "Other reads saw every change that had reached their system: at 1.025s, shop didn't see what old holds of items"

# A repeated entry is applied again.
sabotage replica.stet 's/if shipment.position != @log.size/if shipment.position > @log.size/' \
  'at 0s duplicate 100% for 1s\nat 0s call pay' \
  'Each copied change was applied once, and none echoed: at 30ms, new applied call 1 again'

# A call is answered, but its change isn't saved.
sabotage backend/calls.stet 's/if not function.writes.is_empty()/if function.writes.size > 1/' \
  'at 0s call pay' \
  "No call's change was lost or made twice: at 25ms, old's log of group 1 wasn't what it had made and copied"

# The console orders every group to stay, which only shows once the run is over.
sabotage orders.stet 's/number + 1, target,/number + 1, target: if target == :modern { :legacy } else { target },/' \
  'at 0s move pay' \
  "Every pause ended, and every group is where it was last ordered: at 5ms, group 1 wasn't on new alone"

# The console never hears that its order was saved, so it would repeat it forever.
sabotage orders.stet 's/side => side != from/side => side != from or side == :modern/' \
  'at 0s move pay' \
  'Every pause ended, and every group is where it was last ordered: at 7s, the nodes were still retrying, so the run was stopped'

# The timer for a limit is set for twice as long.
sabotage backend/moving.stet 's/out.wake(length,/out.wake(length * 2,/' \
  'at 0s call pay\nat 0s move pay limit 50ms\nat 20ms crash new for 1s' \
  'No owner kept a group paused beyond its limit: at 115ms, group 1 had been kept paused 50ms beyond its limit'
