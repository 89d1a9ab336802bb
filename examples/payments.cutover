function pay      writes ledger
function balance  current ledger

at 0s call pay balance every 50ms for 2s
at 1s move pay
at 1020ms crash new for 300ms
