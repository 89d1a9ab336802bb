# A grocer in Bengaluru moves its shop to a new system, a group at a time.

function place_order   writes orders stock  reads prices customers
function ship_order    writes shipments     current orders  takes 60ms
function restock       writes stock
function set_price     writes prices
function edit_address  writes customers     reads pin_codes

at 0ms call place_order every 10ms for 3s
at 0ms call ship_order restock set_price edit_address every 25ms for 3s

# Prices move cleanly.
at 200ms move set_price

# Moving restock takes two more functions with it, and the new system dies halfway.
at 1s      move restock
at 1030ms  crash new for 300ms

# The team has second thoughts about prices, on a bad network.
at 2s  lose 40% for 500ms
at 2s  duplicate 30% for 500ms
at 2s  delay 30ms for 500ms
at 2s  retreat set_price
