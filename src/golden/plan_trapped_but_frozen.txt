Orders for 2025-03-01
batch  from    to  bytes  note
ash     6+3  14+3      0  paused

Stripe lines for tomorrow
none

Retreats ahead
none

Summary
batches           1 in service, 0 retired
traffic today     0 B, frozen through 2026-03-01
allowance needed  none
