Orders for 2024-12-22
batch  from    to  bytes  note
ash     6+3  14+3      0  paused
birch   6+3  10+3      0  abandoned: too little history

Stripe lines for tomorrow
birch  stripe 6

Retreats ahead
none

Summary
batches           2 in service, 0 retired
traffic today     0 B, frozen through 2025-01-05
allowance needed  none
