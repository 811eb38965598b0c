Orders for 2025-03-01
batch  from    to             bytes  note
ash     6+3  14+3                 0  paused
birch   6+3  14+3  2000000000000000  saves space

Stripe lines for tomorrow
birch  stripe 6 to 14 done 3000000000000000

Retreats ahead
none

Summary
batches           2 in service, 0 retired
traffic today     2.0 PB of the 2.0 PB allowed
allowance needed  none
