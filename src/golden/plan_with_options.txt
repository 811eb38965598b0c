Orders for 2025-03-01
batch  from   to              bytes  note
birch   4+2  8+2  10000000000000000  saves space

Stripe lines for tomorrow
birch  stripe 8 since 2025-03-01

Retreats ahead
none

Summary
batches           2 in service, 0 retired
traffic today     10.0 PB of the 20.0 PB allowed
allowance needed  none
