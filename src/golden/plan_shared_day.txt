Orders for 2025-03-01
batch  from    to             bytes  note
ash     6+3  14+3  2000000000000000  saves space

Stripe lines for tomorrow
ash  stripe 6 to 14 done 204000000000000000

Retreats ahead
none

Summary
batches           1 in service, 0 retired
traffic today     2.0 PB of the 2.0 PB allowed
allowance needed  none
