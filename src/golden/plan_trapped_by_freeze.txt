Orders for 2025-03-01
batch  from    to  bytes  note
ash     6+3  14+3      0  abandoned: the forecast worsened

Stripe lines for tomorrow
ash  stripe 6

Retreats ahead
none

Summary
batches           1 in service, 0 retired
traffic today     0 B of the 2.0 PB allowed
allowance needed  none
