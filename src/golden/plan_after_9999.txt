Orders for 9999-12-01
none

Stripe lines for tomorrow
none

Retreats ahead
batch  stripe  ceiling  safe up to  to move  due          start by     note
ash      14+3    1.55%       4.07%  21.0 PB  10000-10-01  10000-09-13

Summary
batches           1 in service, 0 retired
traffic today     0 B of the 2.0 PB allowed
allowance needed  68852459022951
