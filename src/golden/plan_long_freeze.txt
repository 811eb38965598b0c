Orders for 2021-11-11
none

Stripe lines for tomorrow
none

Retreats ahead
batch  stripe  ceiling  safe up to  to move  due         start by    note
ash      10+3    6.67%       7.07%  10.0 PB  2021-12-29  2021-11-24

Summary
batches           1 in service, 0 retired
traffic today     0 B of the 2.0 PB allowed
allowance needed  399600000000000
