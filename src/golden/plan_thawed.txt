Orders for 2025-01-06
batch  from    to             bytes  note
ash     6+3  14+3  2000000000000000  saves space

Stripe lines for tomorrow
ash  stripe 6 to 14 done 6000000000000000

Retreats ahead
batch  stripe  ceiling  safe up to  to move  due         start by    note
cedar    14+3    1.55%       4.07%   7.5 PB  2025-11-08  2025-10-28

Summary
batches           2 in service, 0 retired
traffic today     2.0 PB of the 2.0 PB allowed
allowance needed  24509803928105
