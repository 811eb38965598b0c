Orders for 2025-03-01
none

Stripe lines for tomorrow
none

Retreats ahead
batch  stripe  ceiling  safe up to  to move  due         start by    note
cedar    14+3    1.55%       4.07%   7.5 PB  2026-01-01  2025-12-21
ash       6+3        -           -        -  -           -           failing too fast
birch     6+3        -           -        -  -           -           too few drives
fir       6+3        -           -        -  -           -           failing too fast

Summary
batches           5 in service, 0 retired
traffic today     0 B of the 2.0 PB allowed
allowance needed  24509803928105
