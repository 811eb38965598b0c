Orders for 2025-03-01
batch  from    to             bytes  note
ash    14+3  10+3   499999999000000  due at once
birch  14+3   6+3  1500000001000000  due at once
elm    14+3  10+3                 0  paused

Stripe lines for tomorrow
ash    stripe 14 to 10 done 4499999999000000
birch  stripe 6 since 2025-03-01

Retreats ahead
batch  stripe  ceiling  safe up to  to move  due         start by    note
birch    14+3    8.76%       4.07%   1.5 PB  2025-03-01  2025-03-01  1 day late
ash      14+3    8.76%       4.07%   9.0 PB  2025-03-01  under way   6 days late
cedar    14+3    6.92%       4.07%   9.0 PB  2025-03-01  2025-03-01  10 days late
hazel    14+3    3.47%       4.07%  90.0 PB  2025-05-12  2025-03-21
elm      14+3    2.67%       4.07%  14.6 PB  2025-08-17  under way

Summary
batches           5 in service, 0 retired
traffic today     2.0 PB of the 2.0 PB allowed
allowance needed  1520833333347223
