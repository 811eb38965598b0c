Orders for 2025-03-01
batch  from    to             bytes  note
birch  14+3  10+3  4000000000000000  due in 10 days

Stripe lines for tomorrow
birch  stripe 14 to 10 done 4000000000000000

Retreats ahead
batch  stripe  ceiling  safe up to  to move  due         start by    note
birch    14+3    3.98%       4.07%   9.0 PB  2025-03-11  2025-03-01  12 days late
cedar    14+3    1.56%       4.07%  45.0 PB  2025-12-31  2025-11-12

Summary
batches           2 in service, 0 retired
traffic today     4.0 PB of the 4.0 PB allowed
allowance needed  9000000000000000
