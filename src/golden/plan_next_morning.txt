Orders for 2025-03-02
batch  from    to             bytes  note
ash     6+3  14+3   200000000000000  saves space
birch  14+3  10+3  3800000000000000  due in 10 days

Stripe lines for tomorrow
ash    stripe 6 to 14 done 200000000000000
birch  stripe 10 since 2025-03-02

Retreats ahead
batch  stripe  ceiling  safe up to  to move  due         start by    note
birch    14+3    3.98%       4.07%   3.8 PB  2025-03-12  under way
cedar    14+3    1.56%       4.07%  45.0 PB  2026-01-01  2025-12-13

Summary
batches           4 in service, 1 retired
traffic today     4.0 PB of the 4.0 PB allowed
allowance needed  380000000000000
