Orders for 2025-03-01
none

Stripe lines for tomorrow
none

Retreats ahead
batch  stripe  ceiling  safe up to  to move  due         start by    note
birch    14+3    3.98%       4.07%   9.0 PB  2025-03-11  2025-03-21  13 days late
cedar    14+3    1.56%       4.07%  45.0 PB  2025-12-31  2025-11-12

Summary
batches           2 in service, 0 retired
traffic today     0 B, frozen through 2025-03-20
allowance needed  211764705882353
