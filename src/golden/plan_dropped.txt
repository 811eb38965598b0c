Orders for 2025-03-01
batch  from    to             bytes  note
ash     6+3  14+3                 0  abandoned: too little history
birch   6+3  14+3                 0  abandoned: the forecast worsened
cedar  14+3  10+3                 0  abandoned: too few drives
cedar  14+3   6+3   900000000000000  due at once
elm    10+3   6+3                 0  abandoned: too few drives
hazel   6+3  14+3  2100000000000000  saves space

Stripe lines for tomorrow
ash    stripe 6
birch  stripe 6 since 2024-09-01
cedar  stripe 6 since 2025-03-01
elm    stripe 10
hazel  stripe 6 to 14 done 3100000000000000

Retreats ahead
batch  stripe   ceiling  safe up to   to move  due         start by    note
cedar    14+3  1946.04%       4.07%  900.0 TB  2025-03-01  2025-03-01  1 day late
larch    14+3     1.24%       4.07%    4.5 PB  2026-02-08  2026-01-30
elm      10+3         -           -         -  -           -           too few drives

Summary
batches           6 in service, 0 retired
traffic today     3.0 PB of the 3.0 PB allowed
allowance needed  15697674418605
