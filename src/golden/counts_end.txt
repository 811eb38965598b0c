Stripes
stripe  overhead     safe up to
   6+3     50.0%  16.00% a year
  10+3     30.0%   7.07% a year
  14+3     21.4%   4.07% a year
  20+3     15.0%   2.24% a year
  30+3     10.0%   1.13% a year

Conversion calendar
start       end         batch  from    to    read  written  note
2025-02-26  2025-02-28  ash     6+3  14+3  4.9 PB   1.1 PB  unfinished: the batch's counts end

Batches
batch  arrives     days  drives  failed     data  space saved  days below target
ash    2024-11-28    93  36,500      93  10.0 PB        -0.2%                  0

Days below the protection target
none

Summary
space saved   -0.2% against 6+3 throughout, or -22.8 TB on an average day
conversions   0 finished, 1 cut short
traffic       4.9 PB read, 1.1 PB written
busiest day   2.0 PB of the 2.0 PB allowed
below target  0 of 93 days
