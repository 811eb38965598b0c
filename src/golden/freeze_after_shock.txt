Stripes
stripe  overhead     safe up to
   6+3     50.0%  16.00% a year
  10+3     30.0%   7.07% a year
  14+3     21.4%   4.07% a year
  20+3     15.0%   2.24% a year
  30+3     10.0%   1.13% a year

Conversion calendar
start       end         batch  from    to     read  written  note
2020-03-31  2020-04-06  ash     6+3  14+3  10.0 PB   2.1 PB  saves space
2020-04-28  2020-05-05  ash    14+3   6+3  10.0 PB   5.0 PB  due at once

Batches
batch  arrives     days  drives  failed     data  space saved  days below target
ash    2020-01-01   140  36,500     470  10.0 PB         2.7%                 16

Days below the protection target
start       end         batch  days  stripe  worst rate  note
2020-04-20  2020-05-05  ash      16    14+3      12.00%

Summary
space saved   2.7% against 6+3 throughout, or 405.6 TB on an average day
conversions   2 finished, 0 cut short
traffic       20.0 PB read, 7.1 PB written
busiest day   2.0 PB of the 2.0 PB allowed
below target  16 of 140 days
