Stripes
stripe  overhead     safe up to
   6+3     50.0%  16.00% a year
  14+3     21.4%   4.07% a year

Conversion calendar
start       end         batch  from    to     read   written  note
2020-03-31  2020-04-01  birch   6+3  14+3   2.0 PB  428.6 TB  saves space
2020-04-01  2020-04-07  ash     6+3  14+3  10.0 PB    2.1 PB  saves space
2020-04-21  2020-04-22  birch  14+3   6+3   2.0 PB    1.0 PB  due at once
2020-04-22  2020-04-30  ash    14+3   6+3  10.0 PB    5.0 PB  due at once

Batches
batch  arrives     days  drives  failed     data  space saved  days below target
ash    2020-01-01   125  36,500     318  10.0 PB         2.0%                 11
birch  2020-01-01   125  36,500     317   2.0 PB         2.9%                  3

Days below the protection target
start       end         batch  days  stripe  worst rate  note
2020-04-20  2020-04-30  ash      11    14+3      12.00%
2020-04-20  2020-04-22  birch     3    14+3      12.00%

Summary
space saved   2.2% against 6+3 throughout, or 387.2 TB on an average day
conversions   4 finished, 0 cut short
traffic       24.0 PB read, 8.6 PB written
busiest day   2.0 PB of the 2.0 PB allowed
below target  11 of 125 days
