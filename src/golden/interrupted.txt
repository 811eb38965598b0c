Stripes
stripe  overhead     safe up to
   6+3     50.0%  16.00% a year
  14+3     21.4%   4.07% a year

Conversion calendar
start       end         batch  from    to     read  written  note
2020-03-31  2020-04-04  ash     6+3  14+3   8.0 PB   1.7 PB  saves space
2020-04-04  2020-04-10  birch   6+3  14+3  10.0 PB   2.1 PB  saves space
2020-04-21  2020-05-04  ash    14+3   6+3   8.0 PB   4.0 PB  due at once
2020-04-23  2020-04-30  birch  14+3   6+3  10.0 PB   5.0 PB  due at once

Batches
batch  arrives     days  drives  failed     data  space saved  days below target
ash    2020-01-01   130  36,500     254   8.0 PB         2.8%                 15
birch  2020-01-01   130  36,500     487  10.0 PB         1.7%                  9

Days below the protection target
start       end         batch  days  stripe  worst rate  note
2020-04-20  2020-05-04  ash      15    14+3       6.00%
2020-04-22  2020-04-30  birch     9    14+3      15.00%

Summary
space saved   2.2% against 6+3 throughout, or 584.0 TB on an average day
conversions   4 finished, 0 cut short
traffic       36.0 PB read, 12.9 PB written
busiest day   2.0 PB of the 2.0 PB allowed
below target  15 of 130 days
