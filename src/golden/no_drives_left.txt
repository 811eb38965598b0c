Stripes
stripe  overhead     safe up to
   6+3     50.0%  16.00% a year
  14+3     21.4%   4.07% a year

Conversion calendar
start       end         batch  from    to     read  written  note
2020-03-31  2020-04-06  ash     6+3  14+3  10.0 PB   2.1 PB  saves space
2020-04-06  2020-04-12  birch   6+3  14+3  10.0 PB   2.1 PB  saves space
2020-04-21  2020-04-28  birch  14+3   6+3  10.0 PB   5.0 PB  due at once

Batches
batch  arrives     days  drives  failed     data  space saved  days below target
ash    2020-01-01   130  36,500  36,500  10.0 PB         4.6%                 19
birch  2020-01-01   130  36,500     378  10.0 PB         1.0%                  9

Days below the protection target
start       end         batch  days  stripe  worst rate  note
2020-04-21  2020-05-09  ash      19    14+3       1.00%  fewer drives than pieces
2020-04-20  2020-04-28  birch     9    14+3      12.00%

Summary
space saved   2.8% against 6+3 throughout, or 842.4 TB on an average day
conversions   3 finished, 0 cut short
traffic       30.0 PB read, 9.3 PB written
busiest day   2.0 PB of the 2.0 PB allowed
below target  20 of 130 days
