Stripes
stripe  overhead     safe up to
   6+3     50.0%  16.00% a year
  10+3     30.0%   7.07% a year
  14+3     21.4%   4.07% a year
  20+3     15.0%   2.24% a year
  30+3     10.0%   1.13% a year

Conversion calendar
start       end         batch  from    to     read  written  note
2020-03-31  2020-04-12  ash     6+3  14+3  20.0 PB   4.3 PB  saves space
2020-04-12  2020-05-06  birch   6+3  14+3  40.0 PB   8.6 PB  saves space
2021-11-24  2021-12-19  birch  14+3  10+3  40.0 PB  12.0 PB  due in 200 days
2021-12-20  2022-08-29  ash    14+3  10+3  20.0 PB   6.0 PB  due in 188 days

Batches
batch  arrives      days   drives  failed     data  space saved  days below target
ash    2020-01-01  1,131  100,000   4,856  20.0 PB        12.4%                  0
birch  2020-01-01  1,131  100,000   7,933  40.0 PB        14.5%                  0

Days below the protection target
none

Summary
space saved   13.8% against 6+3 throughout, or 12.4 PB on an average day
conversions   4 finished, 0 cut short
traffic       120.0 PB read, 30.9 PB written
busiest day   2.0 PB of the 2.0 PB allowed
below target  0 of 1,131 days
