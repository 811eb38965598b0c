Stripes
stripe  overhead     safe up to
   6+3     50.0%  16.00% a year
  10+3     30.0%   7.07% a year
  14+3     21.4%   4.07% a year
  20+3     15.0%   2.24% a year
  30+3     10.0%   1.13% a year

Conversion calendar
start       end         batch  from    to     read  written  note
2020-03-31  2020-04-06  ash     6+3  10+3  10.0 PB   3.0 PB  saves space

Batches
batch  arrives     days  drives  failed     data  space saved  days below target
ash    2020-01-01   740  10,000     409  10.0 PB        11.5%                  1

Days below the protection target
start       end         batch  days  stripe  worst rate  note
2021-12-10  2021-12-10  ash       1    10+3      45.53%  rate estimated in hindsight

Summary
space saved   11.5% against 6+3 throughout, or 1.7 PB on an average day
conversions   1 finished, 0 cut short
traffic       10.0 PB read, 3.0 PB written
busiest day   2.0 PB of the 2.0 PB allowed
below target  1 of 740 days (1 of 1 batch estimated in hindsight)
